# Repeated phrases in the sagas
Scholars of the Icelandic sagas look for stock phrases that different texts share, such as "hann var mikill maðr" (he was a big man). This project finds such phrases, counts them exactly, and ranks them by their length and by how many sagas use them.

It has two parts. **The library** is written in Stet, for a Rust program to call. It searches words that the program has turned into numbers. **The small caller**, in hosts/rust, is such a program. It reads text files, calls the library and prints a table.

These words are used throughout:
- A **saga** is one story, such as Njáls saga.
- A **manuscript** is one written copy of a saga. Each is taken for a saga of its own, unless you say that several are copies of the same one.
- A **gap** is a place in a manuscript where the text is damaged or lost, and can't be read.
- A **phrase** is one or more words that follow each other in a manuscript, with no gap among them.

A phrase is found if two or more sagas have it. It's left out if all its occurrences extend to the same longer phrase, so a shared sentence isn't listed again for each of its parts.

## Try it
You need `stet` and Rust's `cargo`. From the top of the project, build the library, and then run the small caller on three made-up scraps of saga. It takes the number of rows to print, and then a text file for each manuscript, with its gaps in square brackets. The table comes after the build's own report.
```sh
stet release --lib rust sagaphrases.stet -o dist/rust
cd hosts/rust
cargo run --quiet --release -- 5 samples/*.txt
```
```text
words sagas times  phrase
    8     2     2  ok er nú kyrrt um hríð ok lýkr (bard, grim)
    7     2     2  þat var einn dag um sumarit at (bard, thora)
    7     2     2  nú er þar til máls at taka (bard, grim)
    6     2     2  hann var mikill maðr ok sterkr (bard, grim)
    5     3     3  hann var mikill maðr ok (bard, grim, thora)
5 of 30 phrases
```
Each row gives a phrase's number of words, how many sagas have it, and how many times it occurs in all. The sagas' names follow the phrase. The last line says that 30 phrases were found.

Stock phrases are short, and many sagas have them. To find those, put any of `--min-words N`, `--max-words N`, `--min-sagas N` and `--by-sagas` before the number of rows.
```sh
cargo run --quiet --release -- --by-sagas --min-words 4 4 samples/*.txt
```
```text
words sagas times  phrase
    5     3     3  hann var mikill maðr ok (bard, grim, thora)
    5     3     3  þat var einn dag um (bard, grim, thora)
    4     3     3  nú er þar til (bard, grim, thora)
    8     2     2  ok er nú kyrrt um hríð ok lýkr (bard, grim)
4 of 9 phrases
```
Two of those end in a linking word that belongs to whatever came next. `--trim WORDS` takes such words off the ends of phrases, and leaves them anywhere else. Put commas or spaces between them, or repeat `--trim`. They're read just as a file's words are, and one that's in no file, or has a square bracket, does nothing.
```sh
cargo run --quiet --release -- --by-sagas --min-words 4 --trim ok,um 4 samples/*.txt
```
```text
words sagas times  phrase
    4     3     3  hann var mikill maðr (bard, grim, thora)
    4     3     3  þat var einn dag (bard, grim, thora)
    4     3     3  nú er þar til (bard, grim, thora)
    8     2     2  ok er nú kyrrt um hríð ok lýkr (bard, grim)
4 of 9 phrases
```
Among the files, `--saga NAME FILE` gives a manuscript of the saga NAME. A bare file is a saga of its own, named without its folder or its last extension. If two different sagas would have the same name, ignoring case, as `njala.1` and `njala.2` would, the run is refused with exit code 1. Use `--saga` to give them different names, or exactly the same name if they're one saga.
```sh
cargo run --quiet --release -- --min-words 5 --max-words 7 10 \
  --saga dala samples/bard.txt samples/grim.txt --saga dala samples/thora.txt
```
```text
words sagas times  phrase
    7     2     2  nú er þar til máls at taka (dala, grim)
    6     2     2  hann var mikill maðr ok sterkr (dala, grim)
    5     2     3  hann var mikill maðr ok (dala, grim)
    5     2     3  þat var einn dag um (dala, grim)
    5     2     2  þeir skildu með vináttu ok (dala, grim)
5 of 5 phrases
```

## Prepare files for the small caller
Write them in UTF-8, and put damaged text in square brackets. A file is refused if it isn't UTF-8, or if one of its brackets has no partner. Case is ignored, and so are the punctuation between words, the quotes, parentheses and hyphens at a word's ends, and invisible characters such as a zero-width space. A word that's split by a hyphen at a line's end is read as one word. NOTES.md has the exact characters.

You get no warning about these limits:
- **Square brackets always mark damage,** even around a folio number, so `[12r]` stops a phrase. A word that's partly in them is unreadable. Nothing else marks damage: not `...`, `000` or `†`.
- **Page numbers and signs like `|` are read as words,** so take them out.
- **Accents, parentheses inside a word, and `<>` have to be written alike to match.** `á` as one character doesn't match `a` with a combining accent, and neither `konung(r)` nor `<konungr>` matches `konungr`.
- **`Skalla-Grímr` loses its hyphen if a line ends there,** and is read as `Skallagrímr`. Keep such a name on one line.

## Call the library
Build it as above, and add `stet_sagaphrases = { path = "dist/rust" }` to your dependencies, with the path from your own crate. Give each different word a number, and pass `find_phrases` all the manuscripts in one array, with their ends and their gaps. It takes each manuscript for a saga of its own, and does all its work in buffers that you provide.
```rust
use stet_sagaphrases::{find_phrases, scratch_size, Gap, Phrase};

fn main() -> Result<(), Box<dyn std::error::Error>> {
    let words = [7, 8, 9, 1, /**/ 2, 7, 8, 9, /**/ 7, 8, 0];
    let saga_ends = [4, 8, 11];
    let gaps = [Gap { start: 10, end: 11 }]; // The last word can't be read.

    let mut suffixes = vec![0; words.len()];
    let mut shared = vec![0; words.len()];
    let mut scratch = vec![0; scratch_size(words.len(), saga_ends.len())?];
    let mut table = vec![Phrase::default(); 100];
    let summary =
        find_phrases(&words, &saga_ends, &gaps, &mut suffixes, &mut shared, &mut scratch, &mut table)?;

    for phrase in &table[..summary.row_count] {
        let text = &words[phrase.start as usize..][..phrase.length as usize];
        let starts = &suffixes[phrase.first_suffix as usize..][..phrase.occurrences as usize];
        println!("{text:?} is in {} sagas, at {starts:?}", phrase.sagas);
    }
    Ok(())
}
```
```text
[7, 8, 9] is in 2 sagas, at [5, 0]
[7, 8] is in 3 sagas, at [8, 5, 0]
```

| Argument | What it holds |
|-|-|
| `words` | It has any u32s, up to 2^31 - 1 of them. No number is reserved. |
| `saga_ends` | It has the position just past each saga, in order. The last is the number of words. |
| `gaps` | It has the unreadable stretches, each from `start` up to `end`. They may overlap and be in any order. An empty one marks lost text that has no words standing in for it. |
| `suffixes` | It gets the readable positions, sorted by the words from there to the next saga end or gap, and then by position. |
| `shared` | It gets how many of those words each suffix has in common with the one before it. |
| `scratch` | It's working space. Like the other buffers, it needn't be cleared first. |
| `table` | It gets the best phrases that fit. `summary.phrase_count` says how many there were, which is never more than the number of words. |

The buffers take 20 bytes for each word, 4 for each saga and 20 for each row. On one core, made-up prose in 40 sagas takes about 0.14 s for a million words, 2 s for ten million, and 75 s for 250 million. Text that repeats itself heavily can be somewhat slower. On four million words, Thue-Morse and ruler sequences took 1.2 to 1.7 times as long as random words. Millions of tiny sagas take up to four times as long as prose. To time it yourself, run `cargo run --release --example time 1000000` in hosts/rust.

## Search with choices
`find_phrases_with` also takes `Choices`, whose defaults give the answer of `find_phrases`. With them you can group manuscripts into sagas, set limits, change the order and trim words. The ends that you pass are those of the manuscripts. The buffers are the same, so give `scratch_size` the number of manuscripts. In the program above, import `find_phrases_with`, `Choices` and `Order`, and call this instead:
```rust
let choices = Choices {
    saga_numbers: Some(vec![0, 0, 1]), // The first two are manuscripts of one saga.
    order: Order::BySagas,
    ..Choices::default()
};
let summary = find_phrases_with(
    &words, &saga_ends, &gaps, &choices, &mut suffixes, &mut shared, &mut scratch, &mut table,
)?;
```
```text
[7, 8] is in 2 sagas, at [8, 5, 0]
```

| Choice | Default | What it does |
|-|-|-|
| `saga_numbers` | `None`: each manuscript is its own saga | It gives each manuscript a saga number, below the number of manuscripts. Those with the same number count as one saga, but a phrase still stops at each one's end. They needn't be neighbors, and numbers may go unused. |
| `least_sagas` | 2 | It leaves out phrases in fewer sagas. It can't be below 2. |
| `least_words` | 1 | It leaves out shorter phrases. It can't be 0. |
| `most_words` | `None`: no limit | It leaves out longer phrases. They aren't cut, and don't bring back the parts that were omitted in their favor. It can't be below `least_words`. |
| `order` | `ByLength` | It ranks by length and then sagas, or with `BySagas` by sagas and then length. Ties go to occurrences, and then word numbers. |
| `trim_words` | Empty | It takes these words off the end of each phrase that's found. The row is for what's left, and the limits and the order go by that. If nothing is left, there's no row. The list may be in any order, repeat a number, or have numbers that no saga uses. |

`summary.phrase_count` counts just the phrases that meet the limits. A `SearchRefusal` holds either the choice that's wrong, or a `Refusal` of the kind that `find_phrases` gives. The two searches take about as long, though scattered saga numbers on millions of tiny manuscripts add up to a half. Four dozen words to trim add next to nothing on prose, and added 40% on the worst text that was tried, which had only listed words. The list is searched from its start for each word that might come off, so thousands of words cost more.

## What's proved
Stet proves that these hold for every call of `find_phrases` or `find_phrases_with`, whatever its input. The claims are at the top of each function in sagaphrases.stet. src/rules.stet spells them out rule by rule, and takes its terms for boundaries and for valid choices from src/corpus.stet and src/choices.stet. For `find_phrases`, the choices are the defaults in the table above, so each manuscript is a saga.
- **The counts are exact.** A row's `occurrences` is how often its phrase occurs in all the manuscripts, and `sagas` is how many sagas it occurs in. Its part of `suffixes` has each of those occurrences once, and nothing else.
- **The manuscripts of a saga count as one saga.** A phrase that's in only one saga never gets a row.
- **No phrase crosses a manuscript's end or a gap,** at its `start` or at any occurrence that it counts.
- **Just the right phrases are found.** They're the ones that these steps leave:
  1. Take each phrase that two or more sagas have.
  2. Drop it if the same word comes before all its occurrences, or the same word after them all, with no manuscript's end or gap between.
  3. Take any `trim_words` off its end, and drop it if nothing is left.
  4. Keep what's left if that meets the limits on sagas and words.
- **Each phrase is found once,** even if several are trimmed to it. `phrase_count` is how many were found, which is at most the number of words.
- **No row's phrase ends in one of `trim_words`.** An empty list trims nothing.
- **The table has the best phrases, in the chosen order:** by length and then sagas, or by sagas and then length, and after that by occurrences and then word numbers. A phrase is left out only if the table is full, and every row ranks above it.
- **`suffixes` has each readable position once, in order,** and each length in `shared` is exact. The choices have no part in that order or those lengths.
- **A call is refused exactly when** there are more than 2^31 - 1 words, `saga_ends` is out of order or doesn't end at the number of words, a gap runs backward or past the last word, a buffer is short, or a choice breaks its rule in the table above. A refused call writes to no buffer.
- **A refusal's reason is true.** The choice that it names breaks that rule, the manuscript or gap that it names is wrong in just that way, or the buffer that it names is short, and `needed` is the least size that will do. If several things are wrong, it gives one of them.
- **Every other call finishes with its answer,** if it has enough stack. No check on an index, a sum or a size can stop it.
- **The search allocates no memory.** The bridge from Rust may, on a thread's first call.
- **The word array is never altered.** That follows from its type, in both Stet and Rust.

The proofs stop at the library's Stet source. They don't cover the bridge from Rust, the stack, or how long a call takes.

## What's only tested
- **A search fits on a small stack.** A call needs 88 KiB of free stack to begin, and with too little it ends with the error `TooDeep`. The thread has to be larger than that: tried by hand, 96 KiB was too small and 100 KiB was enough. The sorts recurse, so searches of a million words are tested on a thread with 256 KiB, including a text that makes the suffix sort go deep.
- **Trimming stays quick** on a run of a million listed words.
- **A refusal's message has the right wording.**
- **The bridge from Rust passes the input and the answer unchanged.** One test checks that it allocates nothing to pass the choices. The largest input that the tests give it has 34 million words.
- **The small caller does what this page and NOTES.md say.** It's written in Rust, so none of it is proved. That includes its three rules in NOTES.md: no two sagas have one name; splitting a word over lines, quotes and invisible characters change no row; and a listed word is trimmed. The tests try every Unicode character around and inside a word, every place to split some sample words, and many mixes of options, names and lists.
- **src/rules.stet says what SPEC.md and NOTES.md mean.** To check that, the library's answers are compared with those of two slow models, which share nothing with that file. The one in Stet is tried on random texts with random choices. It's also tried on every tiny text (two different words, and up to six words, gaps and boundaries in all), with every list of those two words to trim. The one in Rust is tried on a million words, with saga numbers, limits, both orders and words to trim.

The times above are measured by hand.

## What's checked at run time
`scratch_size` returns an error for more than 2^31 - 1 words, or for more sagas than any buffer could hold. Some checks on indexes and sums also stay in the built library, though they're proved never to fail.

## Check it yourself
From the top of the project, `stet prove --thorough` checks the proofs, and `stet test --thorough --scripts` runs the tests in both Stet and Rust. NOTES.md has the rules that must always hold, and the finer points that this page leaves out. AGENTS.md says where things are in the code.
