# Repeated phrases in the sagas
A library for Rust programs, which finds the longest phrases that recur across different sagas. You pass one array of word numbers, with the sagas' boundaries and their damaged passages. It builds a suffix array in your buffers, and fills a table of phrases, ranked by length and then by how many sagas use them.

No phrase crosses a saga boundary or a gap, and a phrase is left out if all its occurrences extend to the same longer one. NOTES.md has the choices that SPEC.md left open.

## Try it
Build the crate, and then run the small caller in hosts/rust on three made-up scraps of saga. It takes a number of rows and a text file for each saga, with damage in square brackets.
```sh
stet release --lib rust sagaphrases.stet -o dist/rust
cd hosts/rust
cargo run --quiet --release -- 5 samples/*.txt
```
```text
words sagas times  phrase
    8     2     2  ok er nú kyrrt um hríð ok lýkr (bard, grim)
    7     2     2  þat var einn dag um sumarit at (bard, thora)
    7     2     2  nú er þar til máls at taka (bard, grim)
    6     2     2  hann var mikill maðr ok sterkr (bard, grim)
    5     3     3  hann var mikill maðr ok (bard, grim, thora)
5 of 30 phrases
```

## Call it
Add `stet_sagaphrases = { path = "dist/rust" }` to your dependencies.
```rust
use stet_sagaphrases::{find_phrases, scratch_size, Gap, Phrase};

fn main() -> Result<(), Box<dyn std::error::Error>> {
    let words = [7, 8, 9, 1, /**/ 2, 7, 8, 9, /**/ 7, 8, 0];
    let saga_ends = [4, 8, 11];
    let gaps = [Gap { start: 10, end: 11 }]; // The last word can't be read.

    let mut suffixes = vec![0; words.len()];
    let mut shared = vec![0; words.len()];
    let mut scratch = vec![0; scratch_size(words.len(), saga_ends.len())?];
    let mut table = vec![Phrase::default(); 100];
    let summary =
        find_phrases(&words, &saga_ends, &gaps, &mut suffixes, &mut shared, &mut scratch, &mut table)?;

    for phrase in &table[..summary.row_count] {
        let text = &words[phrase.start as usize..][..phrase.length as usize];
        let starts = &suffixes[phrase.first_suffix as usize..][..phrase.occurrences as usize];
        println!("{text:?} is in {} sagas, at {starts:?}", phrase.sagas);
    }
    Ok(())
}
```
```text
[7, 8, 9] is in 2 sagas, at [5, 0]
[7, 8] is in 3 sagas, at [8, 5, 0]
```

| Argument | What it holds |
|-|-|
| `words` | Any u32s, up to 2^31 - 1 of them. No number is reserved. |
| `saga_ends` | The position just past each saga, in order. The last is the number of words. |
| `gaps` | The unreadable stretches, from `start` up to `end`. They may overlap and be in any order. An empty one marks lost text that has no words standing in for it. |
| `suffixes` | Gets the readable positions, sorted by the words from there to the next saga end or gap, and then by position. |
| `shared` | Gets how many of those words each suffix has in common with the one before it. |
| `scratch` | Working space. Like the other buffers, it needn't be cleared first. |
| `table` | Gets the best phrases that fit. `summary.phrase_count` says how many there were, which is never more than the number of words. |

The buffers take 20 bytes for each word, 4 for each saga and 20 for each row. On one core, made-up prose in 40 sagas takes about 0.14 s for a million words, 2 s for ten million, and 75 s for 250 million. Text that repeats itself heavily is no slower, but millions of tiny sagas take up to four times as long. To time it yourself, run `cargo run --release --example time 1000000` in hosts/rust.

## What's proved
These hold for every call of `find_phrases`, on a corpus of any size. The claims are at the top of that function, and src/rules.stet defines their terms from just your words, saga ends and gaps.
- **The counts are exact.** A row's `occurrences` is how often its phrase occurs, and `sagas` is how many sagas it occurs in. Its part of `suffixes` has each of those occurrences once, and nothing else.
- **No phrase crosses a saga boundary or a gap,** at its `start` or at any occurrence that it counts.
- **Just the right phrases are found:** those that are in two or more sagas, unless the same word comes before all their occurrences, or the same word after them all, with no saga end or gap between. None has two rows. `phrase_count` is how many there are, which is at most the number of words.
- **The table has the best of them, in order:** by length, then sagas, then occurrences, then word numbers. A phrase is left out only if the table is full, and every row ranks above it.
- **`suffixes` has each readable position once, in order,** and each length in `shared` is exact.
- **A call is refused exactly when** there are more than 2^31 - 1 words, a boundary or a gap is out of place, or a buffer is short. A refused call writes to no buffer.
- **A refusal's reason is true.** The saga or gap that it names is out of place in just that way, or the buffer that it names is short, and `needed` is the least size that will do. If several things are wrong, it gives one of them.
- **Every other call finishes with its answer,** if it has enough stack. No check on an index, a sum or a size can stop it.
- **The search allocates no memory.** The bridge from Rust may, on a thread's first call.
- **The word array is never altered.** That follows from its type, in both Stet and Rust.

The proofs stop at the library's Stet source. They don't cover the bridge from Rust, the stack, or how long a call takes.

## What's only tested
- **The stack.** A call needs 88 KiB to begin, and on a thread with much less it ends with the error `TooDeep`. The sorts recurse, so searches of a million words are tested on a thread with 256 KiB, including a text that makes the suffix sort go deep.
- **The wording of a refusal's message.**
- **The bridge from Rust, and the small caller** in hosts/rust. The largest corpus that the tests pass it has 34 million words.
- **That src/rules.stet says what SPEC.md means.** The answers are also compared with two searches that share nothing with it. One is a slow model, on random corpora and on every tiny one (two different words, and up to six words, gaps and boundaries in all). The other is in Rust, on corpora of a million words.

The times above are measured by hand.

## What's checked at run time
`scratch_size` returns an error for more than 2^31 - 1 words, or for more sagas than any buffer could hold. Some checks on indexes and sums also stay in the built library, though they're proved never to fail.
