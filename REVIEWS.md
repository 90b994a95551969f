# Reviews
The bug below has been fixed, and the owner has settled all the questions of both reviews. README.md and NOTES.md say what holds today.

## 2027-01-07, after trimming was added (200ba08)
**No bug was found.** All of this was tried from Rust, on the released crate.
- 400,000 random searches agreed with a new brute-force search. They mixed copied passages, ties, empty manuscripts, overlapping gaps, saga numbers, both orders, lists to trim, small tables and dirty buffers, with word numbers and limits up to the largest allowed.
- Twenty corpora of 4 million words each took under 2 s, with or without 48 words to trim. They included sorted and periodic word numbers, near copies, a saga for each word and 4 million gaps. Trimming added at most 40%.
- 720 million words with a known answer gave that answer, in 31 s, and 2^31 words were refused. A search of 2^31 - 1 words needs over 40 GB, so it wasn't tried.
- A thread of 16 to 96 KiB got `TooDeep`, and never crashed. On 100 KiB, a search of a million words finished.
- The small caller was given 14 English license texts, odd punctuation and accents, nested brackets, files that were empty, cut short or given twice, and missing, repeated and refused options.

### For the owner to decide
These are all in the small caller. None breaks a rule in NOTES.md, but each could mislead a scholar, and gives no warning.
1. **Should a word after `--trim` be read as the files' words are?** With the files `hann var mikill o(k) sterkr` and `hann var mikill o(k) vænn`, `--trim 'o(k)'` trims nothing, and the row is `hann var mikill o(k`. It takes `--trim 'o(k'`. Likewise, `--trim 'ok, um'` leaves `þat var einn dag um` in the samples' table.
2. **Should a second `--trim` add to the first?** `--trim ok --trim um` leaves `hann var mikill maðr ok` in that table.
3. **Should a bare `...` be a gap?** `hann var ... mikill maðr` and `hann var mikill maðr` share a phrase of four words, though the dots may stand for lost text.
4. **Should two ways of writing a word match?** `á` as one character doesn't match `a` with a combining accent, in a file or after `--trim`. Nor does `konung(r)` match `konungr`, or `mikill` match itself with a soft hyphen, split over two lines, or in `<>`. The shared phrase is reported in pieces.
5. **Should a file that's given twice be refused?** It counts as two sagas, so its whole text becomes the first row.
6. **Should sagas' names be kept distinct?** The files `njala.1` and `njala.2` are shown as `(njala, njala)`, so a row with just one of them doesn't say which.

## 2027-01-07, a second review, of what the first left out (d4bf943)
**One small bug was found in the small caller, and none in the library.** All of this was tried on the released crate.
- The largest corpus allowed, 2^31 - 1 words, gave its known answer in 6 minutes, with most of its buffers on disk. It was two sagas that repeat four words, with one of those trimmed. Every suffix and shared length was checked too.
- 800,000 random calls were made from eight threads at once, with read-only words and each buffer against an unreadable page. The 185,000 with wrong boundaries, buffers or choices were refused and wrote nothing. The rest agreed with a new brute-force search.
- Memory didn't grow over 60,000 short-lived threads or 3 million refusals. Calls also worked in a debug build, with LTO, from a shared library, after a fork and as a thread ended.
- Ten corpora of 4 million words gave the same best rows in tables with room for half, all but one, or all of their phrases, which were up to 3 million. Read backward and renumbered, they gave the same lengths and counts.
- With nothing to trim, a search is as fast as before trimming was added (dd4deaa), within this machine's noise. README.md's "text that repeats itself heavily is no slower" is a little strong: Thue-Morse and ruler sequences took 1.3 to 1.7 times as long as random words.
- 3,000 random runs of the small caller, mixing all its options with punctuation and damage, printed just what a separate model did. It printed every phrase of 4 million words, and of 20,000 files, in under 3 s each. It was also given other encodings, CR LF, a pipe, a link, a folder and a full output device.

### Bug
1. **The small caller keeps some quotes and hyphens on a word's ends, and so misses a shared phrase without warning.** Run `stock_phrases 9 a b`, where `b` is `hann var mikill maðr` and `a` is a line below. The right answer is the one row `hann var mikill maðr`, since NOTES.md says "Quotes, parentheses and hyphens are dropped from a word's ends", and doesn't limit which. That's the answer with `“` or `-` in their place.

   | `a` | The mark | The rows that it printed |
   |-|-|-|
   | `‟hann var mikill maðr”` | U+201F, an opening quote | `var mikill maðr` |
   | `‛hann var mikill maðr’` | U+201B, an opening quote | `var mikill maðr` |
   | `hann var mikill maðr‐` | U+2010, the hyphen, or U+2011, the non-breaking one | `hann var mikill` |
   | `hann var ‐ mikill maðr` | U+2010 | `hann var` and `mikill maðr` |

   Rarer ones are kept too, such as `⹂` (U+2E42) and the double hyphen `⸗` (U+2E17).

### For the owner to decide
These are in the small caller too, and NOTES.md allows each. The six questions above are still open.
1. **Should something with no letters be a word?** `hann 000 000 000 fór` and `hon 000 000 000 kom` share the phrase `000 000 000`, though the zeros may stand for unreadable letters. So does `† † †` get a row. A page number or a `|` within `hann var mikill maðr` splits it into two rows.
2. **Should a damaged word that's split over two lines be unreadable as a whole?** With `hann var mik-` on one line and `[ill] maðr` on the next, `mik` is read as a word. So the file shares `hann var mik` with `hann var mik at finna`.
3. **Should a folio or footnote mark count as damage?** `hann var [12r] mikill maðr` is split in two, and `hann var mikill maðr[1]` loses `maðr`.
4. **Should invisible characters be ignored?** A zero-width space after a word stops it from matching. So does a byte order mark in the middle of a file, as when two files are joined by `cat`.
5. **Should a saga's name ignore case, as words do?** `--saga Njála a --saga njála b` gives two sagas, so what just those two manuscripts share gets rows.
