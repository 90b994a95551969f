# Reviews

## 2027-01-07, after trimming was added (200ba08)
**No bug was found.** All of this was tried from Rust, on the released crate.
- 400,000 random searches agreed with a new brute-force search. They mixed copied passages, ties, empty manuscripts, overlapping gaps, saga numbers, both orders, lists to trim, small tables and dirty buffers, with word numbers and limits up to the largest allowed.
- Twenty corpora of 4 million words each took under 2 s, with or without 48 words to trim. They included sorted and periodic word numbers, near copies, a saga for each word and 4 million gaps. Trimming added at most 40%.
- 720 million words with a known answer gave that answer, in 31 s, and 2^31 words were refused. A search of 2^31 - 1 words needs over 40 GB, so it wasn't tried.
- A thread of 16 to 96 KiB got `TooDeep`, and never crashed. On 100 KiB, a search of a million words finished.
- The small caller was given 14 English license texts, odd punctuation and accents, nested brackets, files that were empty, cut short or given twice, and missing, repeated and refused options.

### For the owner to decide
These are all in the small caller. None breaks a rule in NOTES.md, but each could mislead a scholar, and gives no warning.
1. **Should a word after `--trim` be read as the files' words are?** With the files `hann var mikill o(k) sterkr` and `hann var mikill o(k) vænn`, `--trim 'o(k)'` trims nothing, and the row is `hann var mikill o(k`. It takes `--trim 'o(k'`. Likewise, `--trim 'ok, um'` leaves `þat var einn dag um` in the samples' table.
2. **Should a second `--trim` add to the first?** `--trim ok --trim um` leaves `hann var mikill maðr ok` in that table.
3. **Should a bare `...` be a gap?** `hann var ... mikill maðr` and `hann var mikill maðr` share a phrase of four words, though the dots may stand for lost text.
4. **Should two ways of writing a word match?** `á` as one character doesn't match `a` with a combining accent, in a file or after `--trim`. Nor does `konung(r)` match `konungr`, or `mikill` match itself with a soft hyphen, split over two lines, or in `<>`. The shared phrase is reported in pieces.
5. **Should a file that's given twice be refused?** It counts as two sagas, so its whole text becomes the first row.
6. **Should sagas' names be kept distinct?** The files `njala.1` and `njala.2` are shown as `(njala, njala)`, so a row with just one of them doesn't say which.
