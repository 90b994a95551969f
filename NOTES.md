# Notes

## Rules that must always hold

### The library
1. No phrase runs from one manuscript into the next, even of the same saga, or into, over or out of a gap.
2. The counts beside a phrase are exact: how often it occurs in all the manuscripts, and in how many sagas. The manuscripts of a saga count as one saga.
3. Every phrase that two or more sagas share is found, unless all its occurrences extend to the same longer phrase. That's judged on all the manuscripts, whatever my choices. The words that I listed to trim then come off its end, and what's left, if anything, is found once if it meets my limits on words and sagas. Nothing else is found, so no row is for a phrase that's in only one saga, or that ends in a listed word.
4. The table is in the order that I chose. If it's too small, it keeps the best phrases that meet my limits, and I'm told how many met them.
5. The sorted positions and their shared lengths don't depend on my choices, and the default choices give the answer of `find_phrases`.
6. My word array is never altered.
7. The work is done in my buffers. If my boundaries, buffers or choices are wrong, I'm told so, and nothing is written.

### The small caller
8. No two sagas in its table have the same name, ignoring case.
9. Splitting a word between two letters, by a hyphen at a line's end, changes no row. Nor do quotes around a word, or invisible characters in it.
10. No row ends in a word that I gave to any `--trim`, if I wrote it as a file does.

## Other rules
These are the ones that neither SPEC.md nor README.md gives.

### The library
- A phrase that only occurs inside one longer phrase is kept if that has it at several places, with different neighbors. If two sagas both read "ok er nú kyrrt ok lýkr", "ok" gets a row too.
- Occurrences that overlap each count: "já já" occurs twice in "já já já".
- A trimmed phrase's counts are its own, so they include the places where no trimmed word follows it.
- Trimming only shortens what's found, and never splits it. If two sagas both read "maðr ok sterkr", trimming "ok" doesn't give "maðr" a row.
- A manuscript may be empty, and a gap may run from one manuscript into the next.
- An empty list of saga numbers isn't the default. It's refused, unless there are no manuscripts.
- A refusal counts manuscripts and gaps from 0.

### The small caller's command line
- It needs two files or more, though they may be manuscripts of one saga.
- It compares sagas' names as a table would show them, before it reads any file. It doesn't compare files, so one that's given under two different names is two sagas, and one that's given twice for a saga is counted twice.
- It takes any argument that begins with `--` for an option, so such a file is written `./--name`.
- If a limit is given twice, the last one counts. A number has to be from 0 to 2^64 - 1, or it gives the usage.
- A square bracket in a list to trim needs no partner, and affects only the word that it's in. So `--trim "[en,ok,um]"` trims just `ok`.

### The small caller's reading of words
- A space, a dash (`–`, `—` or `--`) or any of `. , : ; ! ? …` parts two words.
- Quotes, parentheses and hyphens are kept inside a word, where one kind doesn't match another. A quote is any character with Unicode's Quotation_Mark property. The hyphens are `-`, U+2010, U+2011, U+2E17 and U+2E40.
- If a single hyphen or a soft hyphen (U+00AD) touches a word's end, with only spaces after it on its line, the word goes on at the start of the next line, even if it's damaged.
  - The break has to be one LF or CR LF, and tabs and any kind of space around it are dropped. A dash, two hyphens or a blank line joins nothing.
  - A bracket, parenthesis or quote just before the hyphen counts as the word's end, so `k(onun)-` joins. One after it stops the join, so `[mik-]` doesn't.
- The invisible characters are U+200B to U+200F, U+2060, U+FEFF, and the soft hyphen where it doesn't join two lines. Since they're ignored, a zero-width space doesn't part two words.
- Any other character is part of a word.
