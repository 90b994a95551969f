# Notes

## Open questions about the spec
There are none.

## Rules that must always hold
1. No phrase runs from one manuscript into the next, even of the same saga, or into, over or out of an unreadable gap.
2. The counts beside a phrase are exact: how often it occurs in all the manuscripts, and in how many sagas.
3. However many manuscripts of a saga have a phrase, they count as one saga. A phrase that's in only one saga never gets a row.
4. Every phrase that sagas share is found, unless all its occurrences extend to the same longer phrase. That's judged on all the manuscripts, whatever my choices. The words that I listed to trim then come off its end, and what's left, if anything, is found once if it meets my limits on words and sagas. Nothing else is found.
5. The table is in the order that I chose. If it's too small, it keeps the best phrases that meet my limits, and I'm told how many met them.
6. The sorted positions and their shared lengths don't depend on my choices, and the default choices give the answer of `find_phrases`.
7. My word array is never altered.
8. The work is done in my buffers. If my boundaries, buffers or choices are wrong, I'm told so, and nothing is written.
9. No row's phrase ends in a word that I listed to trim. With an empty list, nothing comes off, and the search is no slower for having the choice.
10. No two sagas in the small caller's table have the same name, ignoring case.
11. Splitting a word between two letters, by a hyphen at a line's end, changes no row. Nor do quotes around a word, or invisible characters in it.
12. No row ends in a word that I gave to any `--trim`, if I wrote it as a file does.

## Other rules
- A phrase extends if the same word comes before all its occurrences, or the same word after them all.
- A phrase that only occurs inside one longer phrase is kept if that has it at several places, with different neighbors. If two sagas both read "ok er nú kyrrt ok lýkr", "ok" gets a row too.
- A trimmed phrase's counts are its own, so they include the places where no trimmed word follows it. If several phrases are trimmed to the same one, it has one row.
- Trimming only shortens what's found, and never splits it. If two sagas both read "maðr ok sterkr", trimming "ok" doesn't give "maðr" a row.
- One word is a phrase, unless I ask for more.
- Occurrences that overlap each count: "já já" occurs twice in "já já já".
- By default, length ranks before sagas, so a long phrase in two sagas outranks a short one in forty.
- Phrases with the same length and the same number of sagas are ranked by their occurrences, most first, and then by their word numbers, lowest first.
- A manuscript may be empty, and a gap may run from one manuscript into the next.
- An empty list of saga numbers isn't the default. It's refused, unless there are no manuscripts.
- A refusal counts manuscripts and gaps from 0.
- The small caller ignores case. A space, a dash (`–`, `—` or `--`) or any of `. , : ; ! ? …` parts two words. Quotes, parentheses and hyphens are dropped from a word's ends, but kept inside it.
- A quote is any character with Unicode's Quotation_Mark property. The hyphens are `-`, U+2010, U+2011, U+2E17 and U+2E40. Inside a word, one kind of quote or hyphen doesn't match another.
- If a single hyphen or a soft hyphen touches a word's end, with only spaces after it on its line, the word goes on at the start of the next line, even if it's damaged. The break has to be one LF or CR LF, and tabs and any kind of space around it are dropped. A dash, two hyphens or a blank line joins nothing.
- A bracket, parenthesis or quote just before that hyphen counts as the word's end, so `k(onun)-` joins. One after it stops the join, so `[mik-]` doesn't.
- It ignores the invisible characters U+200B to U+200F, U+2060 and U+FEFF, and the soft hyphen (U+00AD) where it doesn't join two lines. So a zero-width space doesn't part two words.
- It takes any other character as part of a word.
- It needs two files or more, though they may be manuscripts of one saga.
- It compares sagas' names as a table would show them, before it reads any file. It doesn't compare files, so one that's given under two different names is two sagas, and one that's given twice for a saga is counted twice.
- It takes any argument that begins with `--` for an option, so such a file is written `./--name`. Each `--trim` adds to the list, but if a limit is given twice, the last one counts. A number has to be from 0 to 2^64 - 1, or it gives the usage.
- A square bracket in a list to trim needs no partner, and affects only the word that it's in. So `--trim "[en,ok,um]"` trims just `ok`.
