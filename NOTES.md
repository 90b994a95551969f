# Notes

## Open questions about the spec
- **Is a phrase omitted if it only occurs inside one longer phrase, but at several places in it?** It isn't. If two sagas both read "ok er nú kyrrt ok lýkr", "ok" gets a row too, since its four occurrences don't all have the same neighbor. That's the usual meaning of a maximal repeat. The spec's "extend to the same longer phrase" could also mean to omit it, and then two copies of an undamaged saga would always give just one row.
- **Which comes first in the ranking, length or sagas?** The spec names length first, so it's length, and the number of sagas breaks a tie. A long phrase in two sagas outranks a short one in forty.
- **Is one word a phrase?** The spec gives no least length, so it is. Such rows come last, and are the first to be left out of a full table.
- **Do occurrences that overlap each count?** They do: "já já" occurs twice in "já já já".
- **Does "extend" mean to the left as well as the right?** It does. A phrase is omitted if the same word comes before all its occurrences, or the same word after them all.

## Rules that must always hold
1. No phrase runs from one saga into the next, or into, over or out of an unreadable gap.
2. The counts beside a phrase are exact: how often it occurs, and in how many sagas.
3. Every phrase that two or more sagas share is found once, unless all its occurrences extend to the same longer phrase. Nothing else is found.
4. The table has the longest phrases first, and among those the ones in most sagas. If it's too small, it keeps the best, and I'm told how many there were.
5. My word array is never altered.
6. The work is done in my buffers. If my boundaries or buffers are wrong, I'm told so, and nothing is written.

## Other rules
- Phrases with the same length and the same number of sagas are ranked by their occurrences, most first, and then by their word numbers, lowest first.
- A saga may be empty, and a gap may run from one saga into the next.
- The small caller ignores case. A space, a dash (`–`, `—` or `--`) or any of `. , : ; ! ? …` parts two words. Quotes, parentheses and hyphens are dropped from a word's ends, but kept inside it.
- It takes any other character as part of a word, so the files have to write each accent the same way.
- Each file that it's given is a saga, even if it's the same file twice.
- Only square brackets mark damage, and a word that's partly in them is unreadable. A bare `...` isn't a gap.
