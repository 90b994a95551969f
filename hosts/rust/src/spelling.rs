//! Turns the text of manuscripts into word numbers, and back. The library never sees any spelling.

use crate::Corpus;
use std::borrow::Cow;
use std::collections::HashMap;
use stet_sagaphrases::Gap;

/// These part two words, as a space does.
const SEPARATORS: [char; 9] = ['.', ',', ':', ';', '!', '?', '–', '—', '…'];

/// The characters with Unicode's Quotation_Mark property.
const QUOTES: &str = "\"'«»‘’‚‛“”„‟‹›⹂「」『』〝〞〟﹁﹂﹃﹄＂＇｢｣";

const HYPHENS: [char; 5] = ['-', '\u{2010}', '\u{2011}', '\u{2E17}', '\u{2E40}'];

/// This is invisible, but at a line's end it joins a word as a hyphen does.
const SOFT_HYPHEN: char = '\u{AD}';

#[derive(Default)]
pub struct Reader {
    pub corpus: Corpus,
    spellings: Vec<String>,
    numbers: HashMap<String, u32>,
}

impl Reader {
    /// Adds a manuscript, ignoring case and punctuation. Square brackets mark damage, and each stretch of
    /// it becomes an empty gap. A word that's partly in brackets is unreadable too.
    pub fn add_manuscript(&mut self, text: &str) -> Result<(), &'static str> {
        for token in tokens(text)? {
            match token {
                Token::Word(spelling) => {
                    let number = self.number(spelling)?;
                    self.corpus.words.push(number);
                }
                Token::Damage => {
                    let at = narrow(self.corpus.words.len())?;
                    self.corpus.gaps.push(Gap { start: at, end: at });
                }
            }
        }

        self.corpus.manuscript_ends.push(narrow(self.corpus.words.len())?);
        Ok(())
    }

    pub fn spell(&self, words: &[u32]) -> String {
        words.iter().map(|&word| self.spellings[word as usize].as_str()).collect::<Vec<_>>().join(" ")
    }

    /// Returns the numbers of a list's words, leaving out those that no manuscript has. A word with a
    /// square bracket is always one of those, but the bracket has no effect on the rest of the list.
    pub fn look_up(&self, list: &str) -> Vec<u32> {
        words(list).iter().filter_map(|word| self.numbers.get(word).copied()).collect()
    }

    fn number(&mut self, spelling: String) -> Result<u32, &'static str> {
        let next = narrow(self.spellings.len())?;
        Ok(*self.numbers.entry(spelling).or_insert_with_key(|spelling| {
            self.spellings.push(spelling.clone());
            next
        }))
    }
}

enum Token {
    Word(String),
    Damage,
}

fn tokens(text: &str) -> Result<Vec<Token>, &'static str> {
    let mut open_brackets = 0usize;
    let token = |word: String| {
        let is_damaged = open_brackets > 0 || word.contains(['[', ']']);
        for c in word.chars() {
            match c {
                '[' => open_brackets += 1,
                ']' => open_brackets = open_brackets.checked_sub(1).ok_or("a ] has no [")?,
                _ => {}
            }
        }
        Ok(if is_damaged { Token::Damage } else { Token::Word(word) })
    };
    let tokens = words(text).into_iter().map(token).collect::<Result<_, _>>()?;

    if open_brackets > 0 {
        return Err("a [ has no ]");
    }
    Ok(tokens)
}

/// Returns the words of a file or a list, in lower case, with any square brackets still in them.
fn words(text: &str) -> Vec<String> {
    // Lines are joined first, since splitting the text loses its line breaks. A split only looks at one
    // character, so `--` has to become one, once nothing invisible can be between its halves.
    let text = join_visible_lines(text).replace("--", "—");

    // Only now are a word's ends known. Marks come off them, and a letter such as Σ has a different
    // lower case there.
    let pieces = text.split(parts_words).map(|piece| piece.trim_matches(is_edge_mark));
    pieces.filter(|word| !word.is_empty()).map(str::to_lowercase).collect()
}

/// Returns what's visible of a text, without each hyphen and line break that split a word, or the spaces
/// around that break.
fn join_visible_lines(text: &str) -> String {
    let mut joined = String::with_capacity(text.len());
    let mut in_word = false;
    for line in text.split_inclusive('\n').map(visible_line) {
        let line = if in_word { line.trim_start_matches(is_blank) } else { &line };
        let head = before_joining_hyphen(line);
        joined.push_str(head.unwrap_or(line));
        in_word = head.is_some();
    }
    joined
}

/// Returns a line as a page would show it: with no invisible characters, but with a plain hyphen for a
/// soft one at its end. This is the first step, so that no other has to allow for such characters.
fn visible_line(line: &str) -> Cow<'_, str> {
    if !line.contains(is_invisible) {
        return line.into();
    }

    // The margin is all that follows the last visible character.
    let body = line.trim_end_matches(|c: char| c.is_whitespace() || is_invisible(c));
    let margin = &line[body.len()..];

    // A soft hyphen doesn't show after a space, or after a hyphen, where the two would make a dash.
    let mut touching_body = margin.chars().take_while(|c| !c.is_whitespace());
    let shows_hyphen = touching_body.any(|c| c == SOFT_HYPHEN) && !body.ends_with(HYPHENS);

    let mut visible = String::with_capacity(line.len());
    visible.extend(body.split(is_invisible));
    visible.extend(shows_hyphen.then_some('-'));
    visible.extend(margin.chars().filter(|&c| !is_invisible(c)));
    visible.into()
}

/// If a line ends with a single hyphen that touches a word, returns what's before that hyphen.
fn before_joining_hyphen(line: &str) -> Option<&str> {
    let before_break = line.strip_suffix("\r\n").or(line.strip_suffix('\n'))?;
    let head = before_break.trim_end_matches(is_blank).strip_suffix(HYPHENS)?;

    // A hyphen that stands alone or follows another is meant as a dash.
    let touches_word = head.ends_with(|c| !parts_words(c) && !HYPHENS.contains(&c));
    touches_word.then_some(head)
}

fn parts_words(c: char) -> bool {
    c.is_whitespace() || SEPARATORS.contains(&c)
}

/// Whether it's a tab or a space of any width, and not a kind of line break.
fn is_blank(c: char) -> bool {
    let ends_line = matches!(c, '\n'..='\r' | '\u{85}' | '\u{2028}' | '\u{2029}');
    c.is_whitespace() && !ends_line
}

/// These are dropped from a word's ends, but may be inside one, as in "Skalla-Grímr" or "k(onun)gr".
fn is_edge_mark(c: char) -> bool {
    matches!(c, '(' | ')') || HYPHENS.contains(&c) || QUOTES.contains(c)
}

fn is_invisible(c: char) -> bool {
    matches!(c, SOFT_HYPHEN | '\u{200B}'..='\u{200F}' | '\u{2060}' | '\u{FEFF}')
}

fn narrow(count: usize) -> Result<u32, &'static str> {
    count.try_into().map_err(|_| "there are too many words")
}

#[cfg(test)]
mod tests {
    use super::*;

    #[test]
    fn case_and_punctuation_are_ignored() {
        let mut reader = Reader::default();
        reader.add_manuscript("\u{feff}Þá mælti — „þá!“").unwrap();
        reader.add_manuscript("Mælti.").unwrap();
        assert_eq!(
            reader.corpus,
            Corpus { words: vec![0, 1, 0, 1], manuscript_ends: vec![3, 4], gaps: vec![] }
        );
        assert_eq!(reader.spell(&[1, 0]), "mælti þá");
    }

    #[test]
    fn a_phrase_is_found_however_each_manuscript_punctuates_it() {
        let mut reader = Reader::default();
        for text in ["hann var mikill", "hann var—mikill", "‚hann var mikill‘", "hann var mikill,[...]"]
        {
            reader.add_manuscript(text).unwrap();
        }

        let table = reader.corpus.search(10).unwrap().table;
        let rows: Vec<_> = table.iter().map(|p| (reader.spell(reader.corpus.words_of(p)), p.sagas)).collect();
        assert_eq!(rows, [("hann var mikill".into(), 4)]);
    }

    /// Returns the words that are read from a manuscript, with a `|` wherever there's a gap.
    fn reading(text: &str) -> String {
        let mut reader = Reader::default();
        reader.add_manuscript(text).unwrap();
        let Corpus { words, gaps, .. } = &reader.corpus;
        let mut parts = vec![];
        for at in 0..=words.len() {
            parts.extend(gaps.iter().any(|gap| gap.start as usize == at).then(|| "|".into()));
            parts.extend(words.get(at).map(|&word| reader.spell(&[word])));
        }
        parts.join(" ")
    }

    #[test]
    fn no_way_of_punctuating_changes_the_words_or_the_gaps() {
        let whole = ["Þá", "Skalla-Grímr", "hann's", "k(onun)gr"].map(|word| (word, word.to_lowercase()));
        let damaged = ["[...]", "[ok, er]", "ma[ðr]", "[…]ðr", "ma[.]ðr"].map(|word| (word, "|".to_string()));
        let pieces = [&whole[..], &damaged[..]].concat();

        let marks = [" ", "\n", ".", ",", ":", ";", "!", "?", "...", "…", "–", "—", "--", " - "];
        let between: Vec<_> =
            marks.iter().flat_map(|m| [m.to_string(), format!("{m} "), format!(" {m}")]).collect();
        let quotes = ["", "()", "\"\"", "''", "„“", "“”", "‚‘", "‘’", "«»", "»«", "‹›", "›‹"];

        for (first, first_reading) in &pieces {
            for (second, second_reading) in &pieces {
                let expected = format!("{first_reading} {second_reading}").replace("| |", "|");
                for pair in quotes {
                    let (open, close) = pair.split_at(pair.len() / 2);
                    for mark in &between {
                        let text = format!("{open}{first}{close}{mark}{open}{second}{close}");
                        assert_eq!(reading(&text), expected, "in {text:?}");
                    }
                }
            }
        }
    }

    #[test]
    fn what_touches_brackets_is_a_gap() {
        for text in ["a [...] b", "a [x y z], b", "a ma[ðr] b", "a [x [y] z] b"] {
            let mut reader = Reader::default();
            reader.add_manuscript(text).unwrap();
            assert_eq!(reader.spell(&reader.corpus.words), "a b");
            assert!(!reader.corpus.gaps.is_empty());
            assert!(reader.corpus.gaps.iter().all(|gap| *gap == Gap { start: 1, end: 1 }));
        }
    }

    #[test]
    fn unmatched_brackets_are_refused() {
        let mut reader = Reader::default();
        assert_eq!(reader.add_manuscript("a [b"), Err("a [ has no ]"));
        assert_eq!(reader.add_manuscript("a b]"), Err("a ] has no ["));
        assert_eq!(reader.corpus, Corpus::default());
    }

    /// What README.md and NOTES.md take a character for. This shares no list with the code.
    #[derive(Clone, Copy, PartialEq)]
    enum Kind {
        Separator,
        Bracket,
        Parenthesis,
        Quote,
        Hyphen,
        Invisible,
        Letter,
    }

    fn kind(c: char) -> Kind {
        match c {
            _ if c.is_whitespace() => Kind::Separator,
            '.' | ',' | ':' | ';' | '!' | '?' | '–' | '—' | '…' => Kind::Separator,
            '[' | ']' => Kind::Bracket,
            '(' | ')' => Kind::Parenthesis,
            // These are the ranges of Unicode's Quotation_Mark property.
            '\u{22}'
            | '\u{27}'
            | '\u{AB}'
            | '\u{BB}'
            | '\u{2018}'..='\u{201F}'
            | '\u{2039}'..='\u{203A}'
            | '\u{2E42}'
            | '\u{300C}'..='\u{300F}'
            | '\u{301D}'..='\u{301F}'
            | '\u{FE41}'..='\u{FE44}'
            | '\u{FF02}'
            | '\u{FF07}'
            | '\u{FF62}'..='\u{FF63}' => Kind::Quote,
            '-' | '\u{2010}' | '\u{2011}' | '\u{2E17}' | '\u{2E40}' => Kind::Hyphen,
            '\u{AD}' | '\u{200B}'..='\u{200F}' | '\u{2060}' | '\u{FEFF}' => Kind::Invisible,
            _ => Kind::Letter,
        }
    }

    #[test]
    fn every_character_is_read_by_its_kind_around_between_and_inside_words() {
        for c in char::MIN..=char::MAX {
            let text = format!("en {c}þá{c} {c} o{c}k");
            let expected = match kind(c) {
                Kind::Separator => "en þá o k".into(),
                Kind::Bracket => continue, // These are refused unless they're in pairs.
                Kind::Parenthesis | Kind::Quote | Kind::Hyphen => format!("en þá o{c}k"),
                Kind::Invisible => "en þá ok".into(),
                Kind::Letter => text.to_lowercase(),
            };
            assert_eq!(reading(&text), expected, "for {}", c.escape_unicode());
        }
    }

    fn all_of(wanted: Kind) -> Vec<char> {
        (char::MIN..=char::MAX).filter(|&c| kind(c) == wanted).collect()
    }

    /// Returns each way to cut a text in two.
    fn cuts(text: &str) -> impl Iterator<Item = (&str, &str)> {
        (0..=text.len()).filter_map(|at| text.split_at_checked(at))
    }

    /// A text with each kind of word, mark, damage and line break, and how it's read.
    const SCRAP: &str = "„Þá“ mælti--Skalla-Grímr, - (k(onun)gr);\r\n hann's [ok, er] ma[ðr]inn var \
        mik- \r\n\till, ster\u{AD}\nkr ok--\nvel -\nvígr-\n\nenn.";
    const SCRAP_READING: &str = "þá mælti skalla-grímr k(onun)gr hann's | var mikill sterkr ok vel vígr enn";

    #[test]
    fn invisible_characters_change_nothing_wherever_they_are() {
        let invisible = all_of(Kind::Invisible);
        for (before, after) in cuts(SCRAP) {
            for first in &invisible {
                for second in invisible.iter().map(char::to_string).chain(["".into()]) {
                    let text = format!("{before}{first}{second}{after}");
                    assert_eq!(reading(&text), SCRAP_READING, "in {text:?}");
                }
            }
        }
    }

    /// Returns both kinds of line break, with spaces and tabs around them in many ways.
    fn line_breaks() -> Vec<String> {
        let spaces = ["", " ", "\t", " \t  ", "\u{A0}"];
        let breaks = ["\n", "\r\n"].map(|end| spaces.map(|a| spaces.map(|b| format!("{a}{end}{b}"))));
        breaks.as_flattened().concat()
    }

    fn joining_hyphens() -> Vec<char> {
        [all_of(Kind::Hyphen), vec!['\u{AD}']].concat()
    }

    #[test]
    fn splitting_a_word_over_two_lines_changes_nothing() {
        let (hyphens, line_breaks) = (joining_hyphens(), line_breaks());
        let whole = ["„MAÐR“", "Skalla-Grímr", "hann's", "k(onun)gr", "a\u{301}tti", "12r"];
        let damaged = ["[mik]ill", "mik[ill]", "ma[ðr]inn", "[mikill]"];
        for word in whole.into_iter().chain(damaged) {
            let expected = reading(&format!("ok {word} var"));
            // After a hyphen of the word's own, another wouldn't be single.
            for (head, tail) in cuts(word).filter(|(head, tail)| !head.ends_with('-') && !tail.is_empty()) {
                for hyphen in &hyphens {
                    for line_break in &line_breaks {
                        let text = format!("ok {head}{hyphen}{line_break}{tail} var");
                        assert_eq!(reading(&text), expected, "in {text:?}");
                    }
                }
            }
        }
    }

    #[test]
    fn any_other_line_break_is_a_space() {
        let line_breaks = line_breaks();
        for hyphen in joining_hyphens() {
            let not_touching = [" ", "\t", "\n", ",", "…", "–", "—", "--", "---", "\u{2010}\u{2010}", " „"];
            let not_last = [",", "“", ")", " ok", "\n", " \r\n ", "\r ", "\u{C}"];
            let endings = not_touching.map(|mark| format!("{mark}{hyphen}"));
            for ending in endings.into_iter().chain(not_last.map(|mark| format!("{hyphen}{mark}"))) {
                let expected = if ending.ends_with("ok") { "var ok mikill" } else { "var mikill" };
                for line_break in &line_breaks {
                    let text = format!("var{ending}{line_break}mikill");
                    assert_eq!(reading(&text), expected, "in {text:?}");
                }
            }
        }
    }
}
