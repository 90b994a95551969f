//! Times `find_phrases`, a search with choices and one that also trims, on each made-up corpus or just
//! one: `time WORDS [NAME]`.

#[path = "../tests/made_up/mod.rs"]
mod made_up;

use std::{env, error::Error, time::Instant};
use stock_phrases::Corpus;

type Maker = fn(usize) -> Corpus;

const CORPORA: [(&str, Maker); 6] = [
    ("prose", made_up::prose),
    ("hashed_prose", made_up::hashed_prose),
    ("one_word", made_up::one_word),
    ("two_copies", made_up::two_copies),
    ("tiny_sagas", made_up::tiny_sagas),
    ("fibonacci", made_up::fibonacci),
];

fn main() -> Result<(), Box<dyn Error>> {
    let size = env::args().nth(1).ok_or("usage: time WORDS [NAME]")?.parse()?;
    let only = env::args().nth(2);
    for (name, make) in CORPORA {
        if only.as_ref().is_some_and(|only| only != name) {
            continue;
        }

        let corpus = make(size);
        let start = Instant::now();
        let count = corpus.search(1000)?.phrase_count;
        print!("{name:12} {:>10.1?} {count:>10} phrases", start.elapsed());

        let mut choices = made_up::stock_phrase_choices(&corpus);
        let start = Instant::now();
        let count = corpus.search_with(&choices, 1000)?.phrase_count;
        print!(", with choices {:>10.1?} {count:>10} phrases", start.elapsed());

        choices.trim_words = made_up::linking_words(&corpus);
        let start = Instant::now();
        let count = corpus.search_with(&choices, 1000)?.phrase_count;
        println!(", trimmed {:>10.1?} {count:>10} phrases", start.elapsed());
    }
    Ok(())
}
