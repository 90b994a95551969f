//! Times a search of each made-up corpus, or just the named one: `time WORDS [NAME]`.

#[path = "../tests/made_up/mod.rs"]
mod made_up;

use std::{env, error::Error, time::Instant};
use stock_phrases::Corpus;

type Maker = fn(usize) -> Corpus;

const CORPORA: [(&str, Maker); 6] = [
    ("prose", made_up::prose),
    ("hashed_prose", made_up::hashed_prose),
    ("one_word", made_up::one_word),
    ("two_copies", made_up::two_copies),
    ("tiny_sagas", made_up::tiny_sagas),
    ("fibonacci", made_up::fibonacci),
];

fn main() -> Result<(), Box<dyn Error>> {
    let size = env::args().nth(1).ok_or("usage: time WORDS [NAME]")?.parse()?;
    let only = env::args().nth(2);
    for (name, make) in CORPORA {
        if only.as_ref().is_some_and(|only| only != name) {
            continue;
        }

        let corpus = make(size);
        let start = Instant::now();
        let found = corpus.search(1000)?;
        println!("{name:12} {:>10.1?} {:>10} phrases", start.elapsed(), found.phrase_count);
    }
    Ok(())
}
