//! Runs the built caller.

use std::process::Command;

/// Returns the exit code, the output and the errors.
fn run(args: &[&str]) -> (i32, String, String) {
    let output = Command::new(env!("CARGO_BIN_EXE_stock_phrases")).args(args).output().unwrap();
    let text = |bytes| String::from_utf8(bytes).unwrap();
    (output.status.code().unwrap(), text(output.stdout), text(output.stderr))
}

#[test]
fn it_prints_the_best_phrases_of_the_samples() {
    let table = "\
words sagas times  phrase
    8     2     2  ok er nú kyrrt um hríð ok lýkr (bard, grim)
    7     2     2  þat var einn dag um sumarit at (bard, thora)
    7     2     2  nú er þar til máls at taka (bard, grim)
    6     2     2  hann var mikill maðr ok sterkr (bard, grim)
    5     3     3  hann var mikill maðr ok (bard, grim, thora)
5 of 30 phrases
";
    let result = run(&["5", "samples/bard.txt", "samples/grim.txt", "samples/thora.txt"]);
    assert_eq!(result, (0, table.into(), "".into()));
}

#[test]
fn it_names_a_file_that_it_cannot_read() {
    let (code, output, errors) = run(&["5", "samples/bard.txt", "lost.txt"]);
    assert_eq!((code, output.as_str()), (1, ""));
    assert!(errors.starts_with("stock_phrases: lost.txt: "), "{errors}");
}

#[test]
fn it_needs_a_number_of_rows_and_two_sagas() {
    for args in [&[][..], &["5", "samples/bard.txt"], &["many", "samples/bard.txt", "samples/grim.txt"]] {
        assert_eq!(run(args), (2, "".into(), "usage: stock_phrases ROWS SAGA SAGA...\n".into()));
    }
}
