use std::fs::{self, File};
use std::process::{Command, Output};

const EXAMPLES: &str = concat!(env!("CARGO_MANIFEST_DIR"), "/../../examples");

fn read_story(list: &str) -> Output {
    Command::new(env!("CARGO_BIN_EXE_read-aloud"))
        .arg(list)
        .stdin(File::open(format!("{EXAMPLES}/story.txt")).unwrap())
        .output()
        .unwrap()
}

#[test]
fn the_example_is_read_as_the_readme_shows() {
    let output = read_story(&format!("{EXAMPLES}/pronunciations.txt"));
    assert!(output.status.success());
    let expected = fs::read_to_string(format!("{EXAMPLES}/story.out")).unwrap();
    assert_eq!(String::from_utf8(output.stdout).unwrap(), expected);
}

#[test]
fn nothing_is_read_with_a_list_that_contradicts_itself() {
    let list = concat!(env!("CARGO_TARGET_TMPDIR"), "/contradictory.txt");
    fs::write(list, "Ade = ah-DAY\nAde = aid\n").unwrap();
    let output = read_story(list);
    assert_eq!((output.status.code(), output.stdout.len()), (Some(1), 0));
    assert_eq!(output.stderr, b"read-aloud: pronunciation 2 contradicts an earlier one\n");
}

fn assert_read_as_the_example(name: &str, list: &str) {
    let path = format!("{}/{name}.txt", env!("CARGO_TARGET_TMPDIR"));
    fs::write(&path, list).unwrap();
    let expected = fs::read_to_string(format!("{EXAMPLES}/story.out")).unwrap();
    assert_eq!(String::from_utf8(read_story(&path).stdout).unwrap(), expected, "with {list:?}");
}

#[test]
fn a_byte_order_mark_does_not_hide_the_first_title() {
    let list = "\u{feff}title: Olr. = oh-LOH-ree\nmonth: Ọ̀pẹ = aw-PEH\nẸ̀bùn = eh-BOON\nOkafor = oh-KAH-for\n";
    assert_read_as_the_example("marked", list);
}

#[test]
fn a_list_means_the_same_however_it_was_typed_and_saved() {
    let example = fs::read_to_string(format!("{EXAMPLES}/pronunciations.txt")).unwrap();
    for list in [example.clone(), example.replace("title:", "Title:").replace("month:", "MONTH :")] {
        let mut lines: Vec<_> = list.lines().collect();
        for _ in 0..lines.len() {
            lines.rotate_left(1);
            for (start, between) in [("", "\n"), ("\u{feff}", "\r\n"), ("\u{feff}\n", "\n\n"), ("  ", "\n\t")] {
                assert_read_as_the_example("retyped", &format!("{start}{}", lines.join(between)));
            }
        }
    }
}

fn run_on(name: &str, text: &str, args: &[&str]) -> Output {
    let path = format!("{}/{name}.txt", env!("CARGO_TARGET_TMPDIR"));
    fs::write(&path, text).unwrap();
    let mut command = Command::new(env!("CARGO_BIN_EXE_read-aloud"));
    command.args(args).stdin(File::open(path).unwrap()).output().unwrap()
}

/// Returns what's printed on standard output and on standard error, by a run that has to succeed.
fn read_text(name: &str, text: &str, args: &[&str]) -> (String, String) {
    let output = run_on(name, text, args);
    assert!(output.status.success());
    (String::from_utf8(output.stdout).unwrap(), String::from_utf8(output.stderr).unwrap())
}

#[test]
fn with_cues_each_mistake_is_reported_and_the_reading_goes_on() {
    let text = "He {left}.\nOkafor came.";
    let list = format!("{EXAMPLES}/pronunciations.txt");
    let speech = "0..11\t450ms\tHe {left}.\n11..23\t900ms\toh-KAH-for came.\n";
    let report = "read-aloud: the brace at byte 3 isn't part of a cue\n\
                  read-aloud: the brace at byte 8 isn't part of a cue\n";
    assert_eq!(read_text("mistaken", text, &["--cues", &list]), (speech.into(), report.into()));
    assert_eq!(read_text("mistaken", text, &[&list, "--cues"]), (speech.into(), report.into()));
    assert_eq!(read_text("mistaken", text, &[&list]), (speech.into(), "".into()));
}

#[test]
fn with_cues_the_pieces_are_printed_as_ever() {
    let text = "At {7.30|seven\nthirty}{[1]|} {pause 600} he left.";
    let speech = "0..41\t600ms\tAt seven thirty\n41..49\t900ms\the left.\n";
    assert_eq!(read_text("cued", text, &["--cues"]), (speech.into(), "".into()));
}

const SHORT_SENTENCES: &str = "No. She ran. The gate was already locked. He waited for her there.";

#[test]
fn with_a_least_size_the_short_pieces_are_joined() {
    let list = format!("{EXAMPLES}/pronunciations.txt");
    let speech = "0..42\t450ms\tNo. She ran. The gate was already locked.\n\
                  42..66\t900ms\tHe waited for her there.\n";
    for args in [&["--min", "20"][..], &["--cues", "--min", "020", &list], &[&list, "--min", "20", "--cues"]] {
        assert_eq!(read_text("short", SHORT_SENTENCES, args), (speech.into(), "".into()));
    }
}

#[test]
fn any_whole_number_is_a_least_size() {
    let read = |args: &[&str]| read_text("whole", SHORT_SENTENCES, args).0;
    assert_eq!(read(&["--min", "0"]), read(&[]));
    for size in ["1000", "18446744073709551615", "99999999999999999999999"] {
        assert_eq!(read(&["--min", size]), format!("0..66\t900ms\t{SHORT_SENTENCES}\n"));
    }
}

#[test]
fn nothing_is_read_unless_the_least_size_is_a_whole_number() {
    let assert_refused = |args: &[&str], reason: &str| {
        let output = run_on("refused", SHORT_SENTENCES, args);
        assert_eq!((output.status.code(), output.stdout.len()), (Some(1), 0));
        assert_eq!(String::from_utf8(output.stderr).unwrap(), format!("read-aloud: {reason}\n"));
    };
    assert_refused(&["--min"], "--min needs a whole number");
    for size in ["x", "", "-1", "+5", "2.5", "20 ", "1e3", "--cues"] {
        assert_refused(&["--min", size], &format!("--min needs a whole number, not \"{size}\""));
    }
}
