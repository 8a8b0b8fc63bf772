//! Large and hostile texts. Any of these would take hours if a stage went back over what it had seen.

use std::time::{Duration, Instant};
use stet_feeder::{default_options, Feeder, Options, Pronunciation, Role};

const MEGABYTE: usize = 1 << 20;

fn assert_read_promptly(text: &str) {
    assert_read_promptly_with(text, &default_options().unwrap());
}

fn assert_cues_read_promptly(text: &str) {
    assert_read_promptly_with(text, &Options { cues: true, ..default_options().unwrap() });
}

fn assert_read_promptly_with(text: &str, options: &Options) {
    let began = Instant::now();
    let list = [
        ("Ọlá", "aw-LAH", Role::Word),
        ("Mama Put", "the food seller", Role::Word),
        ("Ade-Bello", "ah-DAY BEH-loh", Role::Word),
        ("Most Snr", "most senior", Role::Word),
        ("Snr. Apst.", "senior apostle", Role::Title),
    ]
    .map(|(written, spoken, role)| Pronunciation { written: written.into(), spoken: spoken.into(), role });
    let mut feeder = Feeder::new(&list, options).unwrap();
    let mut pieces = feeder.push(text).unwrap();
    pieces.extend(feeder.finish().unwrap());
    assert!(began.elapsed() < Duration::from_secs(60));

    let mut covered = 0;
    for piece in pieces {
        assert_eq!(piece.start, covered);
        covered = piece.end;
    }
    assert_eq!(covered, text.len());
}

#[test]
fn a_long_novel() {
    let paragraph = "“Run!” Dr. Ọlá called. On 1/10/1960, J. Obi paid ₦2,500.50... Why?\n\n";
    assert_read_promptly(&paragraph.repeat(4 * MEGABYTE / paragraph.len()));
}

#[test]
fn one_thing_over_and_over() {
    for part in ["a", "1", "1,", ". ", "\"", "* ", "Dr. ", "A. ", "yam ", "\u{301}\u{323}"] {
        assert_read_promptly(&part.repeat(MEGABYTE / part.len()));
    }
}

#[test]
fn initials_labels_hyphens_sums_and_titles_that_run_on() {
    for part in ["A.M.", "5:5 P.M. ", "4b. no. ", "Ade-\n", "₦1/2-", "₦2½-", "Snr. ", "Most Snr. Apst. "] {
        assert_read_promptly(&part.repeat(MEGABYTE / part.len()));
    }
    assert_read_promptly(&format!("₦{}", "1/2-".repeat(MEGABYTE / 4)));
}

#[test]
fn a_period_that_waits_for_its_closing_marks() {
    for start in ["Prof.", "7 ft."] {
        assert_read_promptly(&format!("{start}{}", ")".repeat(MEGABYTE)));
    }
}

#[test]
fn a_title_or_a_phrase_that_waits_for_its_emphasis_to_end() {
    for start in ["Prof", "Mama"] {
        assert_read_promptly(&format!("{start}{}", "*".repeat(MEGABYTE)));
    }
}

#[test]
fn a_line_of_ornaments_that_waits_for_its_end() {
    for end in ["\nDawn", " dawn"] {
        assert_read_promptly(&format!("Dusk\n{}{end}", "=".repeat(MEGABYTE)));
    }
    assert_read_promptly(&"*\n".repeat(MEGABYTE / 2));
}

#[test]
fn titles_that_wait_for_their_name() {
    for part in ["Mr ", "Mr and ", "Dr (Mrs) ", "(Dr "] {
        assert_read_promptly(&format!("{}Obi", part.repeat(MEGABYTE / part.len())));
    }
}

#[test]
fn a_long_number_that_waits_for_a_long_word() {
    assert_read_promptly(&format!("{} {}", "1".repeat(MEGABYTE), "a".repeat(MEGABYTE)));
}

#[test]
fn a_long_novel_with_cues() {
    let paragraph = "“Run!” {pause 600} {Dr|Doc}. Ọlá called.{[1]|} At {7.30|seven thirty}, he {paid.\n\n";
    assert_cues_read_promptly(&paragraph.repeat(4 * MEGABYTE / paragraph.len()));
}

#[test]
fn one_cue_or_mistake_over_and_over() {
    let unclosed = format!("{{{}", "a ".repeat(600));
    for part in ["{", "}", "{a|b}", "{a|b} ", "{[1]|}", "a{pause 1}", "a {pause 1}", "Mr {pause 1}", &unclosed] {
        assert_cues_read_promptly(&part.repeat(MEGABYTE / part.len()));
    }
}

#[test]
fn the_longest_cues_where_each_part_has_a_meaning() {
    for part in ["Dr ", "( ", "a.", "Snr. "] {
        let cue = format!("Mr {{{}|x}} ", part.repeat(996 / part.len()));
        assert_cues_read_promptly(&cue.repeat(MEGABYTE / cue.len()));
    }
}

#[test]
fn a_cue_that_waits_for_what_follows_it() {
    for part in ["{pause 1}", "\u{ad}"] {
        assert_cues_read_promptly(&format!("{{Ade|x}}{}bayo", part.repeat(MEGABYTE / part.len())));
    }
}

#[test]
fn short_sentences_that_are_joined_into_many_pieces_or_one() {
    for (min_piece_size, max_piece_size) in [(20, 240), (8 * MEGABYTE, 8 * MEGABYTE)] {
        let options = Options { min_piece_size, max_piece_size, cues: true, ..default_options().unwrap() };
        for part in ["Go. ", "?! ", "Go{[1]|}. } "] {
            assert_read_promptly_with(&part.repeat(MEGABYTE / part.len()), &options);
        }
    }
}
