use stet_feeder::{default_options, stet, BadPronunciation, Ending, Feeder, Piece, Pronunciation};

fn read<'a>(parts: impl IntoIterator<Item = &'a str>) -> Vec<Piece> {
    let mut feeder = Feeder::new(&[], &default_options().unwrap()).unwrap();
    let mut pieces = Vec::new();
    for part in parts {
        pieces.extend(feeder.push(part).unwrap());
    }
    pieces.extend(feeder.finish().unwrap());
    pieces
}

#[test]
fn ranges_slice_rust_strings() {
    let text = "Ọlá ran.\n\nẸ̀bùn stayed.";
    let pieces = read([text]);
    let first = &pieces[0];
    assert_eq!(&text[first.start..first.end], "Ọlá ran.\n\n");
    assert_eq!((&first.ending, first.pause_ms), (&Ending::Paragraph, 900));

    let word = &pieces[1].words[1];
    assert_eq!(&text[word.start..word.end], "stayed");
    assert_eq!(&pieces[1].spoken[word.spoken_start..word.spoken_end], "stayed");
}

#[test]
fn a_bad_list_is_refused_with_its_own_error() {
    let blank = Pronunciation::with_defaults("Ada".into(), " ".into());
    let result = Feeder::new(&[blank], &default_options().unwrap());
    assert!(matches!(result, Err(stet::Error::Failed(BadPronunciation::Blank(0)))));
}
