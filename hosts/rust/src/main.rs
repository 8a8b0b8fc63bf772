//! Reads a manuscript from standard input, and prints each piece where a real reader would speak it.
//!
//! Its argument, if any, is a file of pronunciations, with `written = spoken` on each line.
//! A line may begin with `title:` or `month:`. With `--cues`, it follows the manuscript's cues, and
//! reports each mistaken brace on standard error. With `--min N`, it joins a piece of fewer than N bytes
//! of speech to the next.

use std::error::Error;
use std::io::{self, BufRead, Write};
use std::process::ExitCode;
use std::{env, fs};
use stet_feeder::{default_options, Feeder, Piece, Pronunciation, Role};

fn main() -> ExitCode {
    match run() {
        Ok(()) => ExitCode::SUCCESS,
        Err(error) => {
            eprintln!("read-aloud: {error}");
            ExitCode::FAILURE
        }
    }
}

fn run() -> Result<(), Box<dyn Error>> {
    let mut options = default_options()?;
    let mut paths = Vec::new();
    let mut args = env::args().skip(1);
    while let Some(arg) = args.next() {
        match arg.as_str() {
            "--cues" => options.cues = true,
            "--min" => options.min_piece_size = parse_min(args.next())?,
            _ => paths.push(arg),
        }
    }
    let pronunciations = match &paths[..] {
        [] => Vec::new(),
        [path] => parse_list(&fs::read_to_string(path).map_err(|error| format!("{path}: {error}"))?)?,
        _ => return Err("usage: read-aloud [--cues] [--min N] [PRONUNCIATIONS] < MANUSCRIPT".into()),
    };
    let mut feeder = Feeder::new(&pronunciations, &options)?;
    let mut input = io::stdin().lock();
    let mut line = String::new();
    while input.read_line(&mut line)? > 0 {
        speak(&feeder.push(&line)?)?;
        line.clear();
    }
    Ok(speak(&feeder.finish()?)?)
}

fn parse_min(arg: Option<String>) -> Result<usize, String> {
    // The library takes no greater size. No piece is this long, so a greater number means the same.
    const GREATEST: usize = 1 << 56;

    let digits = arg.ok_or("--min needs a whole number")?;
    if digits.is_empty() || !digits.bytes().all(|byte| byte.is_ascii_digit()) {
        return Err(format!("--min needs a whole number, not {digits:?}"));
    }
    Ok(digits.parse().map_or(GREATEST, |size: usize| size.min(GREATEST)))
}

fn parse_list(list: &str) -> Result<Vec<Pronunciation>, String> {
    // Some editors start a file with a byte order mark.
    let lines = list.trim_start_matches('\u{feff}').lines();
    lines.filter(|line| !line.trim().is_empty()).map(parse_entry).collect()
}

fn parse_entry(line: &str) -> Result<Pronunciation, String> {
    let (written, spoken) = line.split_once(" = ").ok_or(format!("no \" = \" in {line:?}"))?;
    let (role, written) = match written.split_once(':') {
        Some((label, rest)) if label.trim().eq_ignore_ascii_case("title") => (Role::Title, rest),
        Some((label, rest)) if label.trim().eq_ignore_ascii_case("month") => (Role::Month, rest),
        _ => (Role::Word, written),
    };
    Ok(Pronunciation { written: written.into(), spoken: spoken.into(), role })
}

/// Stands in for the speech engine.
fn speak(pieces: &[Piece]) -> io::Result<()> {
    let mut output = io::stdout().lock();
    for Piece { start, end, pause_ms, spoken, mistakes, .. } in pieces {
        writeln!(output, "{start}..{end}\t{pause_ms}ms\t{spoken}")?;
        for at in mistakes {
            writeln!(io::stderr(), "read-aloud: the brace at byte {at} isn't part of a cue")?;
        }
    }
    Ok(())
}
