//! Reads a manuscript from standard input, and prints each piece where a real reader would speak it.
//!
//! Its argument, if any, is a file of pronunciations, with `written = spoken` on each line.
//! A line may begin with `title:` or `month:`. With `--cues`, it follows the manuscript's cues, and
//! reports each mistaken brace on standard error.

use std::error::Error;
use std::io::{self, BufRead, Write};
use std::process::ExitCode;
use std::{env, fs};
use stet_feeder::{default_options, Feeder, Options, Piece, Pronunciation, Role};

fn main() -> ExitCode {
    match run() {
        Ok(()) => ExitCode::SUCCESS,
        Err(error) => {
            eprintln!("read-aloud: {error}");
            ExitCode::FAILURE
        }
    }
}

fn run() -> Result<(), Box<dyn Error>> {
    let (flags, paths): (Vec<_>, Vec<_>) = env::args().skip(1).partition(|arg| arg == "--cues");
    let pronunciations = match &paths[..] {
        [] => Vec::new(),
        [path] => parse_list(&fs::read_to_string(path).map_err(|error| format!("{path}: {error}"))?)?,
        _ => return Err("usage: read-aloud [--cues] [PRONUNCIATIONS] < MANUSCRIPT".into()),
    };
    let options = Options { cues: !flags.is_empty(), ..default_options()? };
    let mut feeder = Feeder::new(&pronunciations, &options)?;
    let mut input = io::stdin().lock();
    let mut line = String::new();
    while input.read_line(&mut line)? > 0 {
        speak(&feeder.push(&line)?)?;
        line.clear();
    }
    Ok(speak(&feeder.finish()?)?)
}

fn parse_list(list: &str) -> Result<Vec<Pronunciation>, String> {
    // Some editors start a file with a byte order mark.
    let lines = list.trim_start_matches('\u{feff}').lines();
    lines.filter(|line| !line.trim().is_empty()).map(parse_entry).collect()
}

fn parse_entry(line: &str) -> Result<Pronunciation, String> {
    let (written, spoken) = line.split_once(" = ").ok_or(format!("no \" = \" in {line:?}"))?;
    let (role, written) = match written.split_once(':') {
        Some((label, rest)) if label.trim().eq_ignore_ascii_case("title") => (Role::Title, rest),
        Some((label, rest)) if label.trim().eq_ignore_ascii_case("month") => (Role::Month, rest),
        _ => (Role::Word, written),
    };
    Ok(Pronunciation { written: written.into(), spoken: spoken.into(), role })
}

/// Stands in for the speech engine.
fn speak(pieces: &[Piece]) -> io::Result<()> {
    let mut output = io::stdout().lock();
    for Piece { start, end, pause_ms, spoken, mistakes, .. } in pieces {
        writeln!(output, "{start}..{end}\t{pause_ms}ms\t{spoken}")?;
        for at in mistakes {
            writeln!(io::stderr(), "read-aloud: the brace at byte {at} isn't part of a cue")?;
        }
    }
    Ok(())
}
