//! Reads a manuscript from standard input, and prints each piece where a real reader would speak it.

use std::error::Error;
use std::io::{self, BufRead, Write};
use std::process::ExitCode;
use stet_feeder::{default_options, Feeder, Piece};

fn main() -> ExitCode {
    match run() {
        Ok(()) => ExitCode::SUCCESS,
        Err(error) => {
            eprintln!("read-aloud: {error}");
            ExitCode::FAILURE
        }
    }
}

fn run() -> Result<(), Box<dyn Error>> {
    let mut feeder = Feeder::new(&default_options()?)?;
    let mut input = io::stdin().lock();
    let mut line = String::new();
    while input.read_line(&mut line)? > 0 {
        speak(&feeder.push(&line)?)?;
        line.clear();
    }
    Ok(speak(&feeder.finish()?)?)
}

/// Stands in for the speech engine.
fn speak(pieces: &[Piece]) -> io::Result<()> {
    let mut output = io::stdout().lock();
    for Piece { start, end, pause_ms, spoken, .. } in pieces {
        writeln!(output, "{start}..{end}\t{pause_ms}ms\t{spoken}")?;
    }
    Ok(())
}
