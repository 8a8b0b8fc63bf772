# Read Aloud Sentence Feeder

A library for Rust that cuts arriving prose into speakable pieces. SPEC.md describes it.
