// Cuts arriving prose into speakable pieces.
