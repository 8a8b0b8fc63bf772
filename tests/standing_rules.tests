// Tries the numbered rules of NOTES.md on generated manuscripts.

import random
import /src/pieces { Ending, Options, Piece }
import ./helpers { entry, highlights_of, read_all, words_of }
import ./manuscripts { SmallSize, any_list, fragments, list, manuscript }

fn expect_sound_pieces(text: Str, pieces: [Piece], max_size: Int) {
  var covered = 0, highlighted = 0
  for piece in pieces {
    expect piece.start == covered and piece.start < piece.end
    expect text.slice(piece.start, piece.end) is not none
    expect piece.spoken.size <= max_size or piece.words.size == 1
    expect not piece.spoken.bytes.any(byte => byte.is_digit())

    var spoken_to = 0
    for word in piece.words {
      expect max(highlighted, piece.start) <= word.start < word.end <= piece.end
      expect spoken_to <= word.spoken_start < word.spoken_end
      expect piece.spoken.slice(word.spoken_start, word.spoken_end) is not none
      expect has_no_words(text[highlighted..word.start])
      (highlighted, spoken_to) = (word.end, word.spoken_end)
    }

    covered = piece.end
  }

  expect covered == text.size and has_no_words(text[highlighted..])
}

fn has_no_words(text: Str) -> Bool {
  not text.bytes.any(byte => byte.is_letter() or byte.is_digit())
}

test "pieces cover the text, fit their size, and highlight every word once" (
  seed: Int,
  size: SmallSize,
) {
  text = manuscript(seed)
  expect_sound_pieces(text, read_all(text, list, Options { max_piece_size: size }), size)
}

test "so they do with any list, and with each line a paragraph" (seed: Int, size: SmallSize) {
  text = manuscript(seed)
  var rng = random.new(seed)
  options = Options { max_piece_size: size, each_line_is_paragraph: each(false, true) }
  expect_sound_pieces(text, read_all(text, any_list(text, edit rng), options), size)
}

test "so do the pieces of any text at all" (text: Text, each_line_is_paragraph: Bool) {
  expect_sound_pieces(text, read_all(text, list, Options { each_line_is_paragraph }), 240)
}

test "dividing a sentence changes none of its words" (seed: Int, size: SmallSize) {
  text = manuscript(seed)
  expect words_of(read_all(text, list, Options { max_piece_size: size }))
    == words_of(read_all(text, list, Options { max_piece_size: 1_000_000 }))
}

test "plain words are said as they're written" (picks: List<u8>, size: SmallSize) {
  words = ["yam", "and", "Ada.", "fell,", "so;", "Why?"]
  text = picks.map(pick => "{words[pick % 6]}").join(" ")
  pieces = read_all(text, [], Options { max_piece_size: size + 5 })
  expect pieces.map(piece => piece.spoken).join(" ") == text
}

// Puts `middle` after every fragment and before every other, so that each rule gets to see it.
fn each_setting(middle: Str, check: fn(Size, List<Piece>)) {
  for before in fragments {
    for after in fragments {
      text = "{before} {middle} {after} Obi came."
      check(before.size + 1, read_all(text, list + [entry("12", "dozen")]))
    }
  }
}

test "no sentence ends at a decimal point" {
  number = each("3.5", ".5", "1,000.25")
  each_setting(number, (start, pieces) => {
    expect not pieces.any(piece => start < piece.end < start + number.size)
  })
}

test "within a paragraph, no sentence ends with a listed title" {
  (title, spoken) = each(("Mrs.", "Missus"), ("Olr.", "oh-LOH-ree"))
  each_setting(title, (_, pieces) => {
    expect pieces.any(piece => piece.spoken.contains(spoken))
    expect not pieces.any(piece => piece.spoken.ends_with(spoken))
    expect pieces.all(piece => piece.ending is :paragraph or not piece.spoken.contains("{spoken}."))
  })
}

test "the author's pronunciation is heard in any setting" {
  (middle, spoken) = each(("Ọlá", "aw-LAH"), ("12", "dozen"), ("Mama\nPut", "the food seller"))
  each_setting(middle, (start, pieces) => {
    expect highlights_of(pieces)
      .any(word => word.start <= start < word.end and word.speech.contains(spoken))
  })
}

test "a break gets its pause, whatever comes before it" {
  (mark, each_line_is_paragraph, ending, pause) = each(
    ("\n\n", false, Ending.paragraph, 900),
    ("\n", true, Ending.paragraph, 900),
    ("\n\n* * *\n\n", false, Ending.scene, 1800),
  )
  on_one_line = fragments.filter(fragment => not fragment.contains("\n"))
  for first in on_one_line {
    for second in on_one_line {
      paragraph = "Ada met {first}{second}"
      pieces = read_all("{paragraph}{mark}Obi came.", list, Options { each_line_is_paragraph })

      // The paragraph is read as it would be alone, and only its ending differs.
      var alone = read_all(paragraph, list)
      last = alone.size - 1
      alone[last] = Piece {
        ..alone[last],
        end: paragraph.size + mark.size,
        ending,
        pause_ms: u32(pause),
      }

      expect pieces[..pieces.size - 1] == alone and pieces[pieces.size - 1].spoken == "Obi came."
    }
  }
}
