// Tries the rule that a listed title's periods are a title's, whatever gives its words their sound.

import /src/scanner
import /src/tokens { Role }
import ./helpers { cued, entry, read_all, said }
import ./manuscripts { split_at_bars }

const titles = split_at_bars(
  "Olr.|Snr Apst.|Snr. Apst.|H.R.M.|Oba-Elect.|Rt. Rev. Msgr.|Chief (Mrs).|Ewuare II.|Apst 2.|"
    + "Olr of the Seven Hills and the Two Rivers."
)

// Calls `check` with the text before, in and after each run of its tokens.
fn each_run(text: Str, check: fn(Str, Str, Str)) {
  parts = scanner.scan(text)
  for index, first in parts {
    for last in parts[index..] {
      check(text[..first.start], text[first.start..last.end], text[last.end..])
    }
  }
}

fn expect_one_sentence(speech: Str) {
  expect not speech.contains("|") and not speech.contains(".")
  expect not speech.bytes.any(byte => byte.is_digit())
}

test "whatever part of its sentence another entry or a cue takes, a title ends nothing" {
  (title, role) = (titles[each(0..titles.size)], each(Role.all))
  listed = entry(title.lower_ascii(), "title", :title)
  for text in [
    "Ask Most {title} The Bold",
    "Ask Most {title.replace(" ", "\n").replace("-", "-\n")}\nEze",
  ] {
    each_run(text, (before, run, after) => {
      expect_one_sentence(cued("{before}\{{run}|zq}{after}", [listed]))

      // A title that's only a period is blank.
      if run == "." and role is :title { return }
      other = entry(run, "zq", role)
      for list in [[listed, other], [other, listed]] { expect_one_sentence(said(text, list)) }
    })
  }
}

test "with a period, the word that wins is read as it would be if it were the title" {
  (word, title) = (entry("Olr", "zq", each(Role.word, :month)), entry("olr.", "title", :title))
  for before in split_at_bars("|Ask |Ask J. |Mr and |Dr (Mrs) |“|*") {
    for after in split_at_bars(". Eze|*. The Bold|.” She sat.|.\n\nEze|.|.? Eze|. 5 came") {
      text = "{before}Olr{after}"
      expect read_all(text, [title, word, entry("Olr*x", "other")])
        == read_all(text, [entry("Olr", "zq", :title)])
    }

    // With no period of its own, it's only the word.
    for after in split_at_bars("... Eze| Eze| . Eze|’s. Eze| 5|") {
      text = "{before}Olr{after}"
      expect read_all(text, [title, word]) == read_all(text, [word])
    }
  }
}

test "the rest of a title is read as it's written, and its period as any title's" {
  list = [
    entry("Most Snr", "top"),
    entry("Snr Apst.", "x", :title),
    entry("Snr Jnr.", "x", :title),
    entry("Snr 2.", "x", :title),
  ]
  expect said("Most Snr Jnr. Eze, Most Snr 2. Eze, *Most Snr Apst*. Eze, Most Snr Apst.", list)
    == "top Junior Eze, top two Eze, top Apst Eze, top Apst."
}

test "a part of a title is no title" {
  list = [entry("Snr. Apst.", "x", :title), entry("Most Snr", "top")]
  expect said("Most Snr. Eze met Apst. Obi and Most Snr.\n\nApst. Eze", list)
    == "top. | Eze met Apst. | Obi and top. | Apst. | Eze"
  expect said("Most Snr. Apst's goat. Eze", list) == "top Apst's goat. | Eze"
}

test "a pause cue doesn't make a period a title's" {
  list = [entry("7 ft", "zq"), entry(".", "dot"), entry("ft. .", "x", :title)]
  expect cued(`7 ft{pause 5}. Go`, list) == "zq | dot | Go"
    and said("7 ft. Go", list) == "zq dot | Go"
}
