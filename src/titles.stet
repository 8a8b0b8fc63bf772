// The shortened titles that need no entry from the author.

const titles = Map.of_pairs([
  ("adm", "Admiral"),
  ("alh", "Alhaji"),
  ("amb", "Ambassador"),
  ("arc", "Architect"),
  ("barr", "Barrister"),
  ("brig", "Brigadier"),
  ("capt", "Captain"),
  ("cdr", "Commander"),
  ("col", "Colonel"),
  ("comr", "Comrade"),
  ("cpl", "Corporal"),
  ("dcn", "Deacon"),
  ("dr", "Doctor"),
  ("engr", "Engineer"),
  ("evang", "Evangelist"),
  ("fr", "Father"),
  ("gen", "General"),
  ("gov", "Governor"),
  ("hon", "Honourable"),
  ("insp", "Inspector"),
  ("lt", "Lieutenant"),
  ("maj", "Major"),
  ("messrs", "Messers"),
  ("mr", "Mister"),
  ("mrs", "Missus"),
  ("ms", "Miz"),
  ("pharm", "Pharmacist"),
  ("pres", "President"),
  ("prof", "Professor"),
  ("pst", "Pastor"),
  ("rev", "Reverend"),
  ("revd", "Reverend"),
  ("rt", "Right"),
  ("sen", "Senator"),
  ("sgt", "Sergeant"),
  ("supt", "Superintendent"),
  ("ven", "Venerable"),
])

pub const max_size: Size = titles.keys().map(title => title.size).max() else 0

// Returns what a title stands for. It has to start with a capital, since "gen." and "arc." are
// words.
pub fn in_full(word: Str) -> Str? {
  if word.get(0) is not some('A'..='Z') { return none }
  titles.get(word.lower_ascii())
}

// Returns true for a title that's also a common surname, as in "Dr Sen".
pub fn is_surname(word: Str) -> Bool { word is "Barr" | "BARR" | "Sen" | "SEN" }
