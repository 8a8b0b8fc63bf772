import ./helpers { entry, said }

test "a title is spelled out, and its period ends nothing" {
  expect said("Dr. Bello met Lt.-Col. Obi. MRS. ADE left.")
    == "Doctor Bello met Lieutenant-Colonel Obi. | Missus ADE left."
  expect said("Engr.Musa and Prof. (Mrs.) Eze") == "Engineer Musa and Professor (Missus) Eze"
}

test "a title ends nothing even where a sentence seems to start" {
  expect said("Ask the Prof.{each(" ", "\n", "\n\n")}He knows.") == "Ask the Professor He knows."
}

test "a title with no period needs a name" {
  expect said("Dr Bello and Mr J. said") == "Doctor Bello and Mister J said"
  expect said("Gen Z thanked Prof! Start the gen. Now.")
    == "Gen Z thanked Prof! | Start the gen. | Now."
}

test "the author can list titles" {
  list = [entry(each("Olr", "Olr."), "oh-LOH-ree", :title), entry("H.R.M.", "His Majesty", :title)]
  expect said("Olr. The Bold met Olr Bisi and H.R.M. Ovie.", list)
    == "oh-LOH-ree The Bold met oh-LOH-ree Bisi and His Majesty Ovie."
}

test "a title is still one when the author changes its sound" {
  expect said("Dr. Bello", [entry(each("Dr", "Dr.", "dr"), "Dokita")]) == "Dokita Bello"
  expect said("Rev. Fr. Obi", [entry(each("Rev. Fr", "Rev. Fr."), "Fada")]) == "Fada Obi"
}

test "the author's sound wins even when it's part of the built-in one" {
  expect said("Dr. Bello", [entry("Dr", "Doc")]) == "Doc Bello"
}
