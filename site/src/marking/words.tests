test "words are compared without capitals, accents or punctuation" {
  expect keys_of("KOVÁCS, E. (2019). 2nd edn, pp45–67")
    == ["kovacs", "e", "2019", "2nd", "edn", "pp", "45", "67"]
}

test "an initial keeps its full stop, and a longer word doesn't" {
  typed = split("Kamau, N. (2019). Bees.")
  expect typed.words.map(word => word.text) == ["Kamau", "N.", "2019", "Bees"]
  expect typed.text(Span { start: 0, end: 2 }) == "Kamau, N."
  expect typed.between(2, 2) == " (" and typed.between(3, 4) == "). Bees."
}

test "pasted line breaks and hidden characters make no difference" {
  expect split("  Sa\u{200b}lt\n\u{a0}Roads. ") == split("Salt Roads.")
  expect split("Kova\u{301}cs") == split("Kovács")
}

test "splitting loses nothing that was typed" (answer: Text) {
  typed = split(answer)
  expect typed.between(0, typed.words.size) == with_single_spaces(answer)
}

expect split("") == Typed { words: [], tail: "" }
expect find_run(["a", "b", "c"], ["b", "c"]) == Span { start: 1, end: 3 }
expect find_run(["a"], ["a", "b"]) is none
expect find_run(["a"], []) is none

expect [distance("haile", "haile"), distance("haile", "hiale"), distance("haile", "hale")]
  == [0, 1, 1]

expect distance("kitten", "sitting") == 3 and distance("", "abc") == 3
