test "five people on one source never share a word or a given initial" (
  seed: u32,
  cases: [NameCase; 5],
) {
  var rng = random.new(seed), crowd = Crowd()
  var words = List<Text>()
  for case in cases {
    name = crowd.add(edit rng, case)
    expect (name.grandfather is not none) == (case == :three_part)
    words.append(name.explained().map(part => part.0))
    given = if case == :family_first { name.second } else { name.first }
    words.push(given.first_chars(1))
  }

  expect Set.of(words).size == words.size
}

test "the stock has five people of any one case" {
  var rng = random.new(1), crowd = Crowd()
  case = each(NameCase.all)
  for _ in 0..5 { expect crowd.add(edit rng, case).case == case }
}
