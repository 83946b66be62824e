test "five people on one source never share a word or a given initial" (
  seed: u32,
  cases: [NameCase; 5],
) {
  var rng = random.new(seed), crowd = Crowd()
  var words = List<Text>()
  for case in cases {
    name = crowd.add(edit rng, case)
    expect (name.grandfather is not none) == (case == :three_part)
    words.append(name.explained().map(part => part.0))
    given = if case == :family_first { name.second } else { name.first }
    words.push(given.first_chars(1))
  }

  expect Set.of(words).size == words.size
}

test "the stock has five people of any one case" {
  var rng = random.new(1), crowd = Crowd()
  case = each(NameCase.all)
  for _ in 0..5 { expect crowd.add(edit rng, case).case == case }
}

fn spellings_of(case: NameCase) -> Set<Text> {
  var rng = random.new(1), found = Set<Text>()
  for _ in 0..300 {
    var crowd = Crowd()
    found.add(crowd.add(edit rng, case).printed())
  }

  found
}

test "a lookalike's spelling turns up under the other kind too" {
  (lookalike, other) = each(
    (NameCase.ethiopian_lookalike, NameCase.family_last),
    (NameCase.family_lookalike, NameCase.ethiopian),
  )
  others = spellings_of(other)
  expect lookalike.kind != other.kind
  expect spellings_of(lookalike).keys().any(spelling => others.has(spelling))
}

// Every name of the case that the stock can give.
pub fn everyone(case: NameCase) -> List<Name> {
  if case == :family_first {
    return stock.family_first_names.map(((first, second)) => Name { case, first, second })
  }

  (firsts, seconds) = names_for(case)
  names = firsts.flat_map(first => seconds.map(second => Name { case, first, second }))
  if case != :three_part { return names }
  names.flat_map(name => seconds
    .filter(it => it != name.second)
    .map(it => Name { ..name, grandfather: it }))
}

test "whoever is invented is among everyone that the stock can make" (case: NameCase, seed: Int) {
  var rng = random.new(seed), crowd = Crowd()
  expect everyone(case).has(crowd.add(edit rng, case))
}
