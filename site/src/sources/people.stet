// Invents the people who are named on one source.
import random { Rng }
import ../house/names { Name, NameCase }
import ./stock

pub fn pick<T: Copy>(edit rng: Rng, choices: [T]) -> T {
  rng.choice(choices) else panic("the stock has run out")
}

// Nobody shares a word or the initial of a given name with anyone who came before, so that even
// half a name in an answer can only mean one person.
pub type Crowd { taken: List<Text> = [] }

pub fn Crowd.new() -> Crowd { Crowd {} }

pub fn Crowd.add(edit self, edit rng: Rng, case: NameCase) -> Name {
  claim result.case == case

  if case == :family_first {
    (family, given) = pick(edit rng, stock.family_first_names.filter(name => @is_free(name.1)))
    @taken.push(given.first_chars(1))
    return Name { case, first: family, second: given }
  }

  (firsts, seconds) = names_for(case)
  first = pick(edit rng, firsts.filter(name => @is_free(name)))
  @taken.push(first.first_chars(1))
  second = @draw(edit rng, seconds)
  grandfather = if case == :three_part { some(@draw(edit rng, seconds)) } else { none }
  Name { case, first, second, grandfather }
}

fn Crowd.is_free(self, given_name: Str) -> Bool { not @taken.has(given_name.first_chars(1)) }

fn Crowd.draw(edit self, edit rng: Rng, names: [Text]) -> Text {
  name = pick(edit rng, names.filter(name => not @taken.has(name)))
  @taken.push(name)
  name
}

// The same spellings turn up under different kinds, so that guessing by spelling doesn't work.
fn names_for(case: NameCase) -> (List<Text>, List<Text>) {
  match case {
    :ethiopian_lookalike => (stock.shared_given_names, stock.shared_second_names)
    :family_last =>
      (stock.given_names + stock.shared_given_names, stock.family_names + stock.shared_second_names)
    else => (stock.ethiopian_own_names, stock.ethiopian_fathers)
  }
}

// Most of the repository's authors are Ethiopian.
pub fn usual_case(edit rng: Rng) -> NameCase {
  if rng.chance(0.3) { :ethiopian } else { pick(edit rng, NameCase.all) }
}
