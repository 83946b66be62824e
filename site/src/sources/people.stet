// Invents the people who are named on one source.
import random { Rng }
import ../house/names { Name, NameCase }
import ./stock

// A chapter names this many people, and the stock has to have enough for them all.
pub const most_people = 5

pub fn pick<T: Copy>(edit rng: Rng, choices: [T]) -> T {
  proved require not choices.is_empty()
  claim any choice in choices { identical(choice, result) }

  rng.choice(choices) else panic("the stock has run out")
}

// Nobody shares a word or the initial of a given name with anyone who came before, so that even
// half a name in an answer can only mean one person.
pub type Crowd { initials: List<Text> = [], second_names: List<Text> = [] }
  claim @second_names.size <= 2 * @initials.size

  // The shared names are the scarcest, and nobody takes two of those.
  claim @second_names.count(name => stock.shared_second_names.has(name)) <= @initials.size

pub spec fn Crowd.size(self) -> Int { @initials.size }

pub fn Crowd.new() -> Crowd {
  claim result.size() == 0

  Crowd {}
}

pub fn Crowd.add(edit self, edit rng: Rng, case: NameCase) -> Name {
  proved require @size() < most_people
  claim never panics
  claim result.case == case and @size() == old @size() + 1

  if case == :family_first {
    proof one_is_left(stock.family_first_names, name => initial(name.1), @initials)
    (family, given) = pick(edit rng, stock.family_first_names.filter(name => @is_free(name.1)))
    @initials.push(initial(given))
    return Name { case, first: family, second: given }
  }

  (firsts, seconds) = names_for(case)
  proof one_is_left(firsts, name => initial(name), @initials)
  first = pick(edit rng, firsts.filter(name => @is_free(name)))
  @initials.push(initial(first))
  second = draw(edit rng, seconds, edit @second_names)
  grandfather = if case == :three_part {
    some(draw(edit rng, seconds, edit @second_names))
  } else {
    none
  }

  Name { case, first, second, grandfather }
}

fn initial(given_name: Str) -> Text { given_name.first_chars(1) }

fn Crowd.is_free(self, given_name: Str) -> Bool { not @initials.has(initial(given_name)) }

fn draw(edit rng: Rng, names: [Text], edit taken: List<Text>) -> Text {
  proved require names.all_distinct(name => name)
  proved require taken.count(name => names.has(name)) < names.size
  claim never panics
  claim names.has(result) and not (old taken).has(result) and taken == old taken + [result]

  proof one_is_left(names, name => name, taken.filter(name => names.has(name)))
  name = pick(edit rng, names.filter(name => not taken.has(name)))
  taken.push(name)
  name
}

proof fn one_is_left<T: Exact>(choices: [T], key: fn(T) -> Text, taken: [Text]) {
  require choices.all_distinct(key) and taken.size < choices.size
  claim any choice in choices { not taken.has(key(choice)) }

  if every choice in choices { taken.has(key(choice)) } { pigeonhole(choices, key, taken) }
}

// The same spellings turn up under different kinds, so that guessing by spelling doesn't work.
fn names_for(case: NameCase) -> (List<Text>, List<Text>) {
  claim result.0.size >= most_people and result.0.all_distinct(name => initial(name))
  claim result.1.all_distinct(name => name)

  match case {
    :ethiopian_lookalike => (stock.shared_given_names, stock.shared_second_names)
    :family_last =>
      (stock.given_names + stock.shared_given_names, stock.family_names + stock.shared_second_names)
    else => (stock.ethiopian_own_names, stock.ethiopian_fathers)
  }
}

// Most of the repository's authors are Ethiopian.
pub fn usual_case(edit rng: Rng) -> NameCase {
  if rng.chance(0.3) { :ethiopian } else { pick(edit rng, NameCase.all) }
}
