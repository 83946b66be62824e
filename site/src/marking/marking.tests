import ../house/style { Kind, write }
import ../samples
import ../sources/invent { invent }
import ../sources/skills { Skill }
import ../verdicts { on_reference, on_sample, tally }
import ./corrections { corrections }
import ./highlights { highlight }
import ./pieces { pieces }
import ./words { find_run, keys_of }

test "each kind of mistake counts in its own strand alone" {
  expect on_sample(:book, "2015", "2018").tally == [1, 0, 0, 0]
  expect on_sample(:book, "Tigist Bekele", "Bekele, T.").tally == [0, 1, 0, 0]
  expect on_sample(:book, "Bekele", "Bekele Wolde").tally == [0, 1, 0, 0]
  expect on_sample(:book, "Nairobi: Wanza Books", "Wanza Books, Nairobi").tally == [0, 0, 1, 0]
  expect on_sample(:book, "Nairobi:", "Nairobi,").tally == [0, 0, 0, 1]
}

test "a wrong fact can still be well placed and well punctuated, or not" {
  expect on_sample(:thesis, "(2015)", "[2007]").tally == [1, 0, 0, 1]
  expect on_reference(:thesis, samples.thesis.replace(" (2015)", "") + " 2007.").tally
    == [1, 0, 1, 0]
}

test "the house reference is flawless, and passes in every strand" (kind: Kind, seed: u32) {
  source = invent(kind, [], seed)
  marking = mark(source, write(source.parts()))
  expect marking.is_flawless()
  for row in marking.rows {
    expect row.passes(:facts) and row.passes(:order) and row.passes(:punctuation)
    expect row.passes(:names) == (row.part.fact is :name(_))
  }
}

// This is where the proof that the house reference is flawless stops, since it starts from words.
test "the house reference splits into the words that the proof asks for" (
  kind: Kind,
  skills: List<Skill>,
  seed: Int,
) {
  parts = invent(kind, skills, seed).parts()
  for answer in [write(parts), write(parts).upper_ascii().replace("–", "-").replace(" ", "  ")] {
    typed = split(answer)
    spans = parts.filter_map(part => find_run(typed.keys(), keys_of(part.fact.in_reference())))
    claim is_house_copy(typed, parts, spans)
  }
}

type Slip = drop | insert | change

// A model of what isn't marked, which shares nothing with the marker.
fn as_marked(text: Str) -> Text {
  text.lower_ascii()
    .replace("“", "\"")
    .replace("”", "\"")
    .replace("–", "-")
    .split(' ')
    .filter(word => not word.is_empty())
    .join(" ")
}

test "one character dropped, added or changed is a mistake, unless the style lets it pass" (
  kind: Kind,
  seed: u32,
  at: u16,
  pick: u8,
  typo: Slip,
) {
  source = invent(kind, [], seed)
  house = write(source.parts())
  var chars = house.char_list()
  typos = ` .,:;()"-'&qP2`.char_list()
  (place, char) = (Int(at) % chars.size, typos[Int(pick) % typos.size])
  match typo {
    :drop => _ = chars.remove(place)
    :insert => chars.insert(place, char)
    :change => chars[place] = char
  }

  answer = chars.map(c => "{c}").join("")
  expect mark(source, answer).is_flawless() == (as_marked(answer) == as_marked(house))
}

test "any fact that's left out is missing, and nothing else is wrong" (
  kind: Kind,
  seed: u32,
  at: u8,
) {
  source = invent(kind, [], seed)
  var parts = source.parts()
  gone = Int(at) % parts.size
  _ = parts.remove(gone)
  expect tally(source, write(parts)) == [1, 0, 0, 0]
  expect mark(source, write(parts)).rows[gone].faults == [:missing]
}

test "any text at all can be marked" (kind: Kind, answer: Text) {
  source = samples.source(kind)
  expect mark(source, answer).rows.size == source.parts().size
}

test "any jumble of a source's words can be marked, and its marks can be shown" (
  kind: Kind,
  picks: List<(u8, u8)>,
) {
  source = samples.source(kind)
  printed = source.lines().map(line => "{line.before} {line.item?.fact.printed() else ""} T. W")
  words = split(printed.join(" ")).words
  gaps: List<Text> = [" ", ", ", ". ", " (", ""]
  answer = picks.map(((word, gap)) => words[Int(word) % words.size].text + gaps[gap % 5]).join("")
  marking = mark(source, answer)
  expect marking.rows.size == source.parts().size
  expect corrections(marking).size == Strand.all.sum(strand => marking.mistakes_in(strand))
  expect pieces(marking).map(it => it.before + it.words + it.after).join("")
    == marking.typed.between(0, marking.typed.words.size)

  found = source.items().count(item => highlight(marking, item) == :found)
  expect found == marking.rows.count(row => row.passes(:facts))
}
