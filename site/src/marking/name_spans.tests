import ../house/names { NameCase }
import ../house/style { Kind, write }
import ../samples
import ../sources/invent { invent, invent_to_cite }
import ../sources/skills { Skill }
import ../sources/source { Item }
import ../verdicts { on_citation, on_sample, verdict, verdict_with }
import ./align { odd_ones }
import ./marking { mark }
import ./words { split }

test "an initial after an Ethiopian's name and a comma is one mistake under names" {
  (kind, name) = each(
    (Kind.thesis, "Tigist Bekele, W."),
    (Kind.thesis, "Wolde, T., B."),
    (Kind.book, "Tigist Bekele, W."),
  )

  found = on_sample(kind, "Tigist Bekele", name)
  expect found.tally == [0, 1, 0, 0] and found.quotes == [name]
  expect found.missed == [:name(:three_part)]
}

test "an initial after an Ethiopian's name and a comma is one mistake in a citation too" {
  found = on_citation(:thesis, "(Tigist Bekele, W., 2015, p. 63)")
  expect found.tally == [0, 1, 0, 0] and found.missed == [:name_in_text(:three_part)]
}

test "a letter that's nobody's initial is extra, and the second author's initial is theirs" {
  stray = on_sample(:thesis, "Bekele", "Bekele, Q.")
  expect stray.tally == [1, 0, 0, 0] and stray.quotes == ["Q."]

  theirs = on_sample(:book, " and Kamau, N.", ", N. Kamau")
  expect theirs.tally == [0, 1, 0, 1]
  expect theirs.missed == [:name(:family_last), :punctuate(:coauthor)]
}

fn invented(kind: Kind, case: NameCase, seed: Int, is_in_text: Bool) -> Source {
  if is_in_text {
    invent_to_cite(kind, [:name(case)], seed)
  } else {
    invent(kind, [:name(case)], seed)
  }
}

// These can befall the rest of an answer, and change what comes after the name.
type Sequel = nothing | no_year | bare_year | no_joiner | wrong_year | cut_short

test "the grandfather's name or initial, kept after the name, never counts as leaving him out" (
  kind: Kind,
  seed: u32,
  is_in_text: Bool,
  sequel: Sequel,
  pick: u8,
) {
  source = invented(kind, :three_part, seed, is_in_text)
  author = source.author() else panic("a source has an author")
  grandfather = author.grandfather else panic("the name has three parts")
  (house, year) = (write(source.parts()), source.fact_for(:year)?.in_reference() else "")
  rest = match sequel {
    :nothing => house
    :no_year => write(source.parts().filter(part => part.field != :year))
    :bare_year => house.replace("({year})", year)
    :no_joiner => house.replace(" and ", ", ")
    :wrong_year => house.replace(year, "1887")
    :cut_short => author.in_reference()
  }

  initial = grandfather.first_chars(1)
  ways: List<Text> = [" _", ", _", ",_", "-_", "; _", ". _", " (_)", " [_]"]
  for kept in [
    grandfather,
    "{initial}.",
    Text(initial),
    "{author.second.first_chars(1)}. {initial}.",
  ] {
    way = ways[Int(pick) % if kept.count(" ") == 0 { ways.size } else { 3 }]
    found = verdict(
      source,
      rest.replace(author.in_reference(), author.in_reference() + way.replace("_", kept)),
    )
    skill = if is_in_text { Skill.name_in_text(:three_part) } else { :name(:three_part) }

    // Two initials may be taken for the earlier degree, or for one that the answer lacks.
    holds_ba = source.shows(Item { role: :decoy(:earlier_degree), fact: :text("BA") })
    lacks_ma = sequel == :cut_short and source.fact_for(:degree) == :text("MA")
    expect match kept {
      "B. A." if holds_ba => found.missed.has(:avoid(:earlier_degree))
      "M. A." if lacks_ma => found.passed.has(:find(:degree))
      else => found.missed.has(skill) and not found.passed.has(skill)
    }
  }
}

test "the initial of any of an Ethiopian's names, after the name, is that one mistake" (
  kind: Kind,
  seed: u32,
  case: NameCase,
  is_in_text: Bool,
) {
  source = invented(kind, case, seed, is_in_text)
  for part in source.parts() {
    :name(name) = part.fact else continue
    if name.kind() != :ethiopian { continue }
    for (word, _) in name.explained() {
      for written in [
        "{name.in_reference()} {word.first_chars(1)}.",
        "{name.printed()}, {word.first_chars(1)}.",
      ] {
        found = verdict_with(source, name.in_reference(), written)
        expect found.tally == [0, 1, 0, 0] and found.quotes == [written]
      }
    }
  }
}

fn tigist(grandfather: Str) -> Name { Name { ..samples.tigist, grandfather: Text(grandfather) } }

test "an initial that could be the next person's is theirs, and any other is the author's" {
  (gap, (rest, quotes)) = (
    each(" ", ", "),
    each(
      ("N. Kamau", ["N. Kamau"].list()),
      ("N. Kamua", ["N. Kamua", "N. Kamua"].list()),
      ("N. Smith", ["N. Smith"].list()),
      ("N. and Kamau, N.", ["Tigist Bekele_N."].list()),
      ("N., Kamau, N.", ["Tigist Bekele_N."].list()),
      ("N. Smith, J.", ["Smith, J.", "Tigist Bekele_N."].list()),
      ("N. Kamau, N.", ["Tigist Bekele_N."].list()),
      ("N. Nora Kamau", ["Tigist Bekele_N.", "Nora Kamau"].list()),
      ("N. N. Kamau", ["Tigist Bekele_N.", "N. Kamau"].list()),
    ),
  )

  found =
    verdict_with(samples.source(:book, author: tigist("Negash")), " and Kamau, N.", gap + rest)
  expect found.quotes[..found.tally[0] + found.tally[1]] == quotes.map(it => it.replace("_", gap))
}

test "a bystander's initial is theirs too, whether they come next or stand in the author's place" {
  book = samples.source(
    :book,
    author: tigist("Desta"),
    overseer: Name { case: :family_last, first: "Daniel", second: "Okafor" },
    bystander: Name { case: :ethiopian, first: "Girma", second: "Haile" },
  )

  next = verdict_with(book, " and Kamau, N.", ", D. Okafor")
  expect next.quotes[0] == "D. Okafor" and next.passed.has(:name(:three_part))

  instead = verdict_with(book, "Tigist Bekele", "Girma Haile, G.")
  expect instead.tally == [1, 0, 0, 0] and instead.quotes == ["Girma Haile, G."]
}

test "a degree or a date that starts with one of the initials isn't part of the name" {
  degree = verdict_with(
    samples.source(:thesis, author: tigist("Alemu")),
    "Bekele",
    each("Bekele, B.A.", "Bekele, B. A.", "Bekele, BA"),
  )
  expect degree.tally == [1, 0, 0, 0] and degree.missed == [:avoid(:earlier_degree)]
  expect on_sample(:book, "Bekele", "Bekele, B.Sc.").quotes == ["B.Sc"]

  for (first, date) in [("Netsanet", "n.d."), ("Chaltu", "c. 1999"), ("Eyob", "E.C. 2007")] {
    thesis = samples.source(:thesis, author: Name { ..samples.tigist, first })
    for written in [", {date}", " ({date})"] {
      found = verdict_with(thesis, " (2015)", written)
      expect found.tally[..2] == [1, 0] and found.quotes[0] == date
    }
  }
}

test "two spaced initials aren't taken for the n.d. of a citation that has no year" {
  name = Name { case: :three_part, first: "Tigist", second: "Negash", grandfather: "Desta" }
  cited = samples.quoted(:thesis, author: name)
  expect verdict(cited, "(Tigist Negash, N. D., p. 63)").tally == [1, 1, 0, 0]
  expect verdict(cited, "(Tigist Negash, n.d., p. 63)").tally == [1, 0, 0, 0]
}

test "a wrong initial after an ampersand isn't the first author's" {
  expect on_sample(:book, " and Kamau, N.", " & W. Kamau").passed.has(:name(:three_part))
}

test "a name has room for its own initials, and not for the next author's" {
  (text, at, name) = each(
    ("Wolde, T.B. and Kamau", 0, "Wolde, T.B."),
    ("by T. Bekele (2019)", 2, "T. Bekele"),
    ("Tigist Bekele, W. Okafor", 0, "Tigist Bekele"),
  )

  typed = split(text)
  expect typed.text(fitting_words(samples.tigist, typed.words, at)) == name
}

test "a name in another form isn't swallowed by a miscopied fact beside it" {
  article = samples.source(:article)
  answer = "Tigist Bekele (2015). “Silver Thalers”. Red Sea Historical Quarterly, 12(3), pp. 41–59."
  rows = mark(article, answer.replace("Sea", "Sea N. Kamau")).rows
  expect rows[1].faults == [:name(:family_not_first), :misplaced]
}

test "a right name doesn't take the next author's initial for its grandfather's" {
  book = samples.source(:book, author: tigist("Negash"))
  rows = mark(book, write(book.parts()).replace("and Kamau, N.", "& N. Kamau")).rows
  expect rows[0].faults == [] and rows[1].faults.has(:name(:family_not_first))
}

// The ways that other styles cite someone with three names.
fn three_part_forms(name: Name) -> List<Text> {
  (own, father, last) = (name.first, name.second, name.grandfather else panic("it has three parts"))
  (o, f, l) = (own.first_chars(1), father.first_chars(1), last.first_chars(1))
  [
    "{last}, {o}. {f}.", "{last}, {o}.{f}.", "{last} {o} {f}", "{last} {o}{f}", "{last}, {o}{f}",
    "{last}, {own} {f}.", "{last}, {own} {father}", "{father} {last}, {o}.", "{father} {last} {o}",
    "{father} {last}, {own}", "{father}, {o}. {l}.", "{o}. {f}. {last}", "{o}{f} {last}",
    "{own} {f}. {last}", "{own} {father} {l}.", "{own} {last}",
  ]
}

test "each of two authors gets their own words, in any form and however they're joined" (
  seed: u32,
  which: u8,
) {
  source = invent(:book, [Skill.name(:three_part), Skill.find(:coauthor)], seed)
  parts = source.parts()
  (:name(first), :name(second)) = (parts[0].fact, parts[1].fact) else panic("authors have names")
  others = samples.forms_of(second)
  other = others[Int(which) % others.size]
  for one in three_part_forms(first) + [first.in_reference()] {
    for joiner in [" and ", " & ", "; ", " / "] {
      marking = mark(source, "{one}{joiner}{other}{write(parts[2..])}")
      expect marking.rows[..2].map(row => row.span.map(span => marking.typed.text(span)))
        == [one, other]
      expect marking.mistakes_in(:facts) == 0
    }
  }
}

test "half a name doesn't take its initial from a wrong year" {
  expect on_sample(:thesis, "Tigist Bekele (2015)", "Bekele (n.d.)").notes == [
    "The source doesn’t give that for the year|n.d.|2015",
    "The author’s name breaks its rule|Bekele|Tigist Bekele",
  ]
}

test "a name with a wrong word is quoted whole, and takes no number" {
  expect on_sample(:thesis, "Tigist Bekele (2015)", "Tigist Kebede 1999").notes == [
    "You miscopied the author|Tigist Kebede|Tigist Bekele",
    "The source doesn’t give that for the year|1999|2015",
  ]
  expect on_sample(:thesis, "Tigist Bekele (2015)", "Tigist 1999").notes == [
    "The source doesn’t give that for the year|1999|2015",
    "The author’s name breaks its rule|Tigist|Tigist Bekele",
  ]
}

test "a wrong year that's like the grandfather's name isn't taken for it" {
  expect odd_ones(:thesis, samples.thesis.replace("2015", "Wilde 1999"))
    == ["year: unknown: Wilde 1999"]
}
