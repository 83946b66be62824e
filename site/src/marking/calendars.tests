import ../drill/outcome { outcome_of }
import ../house/style { Kind, write }
import ../samples
import ../sources/invent { invent, invent_to_cite }
import ../sources/skills { Skill }
import ../sources/traps { Trap }
import ../verdicts { on_citation, on_sample, tally_of, verdict_with }
import ./align { align, odd_ones }
import ./corrections { corrections }
import ./highlights { highlight }
import ./marking { mark }
import ./words { split }

test "the Ethiopian year is one mistake, however its era is written" {
  date = each("2007 EC", "2007 E.C.", "Sene 2007 EC", "EC 2007", "2007 ec")
  found = on_sample(:thesis, "2015", date)
  expect found.tally == [1, 0, 0, 0]
  expect found.comes_back() == ["Passing over the Ethiopian calendar year"]
}

test "the right year in the wrong calendar brings back the calendar, or else the month" {
  (date, skill) = each(
    ("2015 E.C.", "Passing over the Ethiopian calendar year"),
    ("Sene 2015 E.C.", "Passing over the Ethiopian calendar year"),
    ("Sene 2015", "Passing over the month"),
  )

  found = on_sample(:thesis, "2015", date)
  expect found.comes_back() == [skill] and found.tally[0] == 1
}

test "any Ethiopian dating round the right year is one mistake, and isn't counted as passed over" (
  seed: u32,
) {
  source = invent(:thesis, [Skill.avoid(:ethiopian_year)], seed)
  year = source.parts()[1].fact.in_reference()
  for with_month in ["_", "Sene _", "sene, _", "_ Sene", "_, Sene"] {
    for era in ["", " E.C.", " EC", " E.C", " e. c.", ", E.C.", " (EC)"] {
      date = with_month.replace("_", year) + era
      if date == year { continue }
      marking = mark(source, write(source.parts()).replace(year, date))
      expect tally_of(marking) == [1, 0, 0, 0]

      (found, trap) =
        (outcome_of(source, marking), if era == "" { Trap.month } else { :ethiopian_year })
      expect found.missed == [:avoid(trap)] and found.passed.has(:find(:year))
      expect found.passed.has(:avoid(:month)) == (with_month == "_")
      expect source.items().filter(it => highlight(marking, it) == :taken).map(it => it.role)
        == [:decoy(trap)]
    }
  }
}

test "the calendar's words are only a distraction round the right year, where both are printed" {
  expect odd_ones(:book, samples.book.replace("2015", "2015 E.C.")) == ["extra: stray: E.C."]
  expect odd_ones(:thesis, samples.thesis.replace("2015", "Sene 1999 E.C."))
    == ["year: unknown: Sene 1999 E.C."]
  expect odd_ones(:thesis, samples.thesis.replace("2015", "2015, Sene 2007 E.C."))
    == ["extra: ethiopian_year: Sene 2007 E.C."]
  expect odd_ones(:thesis, samples.thesis.replace("2015", "June 2015 E.C."))
    == ["extra: month: June", "extra: ethiopian_year: E.C."]
  expect odd_ones(:thesis, samples.thesis.replace("Weavers in Chencha", "EC Law"))
    == ["title: unknown: EC Law"]

  var gregorian = samples.source(:thesis)
  gregorian.front.retain(line => not line.has(:decoy(:ethiopian_year)))
  answer = samples.thesis.replace("2015", each("2015 E.C.", "Sene 2015"))
  expect align(gregorian, split(answer)).extras.map(extra => extra.trap) == [none]
}

test "the era without a space, or in Amharic, brings back only the calendar" {
  date = each("2007EC", "2007E.C.", "Sene 2007EC", "2007 ዓ.ም.", "2015EC", "2015 ዓ.ም.")
  found = on_sample(:thesis, "2015", date)
  expect found.tally == [1, 0, 0, 0] and found.missed == [:avoid(:ethiopian_year)]
  expect found.passed.has(:find(:year)) == date.contains("2015")
}

test "the era without a space brings back only the calendar in a citation too" {
  found = on_citation(:thesis, "(Tigist Bekele, 2007EC, p. 63)")
  expect found.tally == [1, 0, 0, 0] and found.missed == [:avoid(:ethiopian_year)]
}

test "any other letters that touch a year make it another year" {
  found = on_sample(:thesis, "2015", each("2015b", "2015e", "2015ecb", "2015e.g."))
  expect found.tally == [1, 0, 0, 0] and found.missed == [:find(:year)]
}

const written_eras: List<Text> = [
  "EC", "ec", "E.C.", "E.C", "E. C.", "ዓ.ም.", "ዓ.ም", "ዓ. ም.", "ዓም", "ዓ/ም",
]

test "the era is marked alike after any year, in either script, with or without a space or stops" (
  kind: Kind,
  seed: u32,
  is_in_text: Bool,
  picks: (u8, u8),
  has_month: Bool,
) {
  for (drawn, skills) in [
    (kind, List<Skill>()),
    (Kind.thesis, [Skill.avoid(:ethiopian_year)].list()),
  ] {
    source = if is_in_text {
      invent_to_cite(drawn, skills, seed)
    } else {
      invent(drawn, skills, seed)
    }

    right = source.fact_for(:year)?.in_reference() else panic("a source has a year")
    years = source.items()
        .map(item => item.fact.in_reference())
        .filter(it => it.to_int() is some(1900..=2100))
      + ["1887"]
    date = (if has_month { "Sene " } else { "" }) + years[Int(picks.0) % years.size]
    usual = verdict_with(source, right, "{date} E.C.").unquoted()
    era = written_eras[Int(picks.1) % written_eras.size]
    for space in ["", " "] {
      expect verdict_with(source, right, date + space + era).unquoted() == usual
    }
  }
}

test "the month beside a thesis's year is one mistake, and is named" {
  answer = samples.thesis.replace("2015", "June 2015")
  found = corrections(mark(samples.source(:thesis), answer))
  expect found.map(it => (it.strand, it.heading, it.wrote))
    == [(:facts, "Leave out the month", "June")]
}

test "a wrong date's own month is part of that one mistake" {
  answer = samples.thesis.replace("2015", "Sene 2007 E.C.")
  found = corrections(mark(samples.source(:thesis), answer))
  expect found.map(it => (it.strand, it.heading, it.wrote))
    == [(:facts, "You took the Ethiopian calendar year for the year", "Sene 2007 E.C.")]
}

test "the month comes back, but not the year beside it, and not with a wrong date" {
  with_month = on_sample(:thesis, "2015", "June 2015")
  expect with_month.comes_back() == ["Passing over the month"]
  expect with_month.passed.has(:find(:year))
  expect on_sample(:thesis, "2015", "Sene 2007 E.C.").missed == [:avoid(:ethiopian_year)]
}
