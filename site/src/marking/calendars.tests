import ../house/style { Kind }
import ../sources/invent { invent, invent_to_cite }
import ../sources/skills { Skill }
import ../verdicts { on_citation, on_sample, verdict_with }

test "the era without a space, or in Amharic, brings back only the calendar" {
  date = each("2007EC", "2007E.C.", "Sene 2007EC", "2007 ዓ.ም.", "2015EC", "2015 ዓ.ም.")
  found = on_sample(:thesis, "2015", date)
  expect found.tally == [1, 0, 0, 0] and found.missed == [:avoid(:ethiopian_year)]
  expect found.passed.has(:find(:year)) == date.contains("2015")
}

test "so it does in a citation" {
  found = on_citation(:thesis, "(Tigist Bekele, 2007EC, p. 63)")
  expect found.tally == [1, 0, 0, 0] and found.missed == [:avoid(:ethiopian_year)]
}

test "any other letters that touch a year make it another year" {
  found = on_sample(:thesis, "2015", each("2015b", "2015e", "2015ecb", "2015e.g."))
  expect found.tally == [1, 0, 0, 0] and found.missed == [:find(:year)]
}

const written_eras: List<Text> = [
  "EC", "ec", "E.C.", "E.C", "E. C.", "ዓ.ም.", "ዓ.ም", "ዓ. ም.", "ዓም", "ዓ/ም",
]

test "the era is marked alike after any year, in either script, with or without a space or stops" (
  kind: Kind,
  seed: u32,
  is_in_text: Bool,
  picks: (u8, u8),
  has_month: Bool,
) {
  for (drawn, skills) in [
    (kind, List<Skill>()),
    (Kind.thesis, [Skill.avoid(:ethiopian_year)].list()),
  ] {
    source = if is_in_text {
      invent_to_cite(drawn, skills, seed)
    } else {
      invent(drawn, skills, seed)
    }

    right = source.fact_for(:year)?.in_reference() else panic("a source has a year")
    years = source.items()
        .map(item => item.fact.in_reference())
        .filter(it => it.to_int() is some(1900..=2100))
      + ["1887"]
    date = (if has_month { "Sene " } else { "" }) + years[Int(picks.0) % years.size]
    usual = verdict_with(source, right, "{date} E.C.").unquoted()
    era = written_eras[Int(picks.1) % written_eras.size]
    for space in ["", " "] {
      expect verdict_with(source, right, date + space + era).unquoted() == usual
    }
  }
}
