import ../house/names { NameCase }
import ../house/style { Kind, write }
import ../marking/words { keys_of }
import ../samples
import ./invent { invent, invent_to_cite }
import ./skills { Skill }
import ./traps { traps_in }

fn words(source: Source) -> List<Text> {
  source.lines().map(it => "{it.before}{it.item?.fact.printed() else ""}{it.after}")
}

test "a citation has the author, any second author, the year and the page" {
  expect Kind.all.map(kind => write(samples.quoted(kind).parts())) == [
    "(Tigist Bekele and Kamau, 2015, p. 63)",
    "(Tigist Bekele, 2015, p. 63)",
    "(Tigist Bekele and Kamau, 2015, p. 63)",
    "(Tigist Bekele, 2015, p. 63)",
  ]
}

test "a source's pages read the same for a citation" (kind: Kind, seed: u32) {
  expect words(Source { ..invent_to_cite(kind, [], seed), inside: [] })
    == words(invent(kind, [], seed))
}

test "of a reference's distractions, only those from an author or the year are left" {
  expect samples.quoted(:book)
      .items()
      .filter(it => it.role is :decoy(_))
      .map(it => it.fact.printed())
    == ["Tanaka Hiroshi", "Dr", "Dawit Alemu", "2012", "2018", "71 of 240"]
}

// This reads the desk as a student does.
test "the page is inside its range, and no page is any other number on the desk" (
  kind: Kind,
  seed: Int,
) {
  skills = traps_in(kind).map(trap => Skill.avoid(trap))
  source = invent_to_cite(kind, skills, seed)
  numbers = keys_of(words(source).join(" ")).filter_map(key => key.to_int())
  [.., pdf_page, pdf_pages, page] = numbers else panic("the inside page has three numbers")
  expect write(source.parts()).ends_with(", p. {page})") and page < pdf_page < pdf_pages
  for number in [page, pdf_page, pdf_pages] { expect numbers.count(it => it == number) == 1 }

  range = invent(kind, skills, seed).parts().first_where(part => part.field == :pages)
  ends = keys_of(range?.cited() else "").filter_map(key => key.to_int())
  expect if kind is :chapter | :article { ends[0] < page < ends[1] } else { ends == [] }
}

test "a citation and its reference begin with the same word" (
  kind: Kind,
  case: NameCase,
  seed: Int,
) {
  (full, quoted) =
    (invent(kind, [Skill.name(case)], seed), invent_to_cite(kind, [Skill.name(case)], seed))
  expect keys_of(write(quoted.parts()))[0] == keys_of(write(full.parts()))[0]
}
