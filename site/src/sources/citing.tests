import ../house/style { Kind, write }
import ../samples
import ./invent { invent }
import ./skills { Skill }

fn words(source: Source) -> List<Text> {
  source.lines().map(it => "{it.before}{it.item?.fact.printed() else ""}{it.after}")
}

test "a citation has the author, any second author and the year" {
  expect Kind.all.map(kind => write(samples.quoted(kind).reference())) == [
    "(Tigist Bekele and Kamau, 2015)",
    "(Tigist Bekele, 2015)",
    "(Tigist Bekele and Kamau, 2015)",
    "(Tigist Bekele, 2015)",
  ]
}

test "a source's pages read the same for a citation" (kind: Kind, seed: u32) {
  source = invent(kind, [], seed)
  expect words(to_cite(source)) == words(source)
}

test "only what distracts from an author or the year is still a distraction" {
  expect samples.quoted(:book)
      .items()
      .filter(it => it.role is :decoy(_))
      .map(it => it.fact.printed())
    == ["Tanaka Hiroshi", "Dr", "Dawit Alemu", "2012", "2018"]
}
