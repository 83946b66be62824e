import codec
import sha256
import ../house/names { NameCase }
import ../house/style { write }
import ../marking/words { keys_of }
import ../samples
import ../sources/invent { invent }
import ../sources/people { everyone }
import ../sources/skills { Skill }
import ../sources/traps { traps_in }

test "whoever wrote the source, the stock can part them from each other word of their name" {
  set_time_limit(120s)
  keys = listed.map(author => author.key)
  expect Set.of(keys).size == keys.size
  for own in NameCase.all.flat_map(everyone).map(name => Author(name)) {
    expect not keys.has(own.key)
    for stray in own.strays { expect listed.any(other => is_between(other, own, stray)) }
  }
}

// This model reads a reference as it's printed, up to the year, and shares nothing with the order.
fn as_read(reference: Str) -> (List<Text>, Int) {
  words = keys_of(reference)
  (words[..2].list(), words.filter_map(word => word.to_int())[0])
}

fn gap_by_reading(list: [(List<Text>, Int)], entry: (List<Text>, Int)) -> Int {
  list.find_where(other => entry < other) else list.size
}

test "any list is in order as it reads, and each gap is marked as the rules say" (
  kind: Kind,
  case: NameCase,
  needs_other_work: Bool,
  seed: Int,
) {
  source = invent(kind, [Skill.name(case)], seed)
  filing = invent_list(source, needs_other_work, seed)
  list = filing.others.map(work => as_read(write(work.parts)))
  own = as_read(write(source.parts()))
  expect list.size == 5 and list.is_sorted() and Set.of(list + [own]).size == 6

  right = gap_by_reading(list, own)
  strays = keys_of(source.parts()[0].fact.printed()).filter(word => word != own.0[0])
  stray_gaps = strays.map(word => gap_by_reading(list, ([word], 0)))
  expect filing.right_gap() == right and not stray_gaps.has(right)

  other_work = list.find_where(entry => entry.0 == own.0)
  for gap in 0..=5 {
    expect match filing.mistake_at(gap) {
      none => gap == right
      some(:under(_)) => stray_gaps.has(gap)
      some(mistake) => gap != right
        and not stray_gaps.has(gap)
        and (mistake == :by_year) == (other_work is some(at) and (gap == at or gap == at + 1))
    }
  }

  if needs_other_work {
    expect List.filled_by(6, gap => filing.mistake_at(gap)).has(:by_year)
  }
}

test "every year that's anywhere on the source gives the same gap" (kind: Kind, seed: Int) {
  source = invent(kind, traps_in(kind).map(trap => Skill.avoid(trap)), seed)
  filing = invent_list(source, true, seed)
  list = filing.others.map(work => as_read(write(work.parts)))
  printed = source.lines().map(it => "{it.before}{it.item?.fact.printed() else ""}{it.after}")
  for year in keys_of(printed.join(" ")).filter_map(word => word.to_int()).filter(it => it > 999) {
    entry = (as_read(write(source.parts())).0, year)
    expect gap_by_reading(list, entry) == filing.right_gap() and not list.has(entry)
  }
}

test "the others are whole references, and no title is there twice" (kind: Kind, seed: Int) {
  source = invent(kind, [], seed)
  var titles = source.items().map(item => item.fact.printed())
  for work in invent_list(source, false, seed).others {
    fields = work.parts.map(part => part.field)
    expect Kind.all.any(it => it.fields().filter(field => not field.is_optional()) == fields)
    expect not titles.has(work.parts[2].cited())
    titles.push(work.parts[2].cited())
  }
}

test "lists vary, and only some have another work by the author, on either side" {
  lists = List.filled_by(200, seed => invent_list(invent(:book, [], seed), false, seed))
  for gap in 0..=5 { expect 10 < lists.count(it => it.right_gap() == gap) < 70 }

  years = lists.filter_map(it => {
    (try it.others.first_where(work => it.is_other_work(work))).year - it.own.year
  })

  expect 15 < years.count(it => it < 0) < 50 and 15 < years.count(it => it > 0) < 50
}

// A filing is saved as its seed and the gap that's picked, so change this only on purpose.
test "a seed gives the list that it always has" {
  lists = List.filled_by(100, seed => invent_list(samples.source(:thesis), false, seed))
  printed = lists.flat_map(it => it.others.map(work => write(work.parts))).join("|")
  expect codec.hex(sha256.sha256(printed))[..12] == "55fbb62664b0"
}
