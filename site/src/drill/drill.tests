import ../filing/lists
import ../house/names { Name }
import ../house/style { Part, write }
import ../marking/words { split }
import ../samples
import ../verdicts { tally_of }

fn Drill.answer(edit self, answer: Str) {
  @write(answer)
  @hand_in()
}

fn Drill.right_answer(self) -> Text { write(@round.source().parts()) }

fn Drill.answer_rightly(edit self) {
  if @round.task == :filing { @pick(@round.filing().right_gap()) } else { @write(@right_answer()) }
  @hand_in()
}

test "with nothing to retest, the four kinds take turns" {
  var drill = Drill {}
  for seed, kind in [Kind.chapter, Kind.article, Kind.thesis, Kind.book] {
    drill.answer_rightly()
    drill.move_on(seed)
    expect drill.round.kind == kind and drill.round.aims() == []
  }
}

test "a blank answer isn't marked, and a correction isn't counted" {
  var drill = Drill {}
  drill.answer("  ")
  expect drill.round.stage == :writing
  drill.answer("Nobody")
  drill.answer("Too late")
  expect drill.round.answer == "Nobody"

  record = copy drill.record
  drill.reopen()
  drill.answer(drill.right_answer())
  expect drill.round.marking().is_flawless() and drill.record == record
}

test "a skill is practised on a source that tests it" (skill: Skill, seed: Int) {
  var drill = Drill {}
  drill.practise(skill, seed)
  expect drill.round.aims() == [skill]
}

test "the kind that fits the most waiting skills is chosen" {
  expect best_kind([:find(:pages), :avoid(:download_year)], :book) == :article
  expect best_kind([:find(:degree), :find(:pages), :find(:issue)], :thesis) == :thesis
}

test "right answers empty any queue, with each source testing its head" (owed: List<Skill>) {
  var drill = Drill {}
  drill.record.add(Outcome { missed: Set.of(owed).keys(), passed: [], is_flawless: false })
  for seed in 0..2 * owed.size {
    head = drill.record.queue.first()?.skill else break
    drill.move_on(seed)
    expect drill.round.aims()[0] == head
    drill.answer_rightly()
  }

  expect drill.record.queue == []
}

const months: List<Text> = [
  "January", "February", "March", "April", "May", "June", "July", "August", "September", "October",
  "November", "December", "Meskerem", "Tikimt", "Hidar", "Tahsas", "Tir", "Yekatit", "Megabit",
  "Miyazya", "Ginbot", "Sene", "Hamle", "Nehase", "Pagume",
]

// This reads the pages as a student does, and doesn't ask them what is a distraction.
fn dates_with_months(source: Source) -> List<Text> {
  printed = source.lines().map(it => "{it.before}{it.item?.fact.printed() else ""}{it.after}")
  words = split(printed.join(" ")).words.map(word => word.text)
  var dates = List<Text>()
  for at in 1..words.size {
    if months.has(words[at - 1]) { dates.push("{words[at - 1]} {words[at]}") }
  }

  dates
}

test "any date that's copied with its month is one mistake, and is retested until it's cleared" (
  kind: Kind,
  seed: u32,
) {
  round = Round { kind, skills: [], seed, purpose: :fresh }
  year = round.source().parts().first_where(part => part.field == :year)?.fact.in_reference()
    else panic("every reference has a year")

  for date in dates_with_months(round.source()) {
    var drill = Drill { round }
    drill.answer(drill.right_answer().replace(year, date))
    expect tally_of(drill.round.marking()) == [1, 0, 0, 0]

    owed = drill.record.queue.map(retest => retest.skill)
    expect owed is [:avoid(_)]
    for retest in 1..=2 {
      drill.move_on(Int(seed) + retest)
      expect drill.round.aims() == owed
      drill.answer(drill.right_answer())
    }

    expect drill.record.queue == []
  }
}

// Counts an answer to one of the samples, as if that had been on the desk.
fn Drill.answer_sample(edit self, kind: Kind, answer: Str) {
  @record.add(outcome_of(samples.source(kind), mark(samples.source(kind), answer)))
}

test "a right answer with no family name leaves a slip in one waiting" {
  var drill = Drill {}
  drill.answer_sample(:book, samples.book.replace("Kamau, N.", "Kamau N"))
  drill.answer_sample(:thesis, samples.thesis)
  expect drill.record.queue.map(it => (it.skill.label(), it.passes))
    == [("Punctuating a family name", 0)]
}

fn family_names(source: Source) -> List<Name> {
  source.parts().filter_map(part => match part.fact {
    :name(name) if name.kind() != :ethiopian => some(name)
    else => none
  })
}

test "any slip in a family name is retested on family names, until two are right" (
  kind: Kind,
  seeds: [u32; 3],
) {
  round = Round { kind, skills: [:name(:family_first)], seed: seeds[0], purpose: :fresh }
  for name in family_names(round.source()) {
    for (house, slip) in [(",", ""), (".", ""), (", ", ","), (",", ".")] {
      var drill = Drill { round }
      drill.answer(
        drill.right_answer().replace(name.in_reference(), name.in_reference().replace(house, slip))
      )
      expect tally_of(drill.round.marking()) == [0, 0, 0, 1]
      for seed in seeds[1..] {
        expect drill.record.queue.size == 1
        drill.move_on(seed)
        expect not family_names(drill.round.source()).is_empty()
        drill.answer(drill.right_answer())
      }

      expect drill.record.queue == []
    }
  }
}

test "whatever else is waiting, a slip in a family name outlasts any answer that has none" (
  others: List<Skill>,
  seeds: [u32; 6],
) {
  var drill = Drill {}
  drill.answer_sample(:book, samples.book.replace("Kamau, N.", "Kamau N"))
  slip = drill.record.queue[0].skill
  missed = Set.of(others).keys().filter(skill => skill != slip)
  drill.record.add(Outcome { missed, passed: [], is_flawless: false })

  var tries = 0
  for seed in seeds {
    drill.move_on(seed)
    is_reference = drill.round.task == :reference
    if is_reference and not family_names(drill.round.source()).is_empty() { tries += 1 }
    drill.answer_rightly()
    expect drill.record.retest_of(slip)?.passes == if tries < 2 { some(tries) } else { none }
  }
}

test "a publisher that changed places with the place is neither right nor missed for order" {
  (year, publisher) = (Skill.order(:year), Skill.order(:publisher))
  var drill = Drill {}
  drill.record.add(Outcome { missed: [publisher, year], passed: [], is_flawless: false })
  drill.record.add(Outcome { missed: [], passed: [publisher, year], is_flawless: true })
  drill.answer_sample(:book, samples.book.replace("Nairobi: Wanza Books", "Wanza Books: Nairobi"))
  expect drill.record.queue
    == [Retest { skill: :order(:place), passes: 0 }, Retest { skill: publisher, passes: 1 }]
  expect drill.record.tallies
      .filter(it => it.skill == publisher or it.skill == year)
      .map(it => (it.right, it.missed))
    == [(1, 1), (2, 1)]
}

fn Drill.cite_sample(edit self, kind: Kind, answer: Str) {
  @record.add(outcome_of(samples.quoted(kind), mark(samples.quoted(kind), answer)))
}

fn Drill.waiting(self) -> List<(Text, Int)> {
  @record.queue.map(it => (it.skill.label(), it.passes))
}

test "a name that's miswritten in the text brings two citations, and no reference clears it" (
  seeds: [Int; 2],
) {
  var drill = Drill {}
  drill.cite_sample(:thesis, "(Bekele, 2015, p. 63)")
  for passes, seed in seeds {
    drill.answer_sample(:thesis, samples.thesis)
    expect drill.waiting() == [("Ethiopian names with a grandfather’s name, in the text", passes)]
    drill.move_on(seed)
    expect drill.round.task == :citation
    expect drill.round.source().parts()[0].fact is :name(name) and name.grandfather is not none
    drill.answer(drill.right_answer())
  }

  expect drill.waiting() == []
}

fn four_waiting() -> Drill {
  var drill = Drill {}
  missed: List<Skill> = [
    :avoid(:reprint_year), :avoid(:printer), :order(:year), :punctuate_family_name,
  ]
  drill.record.add(Outcome { missed, passed: [], is_flawless: false })
  drill
}

test "a citation counts for the year's distractions, and for no other skill of a reference" {
  var drill = four_waiting()
  drill.cite_sample(:book, "(Tigist Bekele and Kamau, 2015, p. 63)")
  expect drill.waiting() == [
    ("Passing over the printer", 0),
    ("Where the year goes", 0),
    ("Punctuating a family name", 0),
    ("Passing over the reprint date", 1),
  ]
}

test "a reprint date that's taken in a citation brings a reference that has one" (seed: Int) {
  var drill = four_waiting()
  drill.cite_sample(:book, "(Tigist Bekele and Kamau, 2018, p. 63)")
  drill.move_on(seed)
  expect drill.round.task == :reference and drill.round.source().prints(:decoy(:reprint_year))
}

test "a citation also retests the waiting skills that it shares with a reference" (seed: Int) {
  var drill = four_waiting()
  drill.cite_sample(:book, "(Tigist Bekele & Kamau, 2015, p. 63)")
  drill.move_on(seed)
  expect drill.round.aims() == [:punctuate_in_text(:coauthor), :avoid(:reprint_year)]
}

test "a slip in filing by year brings a list with another work by its author" (seed: Int) {
  var drill = Drill {}
  drill.record.add(filing_outcome(lists.thesis(), 3))
  drill.move_on(seed)
  filing = drill.round.filing()
  expect drill.round.task == :filing and drill.round.aims() == [:file_by_year]
  expect filing.others.any(work => work.author == filing.own.author)

  drill.record.add(filing_outcome(lists.ruths_book(:ethiopian_lookalike), 3))
  expect drill.waiting() == [("Filing by year", 0)]
}

test "a filing needs a gap, is counted once, and can't be changed after that" {
  var drill = Drill {}
  drill.try_task(:filing, 1)
  drill.answer("Words are no answer")
  expect drill.round.stage == :writing
  drill.pick(1)
  drill.pick(2)
  drill.hand_in()
  drill.reopen()
  drill.pick(3)
  drill.hand_in()
  expect drill.round.gap == 2 and drill.round.stage == :marked and drill.record.answered == 1
}

test "with nothing to retest, each task comes with each kind of source" {
  var drill = Drill {}, seen = Set<(Task, Kind)>()
  for seed in 0..12 {
    expect drill.round.task == [Task.reference, Task.citation, Task.filing][seed % 3]
    seen.add((drill.round.task, drill.round.kind))
    drill.answer_rightly()
    drill.move_on(seed)
  }

  expect seen.size == 12 and drill.record.flawless == 12
}

// For each part and each distraction, some answers that get just that wrong.
fn slips(source: Source) -> List<Text> {
  (parts, house) = (source.parts(), write(source.parts()))
  var answers = source.items().map(item => "{house} {item.fact.printed()}")
  for at, part in parts {
    rest = parts.filter(other => other != part)
    answers.push(write(rest))
    answers.push(house.replace_first(part.cited(), "*{part.cited()}*"))
    for to in 0..=rest.size { answers.push(spaced(rest[..to] + [part] + rest[to..])) }

    answers.push(write(parts[..at]).trim_suffix(source.form.ending) + "*" + write(parts[at..]))
    :name(name) = part.fact else continue
    answers.push(house.replace(part.cited(), "{name.second}, {name.first}"))
    answers.push(house.replace(part.cited(), part.cited().replace(",", "")))
  }

  answers
}

fn spaced(parts: [Part]) -> Text { parts.map(part => part.cited()).join("; ") }

test "every skill that a right answer counts for could have been missed in that task" {
  set_time_limit(120s)
  (task, kind) = (each(Task.reference, Task.citation), each(Kind.all))
  for seed in 0..4 {
    round = Round { kind, skills: [], seed, purpose: :fresh, task }
    source = round.source()
    at_stake = slips(source).flat_map(answer => outcome_of(source, mark(source, answer)).missed)
    passed = Round { ..round, answer: write(source.parts()) }.outcome().passed
    expect passed.sorted_by(it => it.label()) == Set.of(at_stake).keys().sorted_by(it => it.label())
  }
}

fn Drill.on_desk(self) -> Text { "{@round.task.name} {@round.kind.name}" }

// The list was taken from the release before there was a choice.
test "with all kinds, the drill brings the sources that it always did" {
  var drill = Drill {}, brought = List<Text>()
  for seed in 0..16 {
    if seed == 2 {
      drill.answer_sample(:book, samples.book.replace("2015", "2018").replace("u, N.", "u N"))
    }

    if seed == 6 { drill.cite_sample(:chapter, "(Bekele, 2015, pp. 60–84)") }
    drill.choose(:thesis)
    drill.answer_rightly()
    drill.choose(none)
    match seed {
      11 => drill.practise(:find(:degree), seed)
      13 => drill.try_task(:filing, seed)
      else => drill.move_on(seed)
    }

    brought.push("{drill.on_desk()} {drill.round.source().parts()[0].cited()}")
  }

  expect brought == [
    "citation chapter Wolde", "filing article Kamau, H.", "reference book Gabriel, L.",
    "reference chapter Nakamura, Y.", "citation article Zewditu Bekele",
    "filing thesis Tigist Haile", "citation chapter Worknesh Ayana",
    "citation article Worknesh Wolde", "filing thesis Lindqvist, O.",
    "reference book Selamawit Tesfaye", "citation chapter Helen Benjamin",
    "reference thesis Hiwot Assefa", "citation book Bekele", "filing chapter Birtukan Mekonnen",
    "reference article Isaac, N.", "citation thesis Martha Benjamin",
  ]
}

test "a chosen kind comes in every task, and a filing's list still has other kinds" {
  kind = each(Kind.all)
  var drill = Drill {}, listed = Set<Text>()
  drill.choose(kind)
  for seed in 1..=12 {
    drill.answer_rightly()
    drill.move_on(seed)
    expect drill.round.task == [Task.reference, Task.citation, Task.filing][seed % 3]
    expect drill.round.source().kind == kind
    if drill.round.task != :filing { continue }
    for work in drill.round.filing().others { listed.add(work.parts.last()?.field.name else "") }
  }

  expect listed.keys().sorted() == ["pages", "publisher", "university"]
}

test "with theses chosen, a name that's turned round is retested on two theses" (seeds: [Int; 2]) {
  var drill = Drill {}
  drill.choose(:thesis)
  drill.answer_sample(:thesis, samples.thesis.replace("Tigist Bekele", "Bekele, T."))
  expect drill.record.score(:names) == (0, 1)
  for passes, seed in seeds {
    expect drill.waiting() == [("Ethiopian names with a grandfather’s name", passes)]
    drill.move_on(seed)
    expect drill.on_desk() == "reference thesis"
    expect drill.round.source().author()?.grandfather is not none
    drill.answer_rightly()
  }

  expect drill.waiting() == []
}

test "a retest that a thesis can't give outranks the choice, but only from the head of the queue" (
  seed: Int,
) {
  var drill = Drill {}, brought = List<Text>()
  drill.choose(:thesis)
  drill.record.add(Outcome {
    missed: [:order(:year), :avoid(:printing_town)],
    passed: [],
    is_flawless: false,
  })

  for _ in 0..4 {
    drill.move_on(seed)
    brought.push(drill.on_desk())
    drill.answer_rightly()
  }

  expect brought == ["reference thesis", "reference book", "reference book", "citation thesis"]
}

test "practice is on the chosen kind just when a source of that kind can test the skill" (
  skill: Skill,
  seed: Int,
) {
  for kind in Kind.all {
    var drill = Drill { chosen: kind }
    drill.practise(skill, seed)
    expect drill.round.aims() == [skill] and drill.chosen == kind
    expect (drill.round.kind == kind) == (Round { ..drill.round, kind }.aims() == [skill])
  }
}

test "whichever kind is chosen, right answers empty any queue" (kind: Kind, owed: List<Skill>) {
  var drill = Drill { chosen: kind }
  drill.record.add(Outcome { missed: Set.of(owed).keys(), passed: [], is_flawless: false })
  for seed in 0..2 * owed.size {
    head = drill.record.queue.first()?.skill else break
    drill.move_on(seed)
    expect drill.round.aims()[0] == head
    drill.answer_rightly()
  }

  expect drill.record.queue == []
}
