import ../house/style { write }
import ../marking/words { split }
import ../samples
import ../sources/skills { Strand }

fn Drill.answer(edit self, answer: Str) {
  @write(answer)
  @hand_in()
}

fn Drill.right_answer(self) -> Text { write(@round.source().reference()) }

test "with nothing to retest, the four kinds take turns" {
  var drill = Drill {}
  for seed, kind in [Kind.chapter, Kind.article, Kind.thesis, Kind.book] {
    drill.answer(drill.right_answer())
    drill.move_on(seed)
    expect drill.round.kind == kind and drill.round.aims() == []
  }
}

test "a blank answer isn't marked, and a correction isn't counted" {
  var drill = Drill {}
  drill.answer("  ")
  expect drill.round.stage == :writing
  drill.answer("Nobody")
  drill.answer("Too late")
  expect drill.round.answer == "Nobody"

  record = copy drill.record
  drill.reopen()
  drill.answer(drill.right_answer())
  expect drill.round.marking().is_flawless() and drill.record == record
}

test "a skill is practised on a source that tests it" (skill: Skill, seed: Int) {
  var drill = Drill {}
  drill.practise(skill, seed)
  expect drill.round.aims() == [skill]
}

test "the kind that fits the most waiting skills is chosen" {
  expect best_kind([:find(:pages), :avoid(:download_year)], :book) == :article
  expect best_kind([:find(:degree), :find(:pages), :find(:issue)], :thesis) == :thesis
}

test "right answers empty any queue, with each source testing its head" (owed: List<Skill>) {
  var drill = Drill {}
  drill.record.add(Outcome { missed: Set.of(owed).keys(), passed: [], is_flawless: false })
  for seed in 0..2 * owed.size {
    head = drill.record.queue.first()?.skill else break
    drill.move_on(seed)
    expect drill.round.aims()[0] == head
    drill.answer(drill.right_answer())
  }

  expect drill.record.queue == []
}

const months: List<Text> = [
  "January", "February", "March", "April", "May", "June", "July", "August", "September", "October",
  "November", "December", "Meskerem", "Tikimt", "Hidar", "Tahsas", "Tir", "Yekatit", "Megabit",
  "Miyazya", "Ginbot", "Sene", "Hamle", "Nehase", "Pagume",
]

// This reads the pages as a student does, and doesn't ask them what is a distraction.
fn dates_with_months(source: Source) -> List<Text> {
  printed = source.lines().map(it => "{it.before}{it.item?.fact.printed() else ""}{it.after}")
  words = split(printed.join(" ")).words.map(word => word.text)
  var dates = List<Text>()
  for at in 1..words.size {
    if months.has(words[at - 1]) { dates.push("{words[at - 1]} {words[at]}") }
  }

  dates
}

test "any date that's copied with its month is one mistake, and is retested until it's cleared" (
  kind: Kind,
  seed: u32,
) {
  round = Round { kind, skills: [], seed, purpose: :fresh }
  year = round.source().reference().first_where(part => part.field == :year)?.fact.cited()
    else panic("every reference has a year")

  for date in dates_with_months(round.source()) {
    var drill = Drill { round }
    drill.answer(drill.right_answer().replace(year, date))
    expect Strand.all.map(strand => drill.round.marking().mistakes_in(strand)) == [1, 0, 0, 0]

    owed = drill.record.queue.map(retest => retest.skill)
    expect owed is [:avoid(_)]
    for retest in 1..=2 {
      drill.move_on(Int(seed) + retest)
      expect drill.round.aims() == owed
      drill.answer(drill.right_answer())
    }

    expect drill.record.queue == []
  }
}

// Counts an answer to one of the samples, as if that had been on the desk.
fn Drill.answer_sample(edit self, kind: Kind, answer: Str) {
  @record.add(outcome_of(samples.source(kind), mark(samples.source(kind), answer)))
}

test "a right answer with no family name leaves a slip in one waiting" {
  var drill = Drill {}
  drill.answer_sample(:book, samples.book.replace("Kamau, N.", "Kamau N"))
  drill.answer_sample(:thesis, samples.thesis)
  expect drill.record.queue.map(it => (it.skill.label(), it.passes))
    == [("Punctuating a family name", 0)]
}
