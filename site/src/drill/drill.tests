import ../house/style { write }

fn Drill.answer(edit self, answer: Str) {
  @write(answer)
  @hand_in()
}

fn Drill.right_answer(self) -> Text { write(@round.source().reference()) }

test "with nothing to retest, the four kinds take turns" {
  var drill = Drill {}
  for seed, kind in [Kind.chapter, Kind.article, Kind.thesis, Kind.book] {
    drill.answer(drill.right_answer())
    drill.move_on(seed)
    expect drill.round.kind == kind and drill.round.aims() == []
  }
}

test "a blank answer isn't marked, and a correction isn't counted" {
  var drill = Drill {}
  drill.answer("  ")
  expect drill.round.stage == :writing
  drill.answer("Nobody")
  drill.answer("Too late")
  expect drill.round.answer == "Nobody"

  record = copy drill.record
  drill.reopen()
  drill.answer(drill.right_answer())
  expect drill.round.marking().is_flawless() and drill.record == record
}

test "a skill is practised on a source that tests it" (skill: Skill, seed: Int) {
  var drill = Drill {}
  drill.practise(skill, seed)
  expect drill.round.aims() == [skill]
}

test "the kind that fits the most waiting skills is chosen" {
  expect best_kind([:find(:pages), :avoid(:download_year)], :book) == :article
  expect best_kind([:find(:degree), :find(:pages), :find(:issue)], :thesis) == :thesis
}

test "right answers empty any queue, with each source testing its head" (owed: List<Skill>) {
  var drill = Drill {}
  drill.record.add(Outcome { missed: Set.of(owed).keys(), passed: [], is_flawless: false })
  for seed in 0..2 * owed.size {
    head = drill.record.queue.first()?.skill else break
    drill.move_on(seed)
    expect drill.round.aims()[0] == head
    drill.answer(drill.right_answer())
  }

  expect drill.record.queue == []
}
