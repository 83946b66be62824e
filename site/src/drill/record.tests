const reprint = Skill.avoid(:reprint_year)
const pages = Skill.punctuate(:pages)

fn Record.answer(edit self, missed: [Skill] = [], passed: [Skill] = []) {
  @add(Outcome { missed, passed, is_flawless: missed.is_empty() })
}

test "a missed skill is cleared by two passes in a row" {
  var record = Record {}
  record.answer(missed: [reprint])
  record.answer(passed: [reprint])
  record.answer(missed: [reprint])
  record.answer(passed: [reprint])
  record.answer(passed: [pages])
  expect record.queue == [Retest { skill: reprint, passes: 1 }]
  record.answer(passed: [reprint])
  expect record.queue == []
  expect (record.answered, record.flawless, record.streak) == (6, 4, 3)
  expect record.score(:facts) == (3, 5) and record.score(:order) == (0, 0)
}

test "a new mistake goes first, and a pass lets the others have their turn" {
  var record = Record {}
  record.answer(missed: [reprint])
  record.answer(missed: [pages])
  expect record.queue.map(it => it.skill) == [pages, reprint]
  record.answer(passed: [pages])
  expect record.queue.map(it => it.skill) == [reprint, pages]
}
