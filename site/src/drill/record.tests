const reprint = Skill.avoid(:reprint_year)
const pages = Skill.punctuate(:pages)

fn Record.answer(edit self, missed: [Skill] = [], passed: [Skill] = []) {
  @add(Outcome { missed, passed, is_flawless: missed.is_empty() })
}

test "a missed skill is cleared by two passes in a row" {
  var record = Record {}
  record.answer(missed: [reprint])
  record.answer(passed: [reprint])
  record.answer(missed: [reprint])
  record.answer(passed: [reprint])
  record.answer(passed: [pages])
  expect record.queue == [Retest { skill: reprint, passes: 1 }]
  record.answer(passed: [reprint])
  expect record.queue == []
  expect (record.answered, record.flawless, record.streak) == (6, 4, 3)
  expect record.score(:facts) == (3, 5) and record.score(:order) == (0, 0)
}

test "a new mistake goes first, and a pass lets the others have their turn" {
  var record = Record {}
  record.answer(missed: [reprint])
  record.answer(missed: [pages])
  expect record.queue.map(it => it.skill) == [pages, reprint]
  record.answer(passed: [pages])
  expect record.queue.map(it => it.skill) == [reprint, pages]
}

type Showing = untried | right | wrong

const three_skills: List<Skill> = [reprint, pages, :find(:year)]

fn outcome_from(answer: [Showing; 3]) -> Outcome {
  missed = three_skills.filter(skill => showing(answer, skill) == :wrong)
  passed = three_skills.filter(skill => showing(answer, skill) == :right)
  Outcome { missed, passed, is_flawless: missed.is_empty() }
}

fn showing(answer: [Showing; 3], skill: Skill) -> Showing {
  answer[three_skills.find(skill) else panic("it's one of the three")]
}

test "the record agrees with a plain reading of the answers" (answers: List<[Showing; 3]>) {
  record = Record.after(answers.map(outcome_from))
  for skill in three_skills {
    tries = answers.map(answer => showing(answer, skill)).filter(it => it != :untried)
    waiting: List<Int> = match tries {
      [.., :wrong] => [0]
      [.., :wrong, :right] => [1]
      else => []
    }

    expect record.queue.filter(it => it.skill == skill).map(it => it.passes) == waiting

    counts = record.tallies.filter(it => it.skill == skill).map(it => (it.right, it.missed))
    right = tries.count(it => it == :right)
    expect counts == if tries.is_empty() { [] } else { [(right, tries.size - right)] }
  }

  expect record.answered == answers.size
  expect record.flawless == answers.count(answer => not answer.has(:wrong))
  expect record.streak
    == answers.size - 1 - (answers.find_last_where(answer => answer.has(:wrong)) else -1)
}
