// What a student has shown so far, and the queue of skills that are waiting for a retest.
import json { Json }
import ../sources/skills { Skill, Strand }
import ./outcome { Outcome }

// One right answer straight after the correction proves little.
pub const passes_to_clear = 2

// `passes` counts the right answers since the skill was last missed.
pub data Retest { key skill: Skill, passes: Int }
pub Retest is Json

pub data Tally { skill: Skill, right: Int = 0, missed: Int = 0 }
pub Tally is Json

pub data Record {
  queue: List<Retest> = [],
  tallies: List<Tally> = [],
  answered: Int = 0,
  flawless: Int = 0,
  streak: Int = 0,
}

pub Record is Json

pub fn Record.retest_of(self, skill: Skill) -> Retest? {
  @queue.first_where(it => it.skill == skill)
}

pub fn Record.is_owed(self, skill: Skill) -> Bool { @queue.any(retest => retest.skill == skill) }

pub fn Record.add(edit self, outcome: Outcome) {
  claim @answered == old @answered + 1
  claim every skill in outcome.missed { @is_owed(skill) }
  claim if outcome.missed.first() is some(skill) { @queue.first()?.skill == skill }

  // A skill only leaves the queue by being got right, and only joins it by being missed.
  claim every retest in old @queue { @is_owed(retest.skill) or outcome.passed.has(retest.skill) }
  claim every retest in @queue {
    outcome.missed.has(retest.skill) or (old self).is_owed(retest.skill)
  }

  // Two right answers in a row clear a skill.
  claim every retest: Retest { @queue.has(retest) == is_due(retest, old @queue, outcome) }

  @queue = requeued(@queue, outcome)
  for skill in outcome.missed { count(edit @tallies, Tally { skill, missed: 1 }) }
  for skill in outcome.passed { count(edit @tallies, Tally { skill, right: 1 }) }

  @answered += 1
  if outcome.is_flawless { @flawless += 1 }
  @streak = if outcome.is_flawless { @streak + 1 } else { 0 }
}

// Whether the retest is waiting after an answer. A miss starts the count again, the first right
// answer counts and the second clears it, and an answer that doesn't use the skill changes nothing.
pub spec fn is_due(retest: Retest, before: [Retest], outcome: Outcome) -> Bool {
  if outcome.missed.has(retest.skill) { return retest.passes == 0 }
  if not outcome.passed.has(retest.skill) { return before.has(retest) }
  retest.passes < 2
    and before.any(it => it.skill == retest.skill and it.passes + 1 == retest.passes)
}

// How often the skill has been got right since it was last missed, or none if it never was.
spec fn passes_since_miss(skill: Skill, history: [Outcome]) -> Int? {
  claim if result is some(passes) { 0 <= passes <= history.size }

  latest = try history.last()
  if latest.missed.has(skill) { return 0 }
  passes = try passes_since_miss(skill, history[..history.size - 1])
  if latest.passed.has(skill) { passes + 1 } else { passes }
}

// The record of a student who has given these answers. It's here to state the rule over any
// history.
pub fn Record.after(history: [Outcome]) -> Record {
  // A skill is waiting from when it's missed until it has been got right twice with no miss
  // between.
  claim every skill: Skill {
    result.is_owed(skill) == (passes_since_miss(skill, history) is some(passes) and passes < 2)
  }

  // The count that's shown beside it is true.
  claim every retest in result.queue { passes_since_miss(retest.skill, history) == retest.passes }

  var record = Record {}
  for at, outcome in history {
    invariant every retest in record.queue {
      retest.passes < 2 and passes_since_miss(retest.skill, history[..at]) == retest.passes
    }

    invariant every skill: Skill {
      if passes_since_miss(skill, history[..at]) is some(passes) and passes < 2 {
        record.queue.has(Retest { skill, passes })
      }
    }

    record.add(outcome)
  }

  record
}

// What was just missed goes to the front, and what was just passed to the back, so that the skills
// that have been waiting get their turn.
fn requeued(queue: [Retest], outcome: Outcome) -> List<Retest> {
  others = queue.filter(it => not outcome.missed.has(it.skill))
  waiting = others.filter(it => not outcome.passed.has(it.skill))
  improving = others.filter(it => outcome.passed.has(it.skill) and it.passes < passes_to_clear - 1)
  missed = outcome.missed.map(skill => Retest { skill, passes: 0 })
  missed + waiting + improving.map(it => Retest { ..it, passes: it.passes + 1 })
}

fn count(edit tallies: List<Tally>, more: Tally) {
  if edit tallies.first_where(it => it.skill == more.skill) is some(tally) {
    tally.right += more.right
    tally.missed += more.missed
  } else {
    tallies.push(more)
  }
}

// How often the strand's skills were got right, and how often they came up.
pub fn Record.score(self, strand: Strand) -> (Int, Int) {
  tallies = @tallies.filter(tally => tally.skill.strand() == strand)
  (tallies.sum(tally => tally.right), tallies.sum(tally => tally.right + tally.missed))
}
