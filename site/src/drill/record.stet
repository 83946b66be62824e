// What a student has shown so far, and the queue of skills that are waiting for a retest.
import json { Json }
import ../sources/skills { Skill, Strand }
import ./outcome { Outcome }

// One right answer straight after the correction proves little.
pub const passes_to_clear = 2

// `passes` counts the right answers since the skill was last missed.
pub data Retest { key skill: Skill, passes: Int }
pub Retest is Json

pub data Tally { skill: Skill, right: Int = 0, missed: Int = 0 }
pub Tally is Json

pub data Record {
  queue: List<Retest> = [],
  tallies: List<Tally> = [],
  answered: Int = 0,
  flawless: Int = 0,
  streak: Int = 0,
}

pub Record is Json

pub fn Record.retest_of(self, skill: Skill) -> Retest? {
  @queue.first_where(it => it.skill == skill)
}

pub fn Record.is_owed(self, skill: Skill) -> Bool { @queue.any(retest => retest.skill == skill) }

pub fn Record.add(edit self, outcome: Outcome) {
  claim @answered == old @answered + 1
  claim every skill in outcome.missed { @is_owed(skill) }
  claim if outcome.missed.first() is some(skill) { @queue.first()?.skill == skill }

  // A skill only leaves the queue by being got right, and only joins it by being missed.
  claim every retest in old @queue { @is_owed(retest.skill) or outcome.passed.has(retest.skill) }
  claim every retest in @queue {
    outcome.missed.has(retest.skill) or (old self).is_owed(retest.skill)
  }

  @queue = requeued(@queue, outcome)
  for skill in outcome.missed { count(edit @tallies, Tally { skill, missed: 1 }) }
  for skill in outcome.passed { count(edit @tallies, Tally { skill, right: 1 }) }

  @answered += 1
  if outcome.is_flawless { @flawless += 1 }
  @streak = if outcome.is_flawless { @streak + 1 } else { 0 }
}

// What was just missed goes to the front, and what was just passed to the back, so that the skills
// that have been waiting get their turn.
fn requeued(queue: [Retest], outcome: Outcome) -> List<Retest> {
  others = queue.filter(it => not outcome.missed.has(it.skill))
  waiting = others.filter(it => not outcome.passed.has(it.skill))
  improving = others.filter(it => outcome.passed.has(it.skill) and it.passes < passes_to_clear - 1)
  missed = outcome.missed.map(skill => Retest { skill, passes: 0 })
  missed + waiting + improving.map(it => Retest { ..it, passes: it.passes + 1 })
}

fn count(edit tallies: List<Tally>, more: Tally) {
  if edit tallies.first_where(it => it.skill == more.skill) is some(tally) {
    tally.right += more.right
    tally.missed += more.missed
  } else {
    tallies.push(more)
  }
}

// How often the strand's skills were got right, and how often they came up.
pub fn Record.score(self, strand: Strand) -> (Int, Int) {
  tallies = @tallies.filter(tally => tally.skill.strand() == strand)
  (tallies.sum(tally => tally.right), tallies.sum(tally => tally.right + tally.missed))
}
