// The drill as a whole: the source that's on the desk, and how the next one is chosen.
import json { Json }
import ../filing/filing { Filing, Gap }
import ../filing/invent_list { invent_list }
import ../house/style { Kind }
import ../marking/marking { Marking, is_house_family_name, mark }
import ../sources/invent { invent, invent_to_cite }
import ../sources/skills { Skill, Task }
import ../sources/source { Source }
import ./outcome { Outcome, can_miss, filing_outcome, outcome_of, shown_is_tested, skills_at_stake }
import ./record { Record, Retest, is_due }

// Why a source was chosen.
pub type Purpose = fresh | retest | practice
pub Purpose is Json

// Only the first marking of an answer counts, since the right reference is shown with it.
pub type Stage = writing | marked | correcting | corrected
pub Stage is Json

pub data Round {
  kind: Kind,
  skills: List<Skill>,
  seed: Int,
  purpose: Purpose,
  task: Task = :reference,
  answer: Text = "",
  // A filing is answered with this, and the other tasks in words.
  gap: Gap? = none,
  stage: Stage = :writing,
}

pub Round is Json

// Any round has a source, even one from a save that was edited by hand.
pub fn Round.source(self) -> Source {
  claim never panics
  claim terminates
  claim result.is_in_form() and (result.form == :in_text) == (@task == :citation)
  claim result.kind == @kind
  claim if @first_aim() is some(skill) {
    if @task == :filing {
      if skill is :name_in_filing(case) { result.author()?.case == case }
    } else {
      skill.is_tested_by(result)
    }
  }

  skills = counterparts(@skills)
  if @task == :citation {
    invent_to_cite(@kind, skills, @seed)
  } else {
    invent(@kind, skills, @seed)
  }
}

// The first of the round's skills, if its task and its kind of source are right for that.
spec fn Round.first_aim(self) -> Skill? {
  skill = try @skills.first()
  if skill.task() == @task and skill.counterpart().fits(@kind) { skill } else { none }
}

fn counterparts(skills: [Skill]) -> List<Skill> { skills.map(skill => skill.counterpart()) }

pub fn Round.filing(self) -> Filing {
  claim if @task == :filing and @first_aim() is some(skill) { can_miss(result, skill) }

  invent_list(@source(), @skills.has(:file_by_year), @seed)
}

spec fn Round.tests(self, skill: Skill) -> Bool { skill.is_tested_by(@source()) }

pub fn Round.has_answer(self) -> Bool {
  if @task == :filing { @gap is not none } else { not @answer.is_blank() }
}

pub fn Round.marking(self) -> Marking { mark(@source(), @answer) }

pub fn Round.outcome(self) -> Outcome {
  // No task counts towards a skill that it gave no chance to miss.
  claim every skill in result.passed {
    skill.is_marked_in(@task)
      and if @task == :filing { can_miss(@filing(), skill) } else { @tests(skill) }
  }

  // A family name's punctuation is never got right without a family name in the house form.
  claim if result.passed.has(:punctuate_family_name) {
    @marking().rows.any(row => is_house_family_name(row, @marking().typed))
  }

  if @task != :filing { return @written_outcome() }
  gap = @gap else return Outcome { missed: [], passed: [], is_flawless: false }
  filing_outcome(@filing(), gap)
}

fn Round.written_outcome(self) -> Outcome {
  claim never panics except ["deep recursion"]
  claim terminates
  claim every skill in result.passed { skill.is_tested_by(@source()) }
  claim if result.passed.has(:punctuate_family_name) {
    @marking().rows.any(row => is_house_family_name(row, @marking().typed))
  }

  source = @source()
  marking = mark(source, @answer)
  proof shown_is_tested(source, marking)
  prove every row in marking.rows {
    if row.family_marks == :right { is_house_family_name(row, marking.typed) }
  }

  outcome = outcome_of(source, marking)
  prove if outcome.passed.has(:punctuate_family_name) {
    marking.rows.any(row => row.family_marks == :right)
  }

  outcome
}

pub fn Round.is_open(self) -> Bool { @stage is :writing | :correcting }

// Everyone starts with the same book, which has the mistakes that staff correct most.
const first_round = Round {
  kind: :book,
  skills: [:name(:ethiopian), :avoid(:reprint_year), :avoid(:series_editor), :avoid(:series_title)],
  seed: 1,
  purpose: :fresh,
}

// `chosen` is the kind of source that the student has asked for, or none for all kinds.
pub data Drill { round: Round = first_round, record: Record = Record {}, chosen: Kind? = none }
pub Drill is Json

pub fn Drill.choose(edit self, kind: Kind?) {
  // A choice changes neither the source on the desk, nor its answer, nor the student's progress.
  claim identical(@round, old @round) and identical(@record, old @record) and @chosen == kind

  @chosen = kind
}

pub fn Drill.write(edit self, answer: Str) {
  claim identical(@record, old @record) and @round.stage == old @round.stage

  if @round.is_open() { @round.answer = answer }
}

pub fn Drill.pick(edit self, gap: Gap) {
  claim identical(@record, old @record) and @round.stage == old @round.stage

  if @round.is_open() { @round.gap = gap }
}

pub fn Drill.hand_in(edit self) {
  // An answer is counted once, when it's first handed in.
  spec is_counted = old @round.stage == :writing and (old @round).has_answer()
  claim if not is_counted { identical(@record, old @record) }
  claim if is_counted {
    @round.stage == :marked and @record.answered == old @record.answered + 1
  }

  claim if is_counted {
    every retest: Retest {
      @record.queue.has(retest) == is_due(retest, old @record.queue, (old @round).outcome())
    }
  }

  // With move_on's claim, this means that the very next source retests the first thing missed.
  claim if is_counted {
    if (old @round).outcome().missed.first() is some(skill) {
      @record.queue.first()?.skill == skill
    }
  }

  if not @round.has_answer() { return }
  if @round.stage == :writing {
    @record.add(@round.outcome())
    @round.stage = :marked
  } else if @round.stage == :correcting {
    @round.stage = :corrected
  }
}

// A filing has nothing to correct, since its right gap has been shown.
pub fn Drill.reopen(edit self) {
  claim identical(@record, old @record)
  claim (@round.stage == :writing) == (old @round.stage == :writing)

  if not @round.is_open() and @round.task != :filing { @round.stage = :correcting }
}

// The next source retests the skill at the head of the queue, and as many others as it can. With
// nothing waiting, the tasks take turns.
pub fn Drill.move_on(edit self, seed: Int) {
  claim never panics
  claim terminates
  claim identical(@record, old @record)
  claim if @record.queue.first() is some(retest) {
    @round.task == retest.skill.task() and (@round.task == :filing or @round.tests(retest.skill))
  }

  claim if @record.queue.first() is some(retest)
      and @round.task == :filing
      and @round.filing() returns filing {
    can_miss(filing, retest.skill)
  }

  claim if @record.queue.is_empty() { @round.task == (old @round).task.next() }
  claim @keeps_to_choice(old self, @record.queue.first()?.skill)

  task = @record.queue.first()?.skill.task() else @round.task.next()
  owed = @record.queue.map(retest => retest.skill).filter(skill => skill.is_marked_in(task))
  @start(task, owed, if owed.is_empty() { :fresh } else { :retest }, seed)
}

pub fn Drill.practise(edit self, skill: Skill, seed: Int) {
  claim never panics
  claim terminates
  claim identical(@record, old @record) and @round.task == skill.task()
  claim @round.task == :filing or @round.tests(skill)
  claim if @round.task == :filing and @round.filing() returns filing { can_miss(filing, skill) }
  claim @keeps_to_choice(old self, skill)

  @start(skill.task(), [skill], :practice, seed)
}

// Starts a task that the student has asked for, whatever is waiting.
pub fn Drill.try_task(edit self, task: Task, seed: Int) {
  claim never panics
  claim terminates
  claim identical(@record, old @record) and @round.task == task
  claim @keeps_to_choice(old self, none)

  @start(task, [], :practice, seed)
}

// Whether the new source is of the chosen kind, if that can test the skill that's due, and the
// choice still stands. With no choice and nothing due, the kinds take turns.
spec fn Drill.keeps_to_choice(self, before: Drill, due: Skill?) -> Bool {
  @chosen == before.chosen and match (@chosen, due) {
    (some(kind), some(skill)) => (@round.kind == kind) == skill.counterpart().fits(kind)
    (some(kind), none) => @round.kind == kind
    (none, some(_)) => true
    (none, none) => Int(@round.kind) == (Int(before.round.kind) + 1) % 4
  }
}

fn Drill.start(edit self, task: Task, skills: [Skill], purpose: Purpose, seed: Int) {
  claim identical(@record, old @record) and @round.task == task
  claim if skills.first() is some(skill) and skill.task() == task { @round.first_aim() == skill }
  claim @keeps_to_choice(old self, skills.first())

  @round = Round { kind: @next_kind(counterparts(skills)), skills, seed, purpose, task, gap: none }
}

// A retest outranks the student's choice. Otherwise a missed reprint date would never come back to
// someone who has chosen theses.
fn Drill.next_kind(self, skills: [Skill]) -> Kind {
  proved require every skill in skills { skill.task() == :reference }
  claim if skills.first() is some(skill) { skill.fits(result) }

  if @chosen is some(kind) and (skills.is_empty() or skills[0].fits(kind)) { return kind }
  best_kind(skills, @round.kind)
}

// Of the kinds that fit the first skill, this is the one that fits the most. Ties go to whichever
// is next in turn, so with nothing to retest the kinds just rotate.
fn best_kind(skills: [Skill], last: Kind) -> Kind {
  proved require every skill in skills { skill.task() == :reference }
  claim if skills.first() is some(skill) { skill.fits(result) }
  claim if skills.is_empty() { Int(result) == (Int(last) + 1) % 4 }

  fitting = Kind.all.filter(kind => skills.is_empty() or skills[0].fits(kind))
  best = fitting.min_by(kind => {
    (-skills.count(skill => skill.fits(kind)), (Int(kind) - Int(last) - 1).floor_mod(Kind.all.size))
  })

  best else panic("every skill fits some kind")
}

// Whether a source of this kind couldn't test the first skill that this one was chosen for.
pub fn Round.rules_out(self, kind: Kind) -> Bool {
  @purpose != :fresh and @skills.first() is some(skill) and not skill.counterpart().fits(kind)
}

// The skills that this source was chosen for, leaving out any that it had no room for.
pub fn Round.aims(self) -> List<Skill> {
  if @purpose == :fresh { return [] }
  if @task == :filing {
    at_stake = skills_at_stake(@filing())
    return @skills.filter(skill => at_stake.has(skill))
  }

  source = @source()
  @skills.filter(skill => skill.is_tested_by(source))
}
