// The page's state. It's all in one saved value, so a reload or a second tab shows the same drill.
import storage
import ./drill/drill { Drill }
import ./filing/filing { Filing, Gap }
import ./house/style { Kind }
import ./marking/marking { Marking }
import ./sources/skills { Skill, Task }

live saved = storage.slot("drill", Drill {})

pub live round = @saved.value.round
pub live record = @saved.value.record
pub live chosen = @saved.value.chosen
pub live source = @round.source()

// This is none while the answer is still being written, and for a filing.
pub live marking: Marking? = if @round.is_open() or @round.task == :filing {
  none
} else {
  @round.marking()
}

pub live list: Filing? = if @round.task == :filing { @round.filing() } else { none }

pub fn has_draft() -> Bool { @round.is_open() and @round.has_answer() }

pub fn write(answer: Text) { @saved.change(drill => drill.write(answer)) }

pub fn pick(gap: Gap) { @saved.change(drill => drill.pick(gap)) }

pub fn hand_in() { @saved.change(drill => drill.hand_in()) }

pub fn reopen() { @saved.change(drill => drill.reopen()) }

pub fn choose(kind: Kind?) { @saved.change(drill => drill.choose(kind)) }

pub fn move_on() {
  seed = new_seed()
  @saved.change(drill => drill.move_on(seed))
}

pub fn practise(skill: Skill) {
  seed = new_seed()
  @saved.change(drill => drill.practise(skill, seed))
}

pub fn try_task(task: Task) {
  seed = new_seed()
  @saved.change(drill => drill.try_task(task, seed))
}

pub fn start_over() { @saved.set(Drill {}) }

fn new_seed() -> Int { Random.below(1_000_000_000) }
