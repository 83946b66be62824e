// What a student is told of an answer, and what it does to their skills.
import ./drill/outcome { outcome_of }
import ./house/style { Kind, write }
import ./marking/corrections { corrections }
import ./marking/marking { Marking, mark }
import ./samples
import ./sources/skills { Skill, Strand }
import ./sources/source { Source }

// `tally` has the mistakes in facts, names, order and punctuation. Each of the `notes` is written
// as "heading|what the student wrote|what was wanted", and `quotes` has just the middle of each.
pub data Verdict {
  tally: List<Int>,
  notes: List<Text>,
  headings: List<Text>,
  quotes: List<Text>,
  missed: List<Skill>,
  passed: List<Skill>,
}

pub fn verdict(source: Source, answer: Str) -> Verdict {
  marking = mark(source, answer)
  (notes, outcome) = (corrections(marking), outcome_of(source, marking))
  Verdict {
    tally: tally_of(marking),
    notes: notes.map(note => "{note.heading}|{note.wrote}|{note.expected}"),
    headings: notes.map(note => note.heading),
    quotes: notes.map(note => note.wrote),
    missed: outcome.missed,
    passed: outcome.passed,
  }
}

// This is quicker than a whole verdict, for a test that marks many answers.
pub fn tally(source: Source, answer: Str) -> List<Int> { tally_of(mark(source, answer)) }

pub fn tally_of(marking: Marking) -> List<Int> {
  Strand.all.map(strand => marking.mistakes_in(strand))
}

// The verdict on an answer that's right, but for having `wrong` in place of `right`.
pub fn verdict_with(source: Source, right: Str, wrong: Str) -> Verdict {
  house = write(source.parts())
  if not house.contains(right) { panic("the right answer doesn't have {right}") }
  verdict(source, house.replace_first(right, wrong))
}

pub fn on_sample(kind: Kind, right: Str, wrong: Str) -> Verdict {
  verdict_with(samples.source(kind), right, wrong)
}

// The verdict on a whole reference for one of the samples.
pub fn on_reference(kind: Kind, answer: Str) -> Verdict { verdict(samples.source(kind), answer) }

// The verdict on a whole citation of one of the samples.
pub fn on_citation(kind: Kind, answer: Str) -> Verdict { verdict(samples.quoted(kind), answer) }

// The skills that were missed, as the page names them.
pub fn Verdict.comes_back(self) -> List<Text> { @missed.map(skill => skill.label()) }

// Two ways to write a mistake are marked alike if just their quotes differ.
pub fn Verdict.unquoted(self) -> Verdict { Verdict { ..self, notes: [], quotes: [] } }
