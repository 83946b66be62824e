// What a student is told of an answer, and what it does to their skills, for tests that go by both.
import ./drill/outcome { outcome_of }
import ./house/style { Kind, write }
import ./marking/corrections { corrections }
import ./marking/marking { mark }
import ./samples
import ./sources/skills { Skill, Strand }
import ./sources/source { Source }

// `tally` has the mistakes in facts, names, order and punctuation, and `quotes` has what each note
// says that the student wrote.
pub data Verdict {
  tally: List<Int>,
  headings: List<Text>,
  quotes: List<Text>,
  missed: List<Skill>,
  passed: List<Skill>,
}

pub fn verdict(source: Source, answer: Str) -> Verdict {
  marking = mark(source, answer)
  (notes, outcome) = (corrections(marking), outcome_of(source, marking))
  Verdict {
    tally: Strand.all.map(strand => marking.mistakes_in(strand)),
    headings: notes.map(note => note.heading),
    quotes: notes.map(note => note.wrote),
    missed: outcome.missed,
    passed: outcome.passed,
  }
}

// The verdict on an answer that's right, but for having `wrong` in place of `right`.
pub fn verdict_with(source: Source, right: Str, wrong: Str) -> Verdict {
  house = write(source.reference())
  if not house.contains(right) { panic("the right answer doesn't have {right}") }
  verdict(source, house.replace_first(right, wrong))
}

pub fn on_sample(kind: Kind, right: Str, wrong: Str) -> Verdict {
  verdict_with(samples.source(kind), right, wrong)
}

// Two ways to write a mistake are marked alike if just their quotes differ.
pub fn Verdict.unquoted(self) -> Verdict { Verdict { ..self, quotes: [] } }
