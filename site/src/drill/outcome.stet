// Turns a marked answer into the skills that it got right and wrong.
import ../filing/filing { Filing, Gap, Misfiling, list_size }
import ../house/style { Field }
import ../marking/calendars { hides_month }
import ../marking/marking { Fault, Marking, Row }
import ../marking/words { find_runs, keys_of }
import ../sources/skills { SharedField, Skill, Strand }
import ../sources/source { Source }
import ../sources/traps { Trap }

// No skill is listed twice, and `missed` has the facts first, since those matter most.
pub data Outcome { missed: List<Skill>, passed: List<Skill>, is_flawless: Bool }

pub fn outcome_of(source: Source, marking: Marking) -> Outcome {
  proved require every row in marking.rows { is_name_if_marked_so(row) }
  claim every row in marking.rows {
    every fault in row.faults {
      not skills_behind(row, fault).is_empty()
        and skills_behind(row, fault).all(skill => result.missed.has(skill))
    }
  }

  claim every extra in marking.extras {
    if extra.trap is some(trap) { result.missed.has(:avoid(trap)) }
  }

  // Getting one author's name right doesn't make up for getting the other's wrong.
  claim every skill in result.passed { not result.missed.has(skill) }

  // Words that couldn't be traced may be a distraction's, so none is then counted as passed over.
  claim every trap: Trap {
    if result.passed.has(:avoid(trap)) { marking.extras.all(extra => extra.trap is not none) }
  }

  // One family name doesn't make up for a slip in another, even one that cost no mark.
  claim if result.passed.has(:punctuate_family_name) {
    marking.rows.all(row => row.family_marks is :right | :untried)
  }

  // Nothing comes back but what went wrong.
  claim every skill in result.missed {
    marking.rows.any(row => row.faults.any(fault => skills_behind(row, fault).has(skill)))
      or (skill is :avoid(trap) and marking.extras.any(extra => extra.trap == trap))
  }

  // A skill counts as got right just when the answer shows it, and never by being left untried.
  claim every skill: Skill {
    result.passed.has(skill) == (is_shown(skill, source, marking) and not result.missed.has(skill))
  }

  in_rows = marking.rows.flat_map(row => row.faults.flat_map(fault => skills_behind(row, fault)))
  prove every skill in in_rows {
    marking.rows.any(row => row.faults.any(fault => skills_behind(row, fault).has(skill)))
  }

  in_extras = marking.extras.filter_map(extra => extra.trap.map(trap => Skill.avoid(trap)))
  missed = distinct((in_rows + in_extras).sorted_by(skill => Int(skill.strand())))
  passed = distinct(all_shown(source, marking)).filter(skill => not missed.has(skill))
  Outcome { missed, passed, is_flawless: marking.is_flawless() }
}

fn all_shown(source: Source, marking: Marking) -> List<Skill> {
  proved require every row in marking.rows { is_name_if_marked_so(row) }
  claim every skill: Skill { result.has(skill) == is_shown(skill, source, marking) }

  var shown = List<Skill>()
  for at, row in marking.rows {
    invariant every skill: Skill {
      shown.has(skill) == marking.rows[..at].any(done => is_shown_by(skill, done))
    }

    shown.append(skills_shown(row))
  }

  avoided = source.traps().filter(trap => was_avoided(trap, source, marking))
  if shows_family_marks(marking) { shown.push(:punctuate_family_name) }
  shown + avoided.map(trap => Skill.avoid(trap))
}

// An answer can only show a skill that its source tests.
pub proof fn shown_is_tested(source: Source, marking: Marking) {
  require marking.rows.map(row => row.part) == source.parts()
  require source.is_in_form()
  require every row in marking.rows {
    if row.family_marks == :right { row.part.has_initial() }
  }

  claim every skill: Skill {
    if is_shown(skill, source, marking) { skill.is_tested_by(source) }
  }
}

spec fn is_name_if_marked_so(row: Row) -> Bool {
  row.part.fact is :name(_) or not row.marked.has(:names)
}

spec fn is_shown(skill: Skill, source: Source, marking: Marking) -> Bool {
  match skill {
    :avoid(trap) => source.traps().has(trap) and was_avoided(trap, source, marking)
    :punctuate_family_name => shows_family_marks(marking)
    else => marking.rows.any(row => is_shown_by(skill, row))
  }
}

spec fn is_shown_by(skill: Skill, row: Row) -> Bool {
  opaque

  is_in_text = row.part.form == :in_text
  is_own_skill = is_in_text and row.part.field is :author | :coauthor | :year
  is_placed = row.passes(:order)
  is_punctuated = row.passes(:punctuation) or row.family_marks == :wrong(:right)
  case_shown = if row.part.fact is :name(name) and row.passes(:names) {
    some(name.case)
  } else {
    none
  }

  match skill {
    :find(field) => row.part.field == field and row.passes(:facts)
    :order(field) => row.part.field == field and is_placed and not is_own_skill
    :order_in_text(field) => row.part.field == field and is_placed and is_in_text
    :punctuate(field) => row.part.field == field and is_punctuated and not is_own_skill
    :punctuate_in_text(field) => row.part.field == field and is_punctuated and is_in_text
    :name(case) => case_shown == case and not is_in_text
    :name_in_text(case) => case_shown == case and is_in_text
    :avoid(_) | :punctuate_family_name => false
    :name_in_filing(_) | :file_by_year | :file_alphabetically => false
  }
}

// Someone who took the reprint date can find a year, so it's that distinction that they missed.
fn skills_behind(row: Row, fault: Fault) -> List<Skill> {
  match (fault, row.family_marks) {
    (:lured(trap), _) => [:avoid(trap)]
    (:punctuation(_, _), :wrong(:wrong(_, _))) => [
      :punctuate(row.part.field),
      :punctuate_family_name,
    ]
    (:punctuation(_, _), :wrong(_)) => [:punctuate_family_name]
    else => [skill_in(row, fault.strand())]
  }
}

fn skill_in(row: Row, strand: Strand) -> Skill {
  is_in_text = row.part.form == :in_text
  shared = if is_in_text { SharedField.of(row.part.field) } else { none }
  match (strand, row.part.fact, shared) {
    (:names, :name(name), _) => if is_in_text { :name_in_text(name.case) } else { :name(name.case) }
    (:order, _, some(field)) => :order_in_text(field)
    (:order, _, none) => :order(row.part.field)
    (:punctuation, _, some(field)) => :punctuate_in_text(field)
    (:punctuation, _, none) => :punctuate(row.part.field)
    else => :find(row.part.field)
  }
}

fn skills_shown(row: Row) -> List<Skill> {
  proved require is_name_if_marked_so(row)
  claim every skill: Skill { result.has(skill) == is_shown_by(skill, row) }

  var strands = Strand.all.filter(strand => row.passes(strand))
  if row.family_marks == :wrong(:right) { strands.push(:punctuation) }
  strands.map(strand => skill_in(row, strand))
}

fn shows_family_marks(marking: Marking) -> Bool {
  marking.rows.any(row => row.family_marks == :right)
    and not marking.rows.any(row => row.family_marks is :wrong(_) | :excused)
}

// Leaving a field out isn't the same as choosing well, so the right facts have to be there. And
// extra words that couldn't be traced may be what's left of the distraction.
fn was_avoided(trap: Trap, source: Source, marking: Marking) -> Bool {
  rivals: List<Field> = match trap {
    :honorific => [:author]
    :month => [:year]
    else => trap.rivals()
  }

  marking.extras.all(extra => extra.trap is not none)
    and not is_in_wrong_fact(trap, source, marking)
    and not (trap == :month and marking.extras.any(extra => hides_month(extra, marking.typed)))
    and marking.rows.all(row => row.passes(:facts) or not rivals.has(row.part.field))
}

// Whether two of the distraction's words are together in a wrong fact, other than a pair as slight
// as "for the". The second may be a style's word, which such a fact leaves off.
fn is_in_wrong_fact(trap: Trap, source: Source, marking: Marking) -> Bool {
  wrong = marking.rows.filter(row => row.fails(:facts)).filter_map(row => row.span)
  if wrong.is_empty() { return false }
  for item in source.items().filter(item => item.role == :decoy(trap)) {
    keys = keys_of(item.fact.printed())
    for at in 1..keys.size {
      pair = keys[at - 1..at + 1]
      if pair.all(key => key.size <= 3) { continue }
      runs = find_runs(marking.typed.keys(), pair)
      if runs.any(run => wrong.any(span => span.has(run.start))) { return true }
    }
  }

  false
}

pub fn filing_outcome(filing: Filing, gap: Gap) -> Outcome {
  claim result.is_flawless == (gap == filing.right_gap())
  claim if not result.is_flawless { result.missed.size == 1 and result.passed.is_empty() }

  // The right gap counts for just the skills that some other gap would have missed.
  claim if result.is_flawless {
    result.missed.is_empty()
      and every skill: Skill { result.passed.has(skill) == can_miss(filing, skill) }
  }

  claim every skill in result.missed { can_miss(filing, skill) }

  match filing.mistake_at(gap) {
    some(mistake) => Outcome {
      missed: [filing_skill(filing, mistake)],
      passed: [],
      is_flawless: false,
    }
    none => Outcome { missed: [], passed: skills_at_stake(filing), is_flawless: true }
  }
}

pub spec fn can_miss(filing: Filing, skill: Skill) -> Bool {
  any gap: Gap {
    filing.mistake_at(gap) is some(mistake) and filing_skill(filing, mistake) == skill
  }
}

pub fn skills_at_stake(filing: Filing) -> List<Skill> {
  claim every skill: Skill { result.has(skill) == can_miss(filing, skill) }

  var skills = List<Skill>()
  for gap in 0..=list_size {
    if filing.mistake_at(gap) is some(mistake) { skills.push(filing_skill(filing, mistake)) }
  }

  distinct(skills)
}

fn filing_skill(filing: Filing, mistake: Misfiling) -> Skill {
  claim result.strand() == mistake.strand()

  match mistake {
    :under(_) => :name_in_filing(filing.own.author.name.case)
    :by_year => :file_by_year
    :alphabetically => :file_alphabetically
  }
}

fn distinct(skills: [Skill]) -> List<Skill> {
  claim every skill: Skill { result.has(skill) == skills.has(skill) }

  var seen = List<Skill>()
  for skill in skills {
    if not seen.has(skill) { seen.push(skill) }
  }

  seen
}
