// Invents a source that tests the skills that it's asked to.
import random { Rng }
import ../house/names { NameCase }
import ../house/style { Fact, Field, Kind }
import ./citing { draw_quote, to_cite }
import ./details
import ./layouts { lay_out }
import ./people { pick, usual_case }
import ./skills { SharedField, Skill }
import ./source { Item, Line, Role, Source }
import ./traps { traps_in }

// The same arguments always give the same source. There's one first author, so where `skills` need
// different kinds of name, the earliest is the one that's tested.
pub fn invent(kind: Kind, skills: [Skill], seed: Int) -> Source {
  claim never panics
  claim terminates
  claim result.kind == kind and result.is_complete()
  claim result.form == :full and result.inside.is_empty() and result.is_in_form()
  claim result.author() is some(name)
    and if skills.first() is some(:name(case)) { name.case == case }
  claim if skills.first() is some(skill) and skill.fits(kind) { skill.is_tested_by(result) }
  claim every skill in skills {
    if skill.fits(kind) and not needs_name(skill) { skill.is_tested_by(result) }
  }

  claim if skills.has(:punctuate_family_name) {
    Skill.punctuate_family_name.is_tested_by(result)
      or skills.any(skill => skill is :name(case) and case.kind == :ethiopian)
  }

  // A student is never left to work out that a book is a later edition without being told which.
  claim if result.prints(:decoy(:first_edition_year)) { result.prints(:wanted(:edition)) }

  var rng = random.new(seed)
  case = author_case(edit rng, skills)
  full = lay_out(kind, details.draw(edit rng, case))
  var roles = skills.map(skill => skill.role()) + chance_roles(edit rng, kind)
  if roles.has(:decoy(:first_edition_year)) { roles.push(:wanted(:edition)) }

  source = Source { kind, front: kept(full.front, roles), back: kept(full.back, roles) }
  prove every field: Field {
    if full.prints(:wanted(field)) and not field.is_optional() { source.prints(:wanted(field)) }
  }

  prove source.is_complete() and source.prints(:wanted(:author))
  prove every item: Item {
    if source.shows(item) { full.shows(item) }
  }

  prove if source.prints(:decoy(:first_edition_year)) {
    full.prints(:decoy(:first_edition_year)) and roles.has(:decoy(:first_edition_year))
  }

  prove if full.prints(:decoy(:first_edition_year)) { full.prints(:wanted(:edition)) }
  proof cites_author(source, case)
  source
}

// The source that `invent` gives, with a sentence to quote from it.
pub fn invent_to_cite(kind: Kind, skills: [Skill], seed: Int) -> Source {
  claim never panics
  claim terminates
  claim result.kind == kind and result.form == :in_text and result.is_in_form()
  claim result.is_complete()
  claim result.author() == invent(kind, skills, seed).author()
  claim every skill: Skill {
    if skill.task() == :citation
        and skills.first() == skill.counterpart()
        and skill.counterpart().fits(kind) {
      skill.is_tested_by(result)
    }
  }

  // These are the draws that `invent` starts with, so the sentence suits its subject and its pages.
  var rng = random.new(seed)
  case = author_case(edit rng, skills)
  drawn = details.draw(edit rng, case)
  source = invent(kind, skills, seed)
  quoted = to_cite(source, draw_quote(edit rng, kind, drawn))
  prove source.prints(:wanted(:author)) and source.prints(:wanted(:year))
  prove quoted.prints(:wanted(:author)) and quoted.prints(:wanted(:year))
  prove every field: SharedField {
    if source.prints(:wanted(field)) { quoted.prints(:wanted(field)) }
  }

  prove if quoted.author() is some(name) { Skill.name_in_text(name.case).is_tested_by(quoted) }
  quoted
}

proof fn cites_author(source: Source, case: NameCase) {
  require source.form == :full and source.prints(:wanted(:author))
  require every fact: Fact {
    if source.shows(Item { role: :wanted(:author), fact }) {
      fact is :name(name) and name.case == case
    }
  }

  claim case.kind == :ethiopian or Skill.punctuate_family_name.is_tested_by(source)
}

fn needs_name(skill: Skill) -> Bool { skill is :name(_) | :punctuate_family_name }

fn author_case(edit rng: Rng, skills: [Skill]) -> NameCase {
  claim never panics
  claim if skills.first() is some(:name(case)) { result == case }
  claim if skills.first() == :punctuate_family_name { result.kind != :ethiopian }
  claim if skills.has(:punctuate_family_name) {
    result.kind != :ethiopian or skills.has(:name(result))
  }

  first = skills.first_where(needs_name) else return usual_case(edit rng)
  if first is :name(case) { return case }

  // Any family name will do for its punctuation, so one that's asked for as well is preferred.
  cases = NameCase.all.filter(case => case.kind != :ethiopian)
  cases.first_where(case => skills.has(:name(case))) else pick(edit rng, cases)
}

// Some optional facts and distractions for variety, so that a retest doesn't stand alone.
fn chance_roles(edit rng: Rng, kind: Kind) -> List<Role> {
  var roles = List<Role>()
  for field in kind.fields() {
    if rng.chance(0.4) { roles.push(:wanted(field)) }
  }

  for trap in traps_in(kind) {
    if rng.chance(0.55) { roles.push(:decoy(trap)) }
  }

  roles
}

fn kept(lines: [Line], roles: [Role]) -> List<Line> {
  lines.filter(line => {
    item = line.item else return true
    is_always_printed(item.role) or roles.has(item.role)
  })
}

fn is_always_printed(role: Role) -> Bool {
  match role {
    :wanted(field) => not field.is_optional()
    :decoy(trap) => trap is :other_chapter | :advisor | :month
  }
}
