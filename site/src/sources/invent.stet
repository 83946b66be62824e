// Invents a source that tests the skills that it's asked to.
import random { Rng }
import ../house/names { NameCase }
import ../house/style { Kind }
import ./details
import ./layouts { lay_out }
import ./people { usual_case }
import ./skills { Skill }
import ./source { Line, Role, Source }
import ./traps { traps_in }

// The same arguments always give the same source. There's one first author, so where `skills` has
// several kinds of name, the earliest is the one that's tested.
pub fn invent(kind: Kind, skills: [Skill], seed: Int) -> Source {
  claim never panics
  claim terminates
  claim result.kind == kind and result.is_complete()
  claim if skills.first() is some(skill) and skill.fits(kind) { skill.is_tested_by(result) }
  claim every skill in skills {
    if skill.fits(kind) and skill is not :name(_) { skill.is_tested_by(result) }
  }

  // A student is never left to work out that a book is a later edition without being told which.
  claim if result.prints(:decoy(:first_edition_year)) { result.prints(:wanted(:edition)) }

  var rng = random.new(seed)
  case = asked_case(skills) else usual_case(edit rng)
  full = lay_out(kind, details.draw(edit rng, case))
  var roles = skills.map(skill => skill.role()) + chance_roles(edit rng, kind)
  if roles.has(:decoy(:first_edition_year)) { roles.push(:wanted(:edition)) }

  Source { kind, front: kept(full.front, roles), back: kept(full.back, roles) }
}

fn asked_case(skills: [Skill]) -> NameCase? {
  :name(case) = try skills.first_where(skill => skill is :name(_)) else return none
  case
}

// Some optional facts and distractions for variety, so that a retest doesn't stand alone.
fn chance_roles(edit rng: Rng, kind: Kind) -> List<Role> {
  var roles = List<Role>()
  for field in kind.fields() {
    if rng.chance(0.4) { roles.push(:wanted(field)) }
  }

  for trap in traps_in(kind) {
    if rng.chance(0.55) { roles.push(:decoy(trap)) }
  }

  roles
}

fn kept(lines: [Line], roles: [Role]) -> List<Line> {
  lines.filter(line => {
    item = line.item else return true
    is_always_printed(item.role) or roles.has(item.role)
  })
}

fn is_always_printed(role: Role) -> Bool {
  match role {
    :wanted(field) => not field.is_optional()
    :decoy(trap) => trap is :other_chapter | :advisor | :month
  }
}
