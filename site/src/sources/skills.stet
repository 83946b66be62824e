// A skill is one specific thing that a student can get wrong, and that a later source can retest.
import json { Json }
import ../house/names { NameCase }
import ../house/style { Field, Kind }
import ./layouts { can_print }
import ./source { Item, Role, Source }
import ./traps { Trap }

pub type Skill =
  | find(Field)
  | avoid(Trap)
  | name(NameCase)
  | order(Field)
  | punctuate(Field)
  | punctuate_family_name

pub Skill is Json

// The four things that are marked apart from each other.
pub table Strand | label: Str {
  facts          | "Facts"
  names          | "Names"
  order          | "Order"
  punctuation    | "Punctuation"
}

pub table Skill.strand(self) -> Strand {
  :find(_) or :avoid(_)                   => :facts
  :name(_)                                => :names
  :order(_)                               => :order
  :punctuate(_) or :punctuate_family_name => :punctuation
}

pub fn Skill.label(self) -> Text {
  match self {
    :find(field) => "Finding the {field.label.lower_ascii()}"
    :avoid(trap) => "Passing over the {trap.label}"
    :name(case) => case.label
    :order(:pages) => "Where the pages go"
    :order(field) => "Where the {field.label.lower_ascii()} goes"
    :punctuate(field) => "Punctuating the {field.label.lower_ascii()}"
    :punctuate_family_name => "Punctuating a family name"
  }
}

// What a source has to print for this skill to come up.
pub fn Skill.role(self) -> Role {
  match self {
    :find(field) | :order(field) | :punctuate(field) => :wanted(field)
    :avoid(trap) => :decoy(trap)
    :name(_) | :punctuate_family_name => :wanted(:author)
  }
}

pub fn Skill.fits(self, kind: Kind) -> Bool { can_print(kind, @role()) }

// Whether someone who cites this source has to use the skill.
pub fn Skill.is_tested_by(self, source: Source) -> Bool {
  match self {
    :name(case) => source.lines().any(line => line.item is some(item) and is_cited(item, case))
    :punctuate_family_name => source.reference().any(part => part.has_initial())
    else => source.prints(@role())
  }
}

fn is_cited(item: Item, case: NameCase) -> Bool {
  item.role is :wanted(_) and item.fact is :name(name) and name.case == case
}
