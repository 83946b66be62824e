// A skill is one specific thing that a student can get wrong, and that a later source can retest.
import json { Json }
import ../house/names { NameCase }
import ../house/style { Field, Kind }
import ./layouts { can_print }
import ./source { Item, Role, Source }
import ./traps { Trap, text_traps }

// What a student can be asked to do with a source.
pub type Task = reference | citation | filing
pub Task is Json

pub table Task.next(self) -> Task {
  :reference => :citation
  :citation  => :filing
  :filing    => :reference
}

// A field that both forms have. Each form places and punctuates it in its own way.
pub type SharedField = Field where it is :author | :coauthor | :year

// Only a citation has a page, so the page's skills need no cases of their own.
pub type Skill =
  | find(Field)
  | avoid(Trap)
  | name(NameCase)
  | order(Field)
  | punctuate(Field)
  | punctuate_family_name
  | name_in_text(NameCase)
  | order_in_text(SharedField)
  | punctuate_in_text(SharedField)
  | name_in_filing(NameCase)
  | file_by_year
  | file_alphabetically

pub Skill is Json

// The four things that are marked apart from each other.
pub table Strand | label: Str {
  facts          | "Facts"
  names          | "Names"
  order          | "Order"
  punctuation    | "Punctuation"
}

pub table Skill.strand(self) -> Strand {
  :find(_) or :avoid(_)                              => :facts
  :name(_) or :name_in_text(_) or :name_in_filing(_) => :names
  :order(_) or :order_in_text(_) or :file_by_year or :file_alphabetically => :order
  :punctuate(_) or :punctuate_family_name or :punctuate_in_text(_) => :punctuation
}

// The task that the skill brings when it's retested or practised.
pub fn Skill.task(self) -> Task {
  match self {
    :name_in_text(_) | :order_in_text(_) | :punctuate_in_text(_) => :citation
    :find(:page) | :order(:page) | :punctuate(:page) => :citation
    :avoid(trap) if text_traps.has(trap) => :citation
    :name_in_filing(_) | :file_by_year | :file_alphabetically => :filing
    else => :reference
  }
}

// A citation also marks finding the authors and the year, and passing over their distractions.
pub fn Skill.is_marked_in(self, task: Task) -> Bool {
  is_shared = match self {
    :find(field) => SharedField.of(field) is not none
    :avoid(trap) => trap.is_shared()
    else => false
  }

  task == @task() or (task == :citation and is_shared)
}

// Every task starts from a reference's pages. This is the reference's skill that needs the same of
// them.
pub fn Skill.counterpart(self) -> Skill {
  claim result.task() == :reference and if @task() == :reference { result == self }

  match self {
    :name_in_text(case) | :name_in_filing(case) => :name(case)
    :order_in_text(field) | :punctuate_in_text(field) => :find(field)
    :avoid(:page_range) => :find(:pages)
    :avoid(:book_editor) => :find(:editor)
    else => if @task() == :reference { self } else { :find(:author) }
  }
}

pub fn Skill.label(self) -> Text {
  match self {
    :find(field) => "Finding the {field.label.lower_ascii()}"
    :avoid(trap) => "Passing over the {trap.label}"
    :name(case) => case.label
    :order(:pages) => "Where the pages go"
    :order(:page) => "{placing(:page)}, in the text"
    :punctuate(:page) => "{punctuating(:page)}, in the text"
    :order(field) => placing(field)
    :punctuate(field) => punctuating(field)
    :punctuate_family_name => "Punctuating a family name"
    :name_in_text(case) => "{case.label}, in the text"
    :order_in_text(field) => "{placing(field)}, in the text"
    :punctuate_in_text(field) => "{punctuating(field)}, in the text"
    :name_in_filing(case) => "{case.label}, in filing"
    :file_by_year => "Filing by year"
    :file_alphabetically => "Filing alphabetically"
  }
}

fn placing(field: Field) -> Text { "Where the {field.label.lower_ascii()} goes" }

fn punctuating(field: Field) -> Text { "Punctuating the {field.label.lower_ascii()}" }

// What a source has to print for this skill to come up.
pub fn Skill.role(self) -> Role {
  match self {
    :find(field) | :order(field) | :punctuate(field) => :wanted(field)
    :order_in_text(field) | :punctuate_in_text(field) => :wanted(field)
    :avoid(trap) => :decoy(trap)
    :name(_) | :name_in_text(_) | :punctuate_family_name => :wanted(:author)
    :name_in_filing(_) | :file_by_year | :file_alphabetically => :wanted(:author)
  }
}

// Whether the reference for a source of this kind can test the skill.
pub fn Skill.fits(self, kind: Kind) -> Bool { @task() == :reference and can_print(kind, @role()) }

// Whether someone who cites this source has to use the skill.
pub fn Skill.is_tested_by(self, source: Source) -> Bool {
  task = if source.form == :in_text { Task.citation } else { :reference }
  @is_marked_in(task) and match self {
    :name(case) | :name_in_text(case) =>
      source.lines().any(line => line.item is some(item) and is_cited(item, case))
    :punctuate_family_name => source.parts().any(part => part.has_initial())
    else => source.prints(@role())
  }
}

fn is_cited(item: Item, case: NameCase) -> Bool {
  item.role is :wanted(_) and item.fact is :name(name) and name.case == case
}
