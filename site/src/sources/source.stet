// A source is the pages that the student sees. There's no separate answer key: the right answer is
// read off those pages, so it can't ask for anything that they don't show.
import ../house/names { Name }
import ../house/style { Fact, Field, Form, Kind, Part, text_fields }
import ./traps { Trap, text_traps, traps_in }

// Why a fact is on the page.
pub type Role = wanted(Field) | decoy(Trap)

pub data Item { role: Role, fact: Fact }

// How a line is typeset.
pub type Look =
  | series
  | heading
  | title
  | subtitle
  | byline
  | credit
  | statement
  | emblem
  | imprint
  | small_print
  | contents
  | marked_entry
  | masthead
  | issue
  | summary
  | signature
  | stamp
  | reader
  | quotation
  | folio

// A line prints at most one fact, between some plain words. If it `runs_on`, the next line is
// printed straight after it, as a year is after its month.
pub data Line {
  look: Look,
  before: Text = "",
  item: Item? = none,
  after: Text = "",
  runs_on: Bool = false,
}

pub fn Line.has(self, role: Role) -> Bool { @item is some(item) and item.role == role }

// `form` says what the student has to write for it, which is what its facts' roles are about.
// Only one that's cited in the text has an `inside` page.
pub data Source {
  kind: Kind,
  front: List<Line>,
  back: List<Line>,
  inside: List<Line> = [],
  form: Form = :full,
}

pub fn Source.fields(self) -> List<Field> {
  if @form == :in_text { text_fields } else { @kind.fields() }
}

pub fn Source.lines(self) -> List<Line> { @front + @back + @inside }

pub fn Source.prints(self, role: Role) -> Bool {
  @front.any(line => line.has(role))
    or @back.any(line => line.has(role))
    or @inside.any(line => line.has(role))
}

pub fn Source.shows(self, item: Item) -> Bool {
  @front.any(line => line.item == item)
    or @back.any(line => line.item == item)
    or @inside.any(line => line.item == item)
}

pub fn Source.items(self) -> List<Item> { @lines().filter_map(line => line.item) }

// The distractions that it prints.
pub fn Source.traps(self) -> List<Trap> {
  (traps_in(@kind) + text_traps).filter(trap => @prints(:decoy(trap)))
}

// Whether it has no distraction that's only the other form's.
pub spec fn Source.is_in_form(self) -> Bool {
  every trap: Trap {
    if @prints(:decoy(trap)) {
      if @form == :full {
        not text_traps.has(trap)
      } else {
        text_traps.has(trap) or trap.is_shared()
      }
    }
  }
}

// Whether the pages have every fact that its reference or citation can't do without.
pub fn Source.is_complete(self) -> Bool {
  @fields().all(field => field.is_optional() or @prints(:wanted(field)))
}

pub fn Source.fact_for(self, field: Field) -> Fact? {
  claim (result is not none) == @prints(:wanted(field))
  claim if result is some(fact) { @shows(Item { role: :wanted(field), fact }) }

  line = try @lines().first_where(line => line.has(:wanted(field)))
  line.item?.fact
}

pub fn Source.author(self) -> Name? {
  claim if result is some(name) {
    @parts().first() == Part { field: :author, fact: :name(name), form: @form }
  }

  some(:name(name)) = @fact_for(:author) else return none
  name
}

// The parts of the right answer, in the house order and the source's form.
pub fn Source.parts(self) -> List<Part> {
  claim every part in result { part.form == @form and @fact_for(part.field) == part.fact }
  claim every part in result { @shows(Item { role: :wanted(part.field), fact: part.fact }) }
  claim result.map(part => part.field) == @fields().filter(field => @prints(:wanted(field)))

  var parts = List<Part>()
  for field in @fields() {
    if @fact_for(field) is some(fact) { parts.push(Part { field, fact, form: @form }) }
  }

  parts
}

// The names whose kinds are stated beside the source. Those of bystanders are there too, so that
// the list doesn't give away whom to cite.
pub fn Source.names(self) -> List<Name> {
  claim every line in @lines() {
    if line.item is some(item) and item.fact is :name(name) { result.has(name) }
  }

  var names = List<Name>()
  for line in @lines() {
    if line.item is some(item) and item.fact is :name(name) and not names.has(name) {
      names.push(name)
    }
  }

  names
}
