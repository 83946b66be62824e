// Which words of an answer stand for which field. The searches in align.stet may guess as cleverly
// as they like, since the claims here hold whatever they do.
import ../house/style { Fact, Part }
import ../sources/traps { Trap }
import ./words { Span, Typed, find_run, has_run, keys_of }

// What the student put in a field. `unknown` is something that the source doesn't print.
pub type Choice = right | miscopied | lured(Trap) | unknown

pub data Spot { span: Span, choice: Choice }

// Words that belong to no field, and the distraction that they were copied from, if any.
pub data Extra { span: Span, trap: Trap? }

// Whether the answer has the fact's words together anywhere, whatever the punctuation.
pub spec fn is_written(fact: Fact, typed: Typed) -> Bool {
  has_run(typed.keys(), keys_of(fact.cited()))
}

pub type Alignment {
  pub readonly typed: Typed,
  pub readonly parts: List<Part>,
  pub readonly spots: List<Spot?>,
  pub readonly extras: List<Extra>,
}
  claim @spots.size == @parts.size

  // A fact that's written anywhere counts as right, wherever it is.
  claim every i in 0..@parts.size {
    if is_written(@parts[i].fact, @typed) { @spots[i] is some(spot) and spot.choice == :right }
  }

// Starts with the facts that are written word for word.
pub fn Alignment.new(typed: Typed, parts: [Part]) -> Alignment {
  claim result.typed == typed and result.parts == parts

  spots = parts.map(part => exact_spot(part.fact, typed))
  Alignment { typed, parts, spots, extras: [] }
}

fn exact_spot(fact: Fact, typed: Typed) -> Spot? {
  Spot { span: try find_run(typed.keys(), keys_of(fact.cited())), choice: :right }
}

// Gives a field its words, unless it has some already.
pub fn Alignment.place(edit self, field: Int, span: Span, choice: Choice) {
  if @spots[field] is none { @spots[field] = Spot { span, choice } }
}

pub fn Alignment.stretch(edit self, field: Int, span: Span) {
  if edit @spots[field] is some(spot) { spot.span = span }
}

pub fn Alignment.add_extra(edit self, span: Span, trap: Trap?) {
  @extras.push(Extra { span, trap })
}

// The positions of the fields that have no words yet.
pub fn Alignment.unplaced(self) -> List<Int> {
  List.filled_by(@parts.size, i => i).filter(i => @spots[i] is none)
}

pub fn Alignment.starts(self) -> List<Int?> { @spots.map(spot => spot?.span.start) }

// For each word, whether it's still unaccounted for.
pub fn Alignment.free_words(self) -> List<Bool> {
  List.filled_by(@typed.words.size, at => {
    not @spots.any(spot => spot is some(placed) and placed.span.has(at))
      and not @extras.any(extra => extra.span.has(at))
  })
}

// The words' keys, with those that are accounted for left blank, so that no search finds them.
pub fn Alignment.free_keys(self) -> List<Text> {
  is_free = @free_words()
  List.filled_by(is_free.size, at => if is_free[at] { @typed.words[at].key } else { "" })
}
