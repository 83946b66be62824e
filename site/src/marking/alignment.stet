// Which words of an answer stand for which field. The searches in align.stet may guess as cleverly
// as they like, since the claims here hold whatever they do.
import text_search
import ../house/style { Part }
import ../sources/traps { Trap }
import ./spellings { find_other_spelling, has_other_spelling }
import ./words { Span, Typed, find_run, has_run, keys_of }
import ./written_names { find_mention, has_misspelling, is_mentioned, is_misspelled }

// What the student put in a field. `unknown` is something that the source doesn't print.
pub type Choice = right | miscopied | lured(Trap) | unknown

pub data Spot { span: Span, choice: Choice }

// Words that belong to no field, and the distraction that they were copied from, if any.
pub data Extra { span: Span, trap: Trap? }

// Whether the answer has the fact's words together anywhere, whatever the punctuation. A person's
// two names may also be in full, and either way round.
pub spec fn is_written(part: Part, typed: Typed) -> Bool {
  if has_run(typed.keys(), keys_of(part.cited())) { return true }
  :name(name) = part.fact else return false
  (first, second) = (text_search.fold(name.first), text_search.fold(name.second))
  has_run(typed.keys(), [first, second]) or has_run(typed.keys(), [second, first])
}

// Whether the answer has the fact in any form that the house allows to count as the right fact.
pub spec fn is_given(part: Part, typed: Typed) -> Bool {
  is_written(part, typed) or match part.fact {
    :name(name) => is_mentioned(name, typed.keys())
    :text(text) => has_other_spelling(text, typed.keys())
  }
}

pub type Alignment {
  pub readonly typed: Typed,
  pub readonly parts: List<Part>,
  pub readonly spots: List<Spot?>,
  pub readonly extras: List<Extra>,
}
  claim @spots.size == @parts.size
  claim every spot in @spots {
    if spot is some(it) { it.span.fits(@typed.words.size) }
  }
  claim every extra in @extras { extra.span.fits(@typed.words.size) }

  // A fact that's written anywhere counts as right, wherever it is.
  claim every i in 0..@parts.size {
    if is_written(@parts[i], @typed) { @spots[i] is some(spot) and spot.choice == :right }
  }

  // So does one in another spelling that the house accepts.
  claim every i in 0..@parts.size {
    if @parts[i].fact is :text(_) and is_given(@parts[i], @typed) {
      @spots[i] is some(spot) and spot.choice == :right
    }
  }

  // One word of a name is enough to find the person, and then only a misspelling makes it wrong.
  claim every i in 0..@parts.size {
    if @parts[i].fact is :name(name) and is_mentioned(name, @typed.keys()) {
      @spots[i] is some(spot)
        and (spot.choice == :right
          or (spot.choice == :miscopied and has_misspelling(name, @typed.words)))
    }
  }

  // No guess makes a fact right that the answer doesn't have.
  claim every i in 0..@parts.size {
    if @spots[i] is some(spot) and spot.choice == :right { is_given(@parts[i], @typed) }
  }

// Whether each field has the right fact, at its span.
pub spec fn Alignment.is_at(self, spans: [Span]) -> Bool {
  spans.size == @spots.size
    and every i, span in spans { @spots[i] == Spot { span, choice: :right } }
}

// Starts with the facts that are written in any accepted spelling, and the people who are
// mentioned.
pub fn Alignment.new(typed: Typed, parts: [Part]) -> Alignment {
  claim result.typed == typed and result.parts == parts and result.extras.is_empty()
  claim every i, part in parts {
    if find_run(typed.keys(), keys_of(part.cited())) is some(span) {
      result.spots[i] == Spot { span, choice: :right }
    }
  }

  spots = parts.map(part => sure_spot(part, typed))
  Alignment { typed, parts, spots, extras: [] }
}

fn sure_spot(part: Part, typed: Typed) -> Spot? {
  claim if find_run(typed.keys(), keys_of(part.cited())) is some(span) { result?.span == span }
  claim (result is not none) == is_given(part, typed)
  claim if result is some(spot) { spot.choice == :right and spot.span.fits(typed.words.size) }

  keys = typed.keys()
  if find_run(keys, keys_of(part.cited())) is some(span) { return Spot { span, choice: :right } }
  found = match part.fact {
    :name(name) => find_mention(name, keys)
    :text(text) => find_other_spelling(text, keys)
  }

  Spot { span: try found, choice: :right }
}

fn is_name_written_out(part: Part, typed: Typed) -> Bool {
  claim result == (part.fact is :name(_) and is_written(part, typed))

  :name(name) = part.fact else return false
  keys = typed.keys()
  (first, second) = (text_search.fold(name.first), text_search.fold(name.second))
  find_run(keys, keys_of(part.cited())) is not none
    or find_run(keys, [first, second]) is not none
    or find_run(keys, [second, first]) is not none
}

// Gives a field its words, unless it has some already.
pub fn Alignment.place(edit self, field: Int, span: Span, choice: Choice) {
  proved require 0 <= field < @parts.size and span.fits(@typed.words.size)
  proved require choice != :right or is_given(@parts[field], @typed)

  if @spots[field] is none { @spots[field] = Spot { span, choice } }
}

// Gives a field other words. A name that was only mentioned may turn out to be misspelled in them.
pub fn Alignment.move(edit self, field: Int, span: Span) {
  proved require 0 <= field < @parts.size and span.fits(@typed.words.size)

  part = @parts[field]
  is_miscopied = part.fact is :name(name)
    and is_misspelled(name, @typed.words[span.start..span.end])
    and not is_name_written_out(part, @typed)

  if edit @spots[field] is some(spot) {
    spot.span = span
    if is_miscopied { spot.choice = :miscopied }
  }
}

pub fn Alignment.add_extra(edit self, span: Span, trap: Trap?) {
  proved require span.fits(@typed.words.size)

  @extras.push(Extra { span, trap })
}

pub fn Alignment.is_in_text(self) -> Bool { @parts.first()?.form == :in_text }

// The positions of the fields that have no words yet.
pub fn Alignment.unplaced(self) -> List<Int> {
  List.filled_by(@parts.size, i => i).filter(i => @spots[i] is none)
}

pub fn Alignment.starts(self) -> List<Int?> { @spots.map(spot => spot?.span.start) }

// Where a field is, if it hasn't `moved` from its place. Where an unknown phrase such as "et al."
// ends is only a guess, so that doesn't count.
pub fn Alignment.settled(self, moved: [Int], field: Int) -> Span? {
  spot = try @spots[field]
  if moved.has(field) or spot.choice == :unknown { none } else { spot.span }
}

// For each word, whether it's still unaccounted for.
pub fn Alignment.free_words(self) -> List<Bool> {
  List.filled_by(@typed.words.size, at => {
    not @spots.any(spot => spot is some(placed) and placed.span.has(at))
      and not @extras.any(extra => extra.span.has(at))
  })
}

// The words' keys, with those that are accounted for left blank, so that no search finds them.
pub fn Alignment.free_keys(self) -> List<Text> {
  is_free = @free_words()
  List.filled_by(is_free.size, at => if is_free[at] { @typed.words[at].key } else { "" })
}
