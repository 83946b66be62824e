// Aligns an answer with a source's fields. The surest matches are made first, and each search sees
// only the words that those before it left. A right fact is found wherever it is. Position only
// chooses between two copies of one, and says which field a wrong fact was meant for.
import ../sources/source { Source }
import ./alignment { Alignment }
import ./calendars { place_mixed_date }
import ./decoys { place_decoys }
import ./house_copy { is_house_copy }
import ./name_spans { find_name, whole_name }
import ./order { misplaced }
import ./page_numbers { is_page_mark }
import ./repeats { settle_repeats, yield_first_copies }
import ./rooms { lone_rooms, room_for }
import ./search
import ./words { Span, Typed, find_run, is_number, keys_of }
import ./wrong_facts { widen_to_joints, widen_wrong_facts }

pub fn align(source: Source, typed: Typed) -> Alignment {
  claim result.typed == typed and result.parts == source.parts()
  claim every spans: List<Span> {
    if is_house_copy(typed, result.parts, spans) {
      result.is_at(spans) and result.extras.is_empty()
    }
  }

  var alignment = Alignment(typed, source.parts())
  prove every spans: List<Span> {
    if is_house_copy(typed, alignment.parts, spans) { alignment.is_at(spans) }
  }

  if is_word_for_word(alignment) { return alignment }

  settle_repeats(edit alignment)
  widen_facts(edit alignment, source)
  place_miscopies(edit alignment)
  place_misspelled_names(edit alignment, source)
  place_decoys(edit alignment, source)
  place_mixed_date(edit alignment, source)
  widen_to_joints(edit alignment)
  yield_first_copies(edit alignment)
  place_unknowns(edit alignment)
  widen_wrong_facts(edit alignment)
  for span in search.leftovers(alignment, false) { alignment.add_extra(span, none) }

  alignment
}

// Then there's nothing to guess, and no search gets the chance to take "and" for an editor, Andy.
fn is_word_for_word(alignment: Alignment) -> Bool {
  keys = alignment.typed.keys()
  search.has_only_style_words(alignment)
    and alignment.parts.all(part => find_run(keys, keys_of(part.cited())) is not none)
}

// This comes before the search for miscopies, which could take half of a name for part of a title.
fn widen_facts(edit alignment: Alignment, source: Source) {
  for i in 0..alignment.parts.size {
    spot = alignment.spots[i] else continue
    whole = match alignment.parts[i].fact {
      :name(name) => whole_name(alignment, source, name, spot.span)
      :text(text) => search.with_longer_spelling(alignment, i, spot.span, text)
    }

    alignment.move(i, whole)
  }
}

fn place_miscopies(edit alignment: Alignment) {
  for i in alignment.unplaced() {
    :text(text) = alignment.parts[i].fact else continue
    span = search.find_miscopy(alignment.typed.words, alignment.free_keys(), text) else continue
    alignment.place(i, span, :miscopied)
  }
}

fn place_misspelled_names(edit alignment: Alignment, source: Source) {
  for i in alignment.unplaced() {
    :name(name) = alignment.parts[i].fact else continue
    span = find_name(alignment, source, name) else continue
    if not search.is_chance_likeness(alignment, source, span, :name(name), [i]) {
      alignment.place(i, span, :miscopied)
    }
  }
}

// Words that are on neither page are taken as an attempt at the field whose place they're in. A
// field takes them all if it's the only one that's lacking there, and otherwise one phrase.
fn place_unknowns(edit alignment: Alignment) {
  moved = misplaced(alignment.starts())
  for (i, room) in lone_rooms(alignment) {
    runs = search.leftovers(alignment, false).filter(run => room.has(run.start))
    first = runs.first() else continue
    alignment.place(i, first.through(runs[runs.size - 1]), :unknown)
  }

  for i in alignment.unplaced() {
    room = room_for(alignment, moved, i)
    wants_number = is_number(alignment.parts[i].cited())
    attempt = search.leftovers(alignment, true).first_where(span => {
      room.has(span.start)
        and is_number(alignment.typed.words[span.start].key) == wants_number
        and (alignment.parts[i].field == :page or not is_given_as_page(alignment, span))
    })

    if attempt is some(span) { alignment.place(i, span, :unknown) }
  }
}

fn is_given_as_page(alignment: Alignment, span: Span) -> Bool {
  proved require span.fits(alignment.typed.words.size)

  words = alignment.typed.words
  alignment.is_in_text()
    and span.start > 0
    and is_page_mark(words[span.start - 1], words[span.start])
}
