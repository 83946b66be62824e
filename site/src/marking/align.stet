// Aligns an answer with a source's fields. Each pass sees only the words that those before it left,
// so their order decides the marks, and the surest matches are made first. A right fact is found
// wherever it is. Position only chooses between two copies of one, and says which field a wrong
// fact was meant for.
import ../sources/source { Source }
import ./alignment { Alignment }
import ./calendars { place_mixed_date }
import ./decoys { place_decoys }
import ./house_copy { is_house_copy }
import ./name_spans { find_name, whole_name }
import ./order { misplaced }
import ./page_numbers { is_page_mark }
import ./repeats { settle_repeats, yield_first_copies }
import ./rooms { lone_rooms, room_for }
import ./search
import ./words { Span, Typed, find_run, is_number, keys_of }
import ./wrong_facts { give_rest_to_wrong_facts, stretch_miscopies_to_joints }

pub fn align(source: Source, typed: Typed) -> Alignment {
  claim result.typed == typed and result.parts == source.parts()
  claim every spans: List<Span> {
    if is_house_copy(typed, result.parts, spans) {
      result.is_at(spans) and result.extras.is_empty()
    }
  }

  var alignment = Alignment(typed, source.parts())
  prove every spans: List<Span> {
    if is_house_copy(typed, alignment.parts, spans) { alignment.is_at(spans) }
  }

  if is_word_for_word(alignment) { return alignment }

  // Right facts come first. One that's given twice is settled before it's completed, since the
  // words that complete it are those beside the copy that's chosen.
  settle_repeats(edit alignment)
  complete_found_facts(edit alignment, source)

  // Miscopies come next, or they could take half of a name for part of a title. A misspelled name
  // needs just one like word, which may be part of a miscopied title, so names wait for the rest.
  place_miscopies(edit alignment)
  place_misspelled_names(edit alignment, source)

  // A distraction only stands for a fact that's still lacking, so it follows every search for the
  // fact itself. "Sene" and "E.C." only go with the right year if the Ethiopian year has left them.
  place_decoys(edit alignment, source)
  place_mixed_date(edit alignment, source)

  // A fact that's lacking now takes what's in its place. Before that, a miscopy keeps the words on
  // its own side of the house's marks, and a repeated fact gives up the copy that's in that place.
  stretch_miscopies_to_joints(edit alignment)
  yield_first_copies(edit alignment)
  place_unknowns(edit alignment)

  // Only words that no lacking fact wanted are the rest of a wrong fact, and any others are extra.
  give_rest_to_wrong_facts(edit alignment)
  for span in search.free_runs(alignment) { alignment.add_extra(span, none) }

  alignment
}

// Whether the answer has each fact as the house cites it, and nothing more but the style's words.
// No search is then run, since one could take such a word for a misspelled name on the source.
fn is_word_for_word(alignment: Alignment) -> Bool {
  keys = alignment.typed.keys()
  search.has_only_style_words(alignment)
    and alignment.parts.all(part => find_run(keys, keys_of(part.cited())) is not none)
}

// A name may have been found by one word, and a degree by its letters. This gives each the rest.
fn complete_found_facts(edit alignment: Alignment, source: Source) {
  for i in 0..alignment.parts.size {
    spot = alignment.spots[i] else continue
    whole = match alignment.parts[i].fact {
      :name(name) => whole_name(alignment, source, name, spot.span)
      :text(text) => search.with_longer_spelling(alignment, i, spot.span, text)
    }

    alignment.move(i, whole)
  }
}

fn place_miscopies(edit alignment: Alignment) {
  for i in alignment.unplaced() {
    :text(text) = alignment.parts[i].fact else continue
    span = search.find_miscopy(alignment.typed.words, alignment.free_keys(), text) else continue
    alignment.place(i, span, :miscopied)
  }
}

fn place_misspelled_names(edit alignment: Alignment, source: Source) {
  for i in alignment.unplaced() {
    :name(name) = alignment.parts[i].fact else continue
    span = find_name(alignment, source, name) else continue
    if not search.is_chance_likeness(alignment, source, span, :name(name), [i]) {
      alignment.place(i, span, :miscopied)
    }
  }
}

// Words that are on neither page are taken as an attempt at the field whose place they're in. A
// field takes them all if it's the only one that's lacking there, and otherwise one phrase.
fn place_unknowns(edit alignment: Alignment) {
  moved = misplaced(alignment.starts())
  for (i, room) in lone_rooms(alignment) {
    runs = search.free_runs(alignment).filter(run => room.has(run.start))
    first = runs.first() else continue
    alignment.place(i, first.through(runs[runs.size - 1]), :unknown)
  }

  for i in alignment.unplaced() {
    room = room_for(alignment, moved, i)
    wants_number = is_number(alignment.parts[i].cited())
    attempt = search.free_phrases(alignment).first_where(span => {
      room.has(span.start)
        and is_number(alignment.typed.words[span.start].key) == wants_number
        and (alignment.parts[i].field == :page or not is_given_as_page(alignment, span))
    })

    if attempt is some(span) { alignment.place(i, span, :unknown) }
  }
}

fn is_given_as_page(alignment: Alignment, span: Span) -> Bool {
  proved require span.fits(alignment.typed.words.size)

  words = alignment.typed.words
  alignment.is_in_text()
    and span.start > 0
    and is_page_mark(words[span.start - 1], words[span.start])
}
