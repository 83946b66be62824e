// Aligns an answer with a source's fields. The surest matches are made first, and each search sees
// only the words that those before it left. A right fact is found wherever it is. Position only
// chooses between two copies of one, and says which field a wrong fact was meant for.
import ../house/style { Fact }
import ../sources/source { Source }
import ../sources/traps { Trap }
import ./alignment { Alignment }
import ./calendars { place_mixed_date }
import ./degrees { ends_other_letters, with_masters }
import ./eras { era_keys }
import ./house_copy { is_house_copy }
import ./name_spans { find_name, whole_name }
import ./order { misplaced }
import ./page_numbers { find_page_rival, is_page_mark }
import ./repeats { settle_repeats, yield_first_copies }
import ./rooms { lone_rooms, room_for }
import ./search
import ./spellings { longest_spelling }
import ./words { Span, Typed, find_run, is_number, is_one_letter, keys_of, style_words }
import ./wrong_facts { is_in_miscopy, widen_to_joints, widen_wrong_facts }

pub fn align(source: Source, typed: Typed) -> Alignment {
  claim result.typed == typed and result.parts == source.parts()
  claim every spans: List<Span> {
    if is_house_copy(typed, result.parts, spans) {
      result.is_at(spans) and result.extras.is_empty()
    }
  }

  var alignment = Alignment(typed, source.parts())
  prove every spans: List<Span> {
    if is_house_copy(typed, alignment.parts, spans) { alignment.is_at(spans) }
  }

  if is_word_for_word(alignment) { return alignment }

  settle_repeats(edit alignment)
  widen_facts(edit alignment, source)
  place_miscopies(edit alignment)
  place_misspelled_names(edit alignment, source)
  place_decoys(edit alignment, source)
  place_mixed_date(edit alignment, source)
  widen_to_joints(edit alignment)
  yield_first_copies(edit alignment)
  place_unknowns(edit alignment)
  widen_wrong_facts(edit alignment)
  for span in search.leftovers(alignment, false) { alignment.add_extra(span, none) }

  alignment
}

// Then there's nothing to guess, and no search gets the chance to take "and" for an editor, Andy.
fn is_word_for_word(alignment: Alignment) -> Bool {
  keys = alignment.typed.keys()
  search.has_only_style_words(alignment)
    and alignment.parts.all(part => find_run(keys, keys_of(part.cited())) is not none)
}

// This comes before the search for miscopies, which could take half of a name for part of a title.
fn widen_facts(edit alignment: Alignment, source: Source) {
  for i in 0..alignment.parts.size {
    spot = alignment.spots[i] else continue
    whole = match alignment.parts[i].fact {
      :name(name) => whole_name(alignment, source, name, spot.span)
      :text(text) => search.with_longer_spelling(alignment, i, spot.span, text)
    }

    alignment.move(i, whole)
  }
}

fn place_miscopies(edit alignment: Alignment) {
  for i in alignment.unplaced() {
    :text(text) = alignment.parts[i].fact else continue
    span = search.find_miscopy(alignment.typed.words, alignment.free_keys(), text) else continue
    alignment.place(i, span, :miscopied)
  }
}

fn place_misspelled_names(edit alignment: Alignment, source: Source) {
  for i in alignment.unplaced() {
    :name(name) = alignment.parts[i].fact else continue
    span = find_name(alignment, source, name) else continue
    if not is_chance_likeness(alignment, source, span, :name(name), [i]) {
      alignment.place(i, span, :miscopied)
    }
  }
}

// One word can be like `fact` by chance, as "Adam" is like "Adama". Where just one fact is lacking,
// it's part of that wrong fact, unless it's all that's there and that's one of the `fields` that
// `fact` could stand for.
fn is_chance_likeness(
  alignment: Alignment,
  source: Source,
  span: Span,
  fact: Fact,
  fields: [Int],
) -> Bool {
  proved require span.fits(alignment.typed.words.size)

  if not is_one_like_word(alignment, source, span, fact) { return false }
  (field, room) = lone_rooms(alignment).first_where(it => it.1.has(span.start)) else return false
  if not fields.has(field) { return true }
  own = keys_of(alignment.parts[field].fact.printed()).filter(key => not style_words.has(key))
  for at, key in alignment.free_keys() {
    if room.has(at) and not span.has(at) and (own.has(key) or search.is_from_nowhere(source, key)) {
      return true
    }
  }

  false
}

fn is_one_like_word(alignment: Alignment, source: Source, span: Span, fact: Fact) -> Bool {
  proved require span.fits(alignment.typed.words.size)

  initials = keys_of(fact.printed()).map(key => key.first_chars(1))
  keys = alignment.free_keys()[span.start..span.end]
    .filter(key => not is_one_letter(key) or initials.has(key))
  keys is [likeness] and search.is_from_nowhere(source, likeness)
}

// A distraction that the answer cites.
data Decoy { span: Span, trap: Trap, fact: Fact }

// A distraction takes the place of the fact that it rivals, or is an extra if that's there too.
// Those that stand in such a fact's own place have the first claim to it.
fn place_decoys(edit alignment: Alignment, source: Source) {
  moved = misplaced(alignment.starts())
  var elsewhere = List<Decoy>()
  for decoy in cited_decoys(alignment, source) {
    in_place = displaced_fields(alignment, decoy)
      .first_where(i => room_for(alignment, moved, i).has(decoy.span.start))

    match in_place {
      some(i) => alignment.place(i, decoy.span, :lured(decoy.trap))
      none => elsewhere.push(decoy)
    }
  }

  for decoy in elsewhere {
    match displaced_fields(alignment, decoy).first() {
      some(i) => alignment.place(i, decoy.span, :lured(decoy.trap))
      none => alignment.add_extra(decoy.span, decoy.trap)
    }
  }
}

// These are in the answer's order.
fn cited_decoys(alignment: Alignment, source: Source) -> List<Decoy> {
  claim every decoy in result { decoy.span.fits(alignment.typed.words.size) }

  // Each one's words are set aside in a copy, so that no word is taken for two.
  var rest = copy alignment, found = List<Decoy>()
  for line in source.lines() {
    item = line.item else continue
    :decoy(trap) = item.role else continue
    is_pages = trap is :pdf_counter | :page_range
    core = match item.fact {
      :text(text) if is_pages => find_page_rival(rest, trap, text)
      :name(name) => find_name(rest, source, name)
      :text(text) => search.find_copy(rest.typed.words, rest.free_keys(), text)
    }

    decoy = Decoy { span: core else continue, trap, fact: item.fact }
    fields = displaced_fields(alignment, decoy)
    if is_chance_likeness(alignment, source, decoy.span, item.fact, fields) { continue }
    if is_one_like_word(rest, source, decoy.span, item.fact) and is_in_miscopy(rest, decoy.span) {
      continue
    }

    keys = rest.free_keys()
    if trap == :earlier_degree and ends_other_letters(keys, decoy.span) { continue }
    label = keys_of("{line.before} {line.after}")
    span = match trap {
      :pdf_counter | :page_range => decoy.span
      :earlier_degree =>
        with_masters(keys, longest_spelling(item.fact.in_reference(), keys, decoy.span))
      :ethiopian_year => search.with_label(rest, decoy.span, label + copy era_keys)
      else => search.with_label(rest, decoy.span, label)
    }

    rest.add_extra(span, trap)
    found.push(Decoy { ..decoy, span })
  }

  found.sorted_by(decoy => decoy.span.start)
}

// The fields with no words yet that the distraction could stand for, with the likeliest first.
fn displaced_fields(alignment: Alignment, decoy: Decoy) -> List<Int> {
  claim never panics
  claim every i in result { 0 <= i < alignment.parts.size }

  alike = alignment.unplaced().filter(i => are_alike(alignment.parts[i].fact, decoy.fact))
  decoy.trap.rivals().filter_map(rival => alike.first_where(i => alignment.parts[i].field == rival))
}

fn are_alike(one: Fact, other: Fact) -> Bool {
  (one is :name(_)) == (other is :name(_))
    and is_number(one.in_reference()) == is_number(other.in_reference())
}

// Words that are on neither page are taken as an attempt at the field whose place they're in. A
// field takes them all if it's the only one that's lacking there, and otherwise one phrase.
fn place_unknowns(edit alignment: Alignment) {
  moved = misplaced(alignment.starts())
  for (i, room) in lone_rooms(alignment) {
    runs = search.leftovers(alignment, false).filter(run => room.has(run.start))
    first = runs.first() else continue
    alignment.place(i, first.through(runs[runs.size - 1]), :unknown)
  }

  for i in alignment.unplaced() {
    room = room_for(alignment, moved, i)
    wants_number = is_number(alignment.parts[i].cited())
    attempt = search.leftovers(alignment, true).first_where(span => {
      room.has(span.start)
        and is_number(alignment.typed.words[span.start].key) == wants_number
        and (alignment.parts[i].field == :page or not is_given_as_page(alignment, span))
    })

    if attempt is some(span) { alignment.place(i, span, :unknown) }
  }
}

fn is_given_as_page(alignment: Alignment, span: Span) -> Bool {
  proved require span.fits(alignment.typed.words.size)

  words = alignment.typed.words
  alignment.is_in_text()
    and span.start > 0
    and is_page_mark(words[span.start - 1], words[span.start])
}
