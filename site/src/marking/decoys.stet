// Finds the distractions that an answer cites, and the facts that they were taken for.
import ../house/style { Fact }
import ../sources/source { Line, Source }
import ../sources/traps { Trap }
import ./alignment { Alignment }
import ./degrees { ends_other_letters, with_masters }
import ./eras { era_keys }
import ./name_spans { find_name }
import ./order { misplaced }
import ./page_numbers { find_page_rival }
import ./rooms { room_for }
import ./search { find_copy, is_chance_likeness, is_one_like_word, trimmed }
import ./spellings { longest_spelling }
import ./words { Span, is_number, keys_of }
import ./wrong_facts { is_in_miscopy }

// A distraction that the answer cites.
data Decoy { span: Span, trap: Trap, fact: Fact }

// A distraction takes the place of the fact that it rivals, or is an extra if that's there too.
// Those that stand in such a fact's own place have the first claim to it.
pub fn place_decoys(edit alignment: Alignment, source: Source) {
  moved = misplaced(alignment.starts())
  var elsewhere = List<Decoy>()
  for decoy in cited_decoys(alignment, source) {
    in_place = displaced_fields(alignment, decoy)
      .first_where(i => room_for(alignment, moved, i).has(decoy.span.start))

    match in_place {
      some(i) => alignment.place(i, decoy.span, :lured(decoy.trap))
      none => elsewhere.push(decoy)
    }
  }

  for decoy in elsewhere {
    match displaced_fields(alignment, decoy).first() {
      some(i) => alignment.place(i, decoy.span, :lured(decoy.trap))
      none => alignment.add_extra(decoy.span, decoy.trap)
    }
  }
}

// These are in the answer's order.
fn cited_decoys(alignment: Alignment, source: Source) -> List<Decoy> {
  claim every decoy in result { decoy.span.fits(alignment.typed.words.size) }

  // Each one's words are set aside in a copy, so that no word is taken for two.
  var rest = copy alignment, found = List<Decoy>()
  for line in source.lines() {
    item = line.item else continue
    :decoy(trap) = item.role else continue
    core = find_decoy(rest, source, trap, item.fact) else continue
    decoy = Decoy { span: core, trap, fact: item.fact }
    if is_coincidence(alignment, rest, source, decoy) { continue }

    span = whole_decoy(rest, line, decoy)
    rest.add_extra(span, trap)
    found.push(Decoy { ..decoy, span })
  }

  found.sorted_by(decoy => decoy.span.start)
}

fn find_decoy(alignment: Alignment, source: Source, trap: Trap, fact: Fact) -> Span? {
  claim if result is some(span) { span.fits(alignment.typed.words.size) }

  match (trap, fact) {
    (_, :name(name)) => find_name(alignment, source, name)
    (:pdf_counter | :page_range, :text(text)) => find_page_rival(alignment, trap, text)
    (:earlier_degree, :text(text)) => {
      keys = alignment.free_keys()
      span = try find_copy(alignment.typed.words, keys, text)
      if ends_other_letters(keys, span) { none } else { span }
    }
    (_, :text(text)) => find_copy(alignment.typed.words, alignment.free_keys(), text)
  }
}

// Whether what was found is one word that's only like the distraction, and is part of a wrong fact
// or a miscopy. `rest` is the alignment with the distractions so far set aside.
fn is_coincidence(alignment: Alignment, rest: Alignment, source: Source, decoy: Decoy) -> Bool {
  proved require decoy.span.fits(alignment.typed.words.size)
  proved require decoy.span.fits(rest.typed.words.size)

  is_chance_likeness(alignment, source, decoy.span, decoy.fact, displaced_fields(alignment, decoy))
    or (is_one_like_word(rest, source, decoy.span, decoy.fact) and is_in_miscopy(rest, decoy.span))
}

// Stretches a distraction over the words that a student copies with it, so that they aren't a
// second mistake.
fn whole_decoy(alignment: Alignment, line: Line, decoy: Decoy) -> Span {
  proved require decoy.span.fits(alignment.typed.words.size)
  claim result.fits(alignment.typed.words.size)

  keys = alignment.free_keys()
  label = keys_of("{line.before} {line.after}")
  match decoy.trap {
    // These are found with all that was copied of them.
    :pdf_counter | :page_range => decoy.span
    :earlier_degree => with_masters(keys, longest_spelling(decoy.fact.printed(), keys, decoy.span))
    :ethiopian_year => with_label(keys, decoy.span, label + era_keys)
    else => with_label(keys, decoy.span, label)
  }
}

// Stretches a copied fact over the words that were printed beside it, as in "Reprinted 2008".
fn with_label(keys: [Text], fact: Span, label: [Text]) -> Span {
  proved require fact.fits(keys.size)
  claim result.fits(keys.size)

  var span = fact
  while span.start > 0 and label.has(keys[span.start - 1]) { span.start -= 1 }
  while span.end < keys.size and label.has(keys[span.end]) { span.end += 1 }
  trimmed(keys, span) else fact
}

// The fields with no words yet that the distraction could stand for, with the likeliest first.
fn displaced_fields(alignment: Alignment, decoy: Decoy) -> List<Int> {
  claim never panics
  claim every i in result { 0 <= i < alignment.parts.size }

  alike = alignment.unplaced().filter(i => are_alike(alignment.parts[i].fact, decoy.fact))
  decoy.trap.rivals().filter_map(rival => alike.first_where(i => alignment.parts[i].field == rival))
}

fn are_alike(one: Fact, other: Fact) -> Bool {
  (one is :name(_)) == (other is :name(_))
    and is_number(one.in_reference()) == is_number(other.in_reference())
}
