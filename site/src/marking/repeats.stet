// A student may give a fact twice, as when they take a book's editor for the author as well. The
// copy that's in its own place is the fact, and the other is a mistake of fact and not of order.
import ../house/style { Fact }
import ./alignment { Alignment }
import ./degrees { lone_masters, takes_masters }
import ./rooms { lacking_at, lone_rooms }
import ./search { free_runs }
import ./spellings { other_spellings }
import ./words { Span, find_runs, keys_of }

// One place where a field's fact is written. `is_current` if the field has been given that one.
data Copied { field: Int, span: Span, is_current: Bool }

// Gives each field the copy that leaves the most facts in order, and moves as few as that allows.
pub fn settle_repeats(edit alignment: Alignment) {
  // Each chain has its facts in the house order, and is the best of those that end at its last.
  var chains = List<List<Copied>>()
  for field in 0..alignment.parts.size {
    invariant every chain in chains {
      every it in chain {
        0 <= it.field < field and it.span.fits(alignment.typed.words.size)
      }
    }

    longer = copies(alignment, field).map(it => best_before(chains, it.span.start) + [it])
    chains.append(longer)
  }

  for it in best_before(chains, alignment.typed.words.size) {
    if not it.is_current { alignment.move(it.field, it.span) }
  }
}

// Where a fact is given twice running and the one before it is lacking, the first copy is part of
// that wrong fact, as in "3(3)", unless some other phrase stands for it.
pub fn yield_first_copies(edit alignment: Alignment) {
  for (lacking, room) in lone_rooms(alignment) {
    some(some(spot)) = alignment.spots.get(lacking + 1) else continue
    :text(text) = alignment.parts[lacking + 1].fact else continue
    if spot.choice != :right or spot.span.start != room.end { continue }

    keys = alignment.free_keys()
    later =
      find_runs(keys, keys_of(text)).first_where(it => it.start >= spot.span.end) else continue
    has_own_phrase = alignment.typed.words[spot.span.start].follows_stop()
      and free_runs(alignment).any(run => room.has(run.start))
    if not has_own_phrase
        and not keys[spot.span.end..later.start].has("")
        and lacking_at(alignment, later.start).is_empty() {
      alignment.move(lacking + 1, later)
    }
  }
}

fn best_before(chains: [List<Copied>], start: Int) -> List<Copied> {
  claim result.is_empty() or chains.has(result)

  earlier = chains.filter(chain => chain.all(it => it.span.start < start))
  earlier.max_by(chain => (chain.size, chain.count(it => it.is_current))) else []
}

fn copies(alignment: Alignment, field: Int) -> List<Copied> {
  proved require 0 <= field < alignment.parts.size
  claim every it in result {
    it.field == field and it.span.fits(alignment.typed.words.size)
  }

  spot = alignment.spots[field] else return []
  [Copied { field, span: spot.span, is_current: true }]
    + find_signs(alignment.parts[field].fact, alignment.free_keys())
      .map(span => Copied { field, span, is_current: false })
}

fn find_signs(fact: Fact, keys: [Text]) -> List<Span> {
  claim every span in result { span.fits(keys.size) }

  spelled = signs_of(fact).flat_map(sign => find_runs(keys, keys_of(sign)))
  if takes_masters(fact.in_reference()) { spelled + lone_masters(keys) } else { spelled }
}

// One word is enough to find a person, since their name is widened afterwards.
fn signs_of(fact: Fact) -> List<Text> {
  match fact {
    :name(name) => name.explained().map(part => part.0)
    :text(text) => [text] + other_spellings(text)
  }
}
