// Decides which facts are in the wrong place. When one fact is moved, it seems to push all those
// that it passes out of place too, so the blame goes to as few facts as will explain the order.
//
// Throughout, `starts` has an entry for each field in the house order, which says where that field
// starts in the answer, or is none if it isn't there.

// Whether the fields from `from` on come in order, at or after `floor`, leaving `moved` aside.
pub spec fn is_in_order(starts: [Int?], moved: [Int], from: Int, floor: Int) -> Bool {
  every field in from..starts.size {
    if starts[field] is some(start) and not moved.has(field) {
      floor <= start and every later in (field + 1)..starts.size {
        if starts[later] is some(next) and not moved.has(later) { start <= next }
      }
    }
  }
}

// Whether `first` and `last` have changed places around `middle`, and nothing else has moved.
pub spec fn is_only_swap(starts: [Int?], first: Int, middle: Int, last: Int) -> Bool {
  0 <= first < middle < last < starts.size
    and starts[middle] is not none
    and starts[first] is some(high)
    and starts[last] is some(low)
    and is_in_order(starts, [first, last], 0, Int.min_value())
    and every other in 0..starts.size {
      if starts[other] is some(start) and other != first and other != last {
        if other < first {
          start < low
        } else if other < last {
          low < start < high
        } else {
          high < start
        }
      }
    }
}

// Whether both fields are in the answer, the opposite way round from the house order.
pub spec fn are_crossed(starts: [Int?], one: Int, other: Int) -> Bool {
  starts.get(min(one, other)) is some(some(high))
    and starts.get(max(one, other)) is some(some(low))
    and low < high
}

// Whether `field` has moved past two facts or more, and nothing else has moved. Had it passed only
// one, there'd be no telling which of the two had moved.
pub spec fn is_only_move(starts: [Int?], field: Int) -> Bool {
  is_in_order(starts, [field], 0, Int.min_value()) and any one in 0..starts.size {
    are_crossed(starts, field, one) and any other in 0..one { are_crossed(starts, field, other) }
  }
}

// Whether two neighbours have changed places and nothing else has moved, so that moving either
// would mend the order.
pub spec fn is_only_exchange(starts: [Int?], one: Int, other: Int) -> Bool {
  are_crossed(starts, one, other)
    and is_in_order(starts, [one], 0, Int.min_value())
    and is_in_order(starts, [other], 0, Int.min_value())
}

// Returns the positions in `starts` of the fields that are out of place.
pub fn misplaced(starts: [Int?]) -> List<Int> {
  claim every field in result { 0 <= field < starts.size and starts[field] is not none }
  claim is_in_order(starts, result, 0, Int.min_value())
  claim result.is_empty() == is_in_order(starts, [], 0, Int.min_value())

  // However far a fact has moved, it costs one mistake.
  claim every field: Int {
    if is_in_order(starts, [field], 0, Int.min_value()) { result.size <= 1 }
  }

  // No shorter list would explain the order.
  claim every other: List<Int> {
    if is_in_order(starts, other, 0, Int.min_value()) { result.size <= other.size }
  }

  // The one fact that moved is the one to be blamed.
  claim every mover: Int {
    if is_only_move(starts, mover) {
      every field: Int { result.has(field) == (field == mover) }
    }
  }

  // A fact is never blamed if it's in order with all those that aren't.
  claim every field in result {
    any other in 0..starts.size { not result.has(other) and are_crossed(starts, field, other) }
  }

  // Two facts that changed places around a third are the ones to be blamed, and no other is.
  claim every first: Int, middle: Int, last: Int {
    if is_only_swap(starts, first, middle, last) {
      every field: Int { result.has(field) == (field == first or field == last) }
    }
  }

  // Of three facts in reverse, blaming any two would mend the order, but only the outer two have
  // moved. So the reading with the most swaps wins, even if another fact has strayed into one.
  readings = fewest_moves(starts, 0, Int.min_value())
  best = readings.max_by(moved => (swaps(starts, moved, 0), swaps(starts, moved, 1)))
    else panic("any order has a reading")

  prove every first: Int, middle: Int, last: Int {
    if is_only_swap(starts, first, middle, last) {
      every field: Int { best.has(field) == (field == first or field == last) }
    }
  } by {
    swap_wins(starts, readings, best, first, middle, last)
  }

  prove every at in 0..best.size {
    any other in 0..starts.size { not best.has(other) and are_crossed(starts, best[at], other) }
  } by {
    blame_is_needed(starts, best, at)
  }

  best
}

// Whether the field changed places with a neighbour that took the blame, which shows in that one
// having passed nothing else that stayed. If two did, they changed places around it instead.
pub fn was_exchanged(starts: [Int?], moved: [Int], field: Int) -> Bool {
  claim never panics
  claim if moved.is_empty() { not result }

  moved.count(mover => passed_only(starts, moved, mover, field)) == 1
}

pub proof fn exchange_is_found(starts: [Int?], moved: [Int], one: Int, other: Int) {
  require is_only_exchange(starts, one, other)
  require moved.size <= 1 and is_in_order(starts, moved, 0, Int.min_value())
  claim every field in 0..starts.size {
    if starts[field] is not none {
      (moved.has(field) or was_exchanged(starts, moved, field)) == (field == one or field == other)
    }
  }
}

fn passed_only(starts: [Int?], moved: [Int], mover: Int, field: Int) -> Bool {
  claim result
    == (starts.get(mover) is some(some(_)) and every other in 0..starts.size {
      if starts[other] is not none and not moved.has(other) {
        are_crossed(starts, mover, other) == (other == field)
      }
    })

  some(some(from)) = starts.get(mover) else return false
  for other, start in starts {
    at = start else continue
    if moved.has(other) { continue }
    is_passed = if other < mover { from < at } else { at < from }
    if is_passed != (other == field) { return false }
  }

  true
}

// If a blamed fact crossed none of those that stayed, a shorter list would explain the order.
proof fn blame_is_needed(starts: [Int?], best: [Int], at: Int) {
  require 0 <= at < best.size and is_in_order(starts, best, 0, Int.min_value())
  require every start in starts {
    if start is some(word) { Int.min_value() <= word }
  }

  require not is_in_order(starts, best.without(at), 0, Int.min_value())
  claim any other in 0..starts.size { not best.has(other) and are_crossed(starts, best[at], other) }
}

// A reading that blames the middle fact has no swap in it, so it loses to the one that doesn't.
proof fn swap_wins(
  starts: [Int?],
  readings: [List<Int>],
  best: [Int],
  first: Int,
  middle: Int,
  last: Int,
) {
  require is_only_swap(starts, first, middle, last)
  require is_in_order(starts, best, 0, Int.min_value())
  require every field in best { 0 <= field < starts.size }
  require best.size < 2 or (best.size == 2 and readings.has([last, first]))
  require every moved in readings { swaps(starts, moved, 0) <= swaps(starts, best, 0) }
  claim every field: Int { best.has(field) == (field == first or field == last) }

  // No two of the three are in order, so two of them are blamed, and that's all.
  prove best.size == 2
  prove every field: Int { best.has(field) == (field == best[0] or field == best[1]) }

  if best.has(middle) {
    // Any other fact between the two would have had to be blamed as well.
    prove every other in (first + 1)..last { other == middle or starts[other] is none }

    spec a = Place { field: first, start: starts[first] else 0 }
    spec b = Place { field: middle, start: starts[middle] else 0 }
    spec c = Place { field: last, start: starts[last] else 0 }
    spec stayed = places(starts).filter(place => not [last, first].has(place.field))
    prove places(starts).has(a) and places(starts).has(b) and places(starts).has(c)
    prove every other in stayed { other == b or not (c.start < other.start < a.start) }
    prove every other in stayed { other == b or not (first < other.field < last) }
    prove is_swap(a, b, c, stayed, 0)
    proof swap_is_counted(starts, [last, first], a, b, c)
    prove swaps(starts, best, 0) == 0
  }
}

proof fn swap_is_counted(starts: [Int?], moved: [Int], first: Place, middle: Place, last: Place) {
  spec found = places(starts)
  spec stayed = found.filter(place => not moved.has(place.field))

  require found.has(first) and found.has(middle) and found.has(last)
  require moved.has(first.field) and not moved.has(middle.field) and moved.has(last.field)
  require is_swap(first, middle, last, stayed, 0)

  claim swaps(starts, moved, 0) > 0

  spec gone = found.filter(place => moved.has(place.field))
  prove stayed.has(middle) and gone.has(first) and gone.has(last)
  prove is_in_swap(middle, gone, stayed, 0)
  prove stayed.count(place => is_in_swap(place, gone, stayed, 0)) > 0
}

// Lists each smallest set of fields that would explain the order, with the likelier first. This
// tries each field both ways, which is quick since a reference has at most eight.
fn fewest_moves(starts: [Int?], from: Size, floor: Int) -> List<List<Int>> {
  claim not result.is_empty()
  claim every moved in result {
    moved.size == result[0].size
      and is_in_order(starts, moved, from, floor)
      and every field in moved { from <= field < starts.size and starts[field] is not none }
  }

  claim if is_in_order(starts, [], from, floor) { result[0].is_empty() }
  claim every field: Int {
    if is_in_order(starts, [field], from, floor) { result[0].size <= 1 }
  }

  claim every other: List<Int> {
    if is_in_order(starts, other, from, floor) {
      result[0].size <= other.count(field => from <= field)
    }
  }

  // Where two fields would explain the order, they're listed, unless fewer would do.
  claim every first: Int, last: Int {
    if first < last and is_in_order(starts, [first, last], from, floor) {
      spec pair = [last, first].filter(field => from <= field)
      result[0].size < pair.size or result.has(pair)
    }
  }

  if from >= starts.size { return [[]] }

  // A list that blames this field is longer by one than it needs to be for the rest.
  prove every other: List<Int> {
    other.count(field => from + 1 <= field) + Int(other.has(from))
      <= other.count(field => from <= field)
  }

  start = starts[from] else return fewest_moves(starts, from + 1, floor)

  if_moved = fewest_moves(starts, from + 1, floor).map(moved => moved + [from])
  if start < floor { return if_moved }

  if_kept = fewest_moves(starts, from + 1, start)
  if if_kept[0].size < if_moved[0].size { return if_kept }
  if if_moved[0].size < if_kept[0].size { return if_moved }

  // Of two neighbours that changed places, either could be blamed. People say that the year has
  // moved and not the title, so it's the earlier, unless the later has jumped to the very front.
  if is_front_taken(starts, from) { if_kept + if_moved } else { if_moved + if_kept }
}

fn is_front_taken(starts: [Int?], field: Size) -> Bool {
  starts[field + 1..].has(starts.filter_map(start => start).min())
}

// A field that's in the answer, and where it starts.
data Place { field: Int, start: Int }

fn places(starts: [Int?]) -> List<Place> {
  claim every place: Place {
    result.has(place) == (starts.get(place.field) == some(some(place.start)))
  }

  var found = List<Place>()
  for field, start in starts {
    if start is some(at) { found.push(Place { field, start: at }) }
  }

  found
}

// How many of the fields that stayed have had two of `moved` change places around them.
fn swaps(starts: [Int?], moved: [Int], strays: Int) -> Int {
  gone = places(starts).filter(place => moved.has(place.field))
  stayed = places(starts).filter(place => not moved.has(place.field))
  stayed.count(middle => is_in_swap(middle, gone, stayed, strays))
}

fn is_in_swap(middle: Place, gone: [Place], stayed: [Place], strays: Int) -> Bool {
  gone.any(first => gone.any(last => is_swap(first, middle, last, stayed, strays)))
}

// Of the fields that stayed, `middle` has to be the only one between the two in the house order.
// In the answer, up to `strays` others may stand between them as well.
fn is_swap(first: Place, middle: Place, last: Place, stayed: [Place], strays: Int) -> Bool {
  first.field < middle.field < last.field
    and last.start < middle.start < first.start
    and not stayed.any(other => other != middle and first.field < other.field < last.field)
    and stayed.count(other => other != middle and last.start < other.start < first.start) <= strays
}
