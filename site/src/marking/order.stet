// Decides which facts are in the wrong place. When one fact is moved, it seems to push all those
// that it passes out of place too, so the blame goes to as few facts as will explain the order.
//
// Throughout, `starts` has an entry for each field in the house order, which says where that field
// starts in the answer, or is none if it isn't there.

// Whether the fields from `from` on come in order, at or after `floor`, leaving `moved` aside.
pub spec fn is_in_order(starts: [Int?], moved: [Int], from: Int, floor: Int) -> Bool {
  every field in from..starts.size {
    if starts[field] is some(start) and not moved.has(field) {
      floor <= start and every later in (field + 1)..starts.size {
        if starts[later] is some(next) and not moved.has(later) { start <= next }
      }
    }
  }
}

// Whether `first` and `last` have changed places around `middle`, and nothing else has moved.
pub spec fn is_only_swap(starts: [Int?], first: Int, middle: Int, last: Int) -> Bool {
  0 <= first < middle < last < starts.size
    and starts[middle] is not none
    and starts[first] is some(high)
    and starts[last] is some(low)
    and is_in_order(starts, [first, last], 0, Int.min_value())
    and every other in 0..starts.size {
      if starts[other] is some(start) and other != first and other != last {
        if other < first {
          start < low
        } else if other < last {
          low < start < high
        } else {
          high < start
        }
      }
    }
}

// Returns the positions in `starts` of the fields that are out of place.
pub fn misplaced(starts: [Int?]) -> List<Int> {
  claim every field in result { 0 <= field < starts.size and starts[field] is not none }
  claim is_in_order(starts, result, 0, Int.min_value())
  claim result.is_empty() == is_in_order(starts, [], 0, Int.min_value())

  // However far a fact has moved, it costs one mistake.
  claim every field: Int {
    if is_in_order(starts, [field], 0, Int.min_value()) { result.size <= 1 }
  }

  claim every first: Int, middle: Int, last: Int {
    if is_only_swap(starts, first, middle, last) {
      every field: Int { result.has(field) == (field == first or field == last) }
    }
  }

  fewest_moves(starts, 0, Int.min_value())
}

// This tries each field both ways, which is quick since a reference has at most eight.
fn fewest_moves(starts: [Int?], from: Size, floor: Int) -> List<Int> {
  claim every field in result { from <= field < starts.size and starts[field] is not none }
  claim is_in_order(starts, result, from, floor)
  claim if is_in_order(starts, [], from, floor) { result.is_empty() }
  claim every field: Int {
    if is_in_order(starts, [field], from, floor) { result.size <= 1 }
  }

  if from >= starts.size { return [] }
  start = starts[from] else return fewest_moves(starts, from + 1, floor)

  var if_moved = fewest_moves(starts, from + 1, floor)
  if_moved.push(from)
  if start < floor { return if_moved }

  // Of two neighbours that changed places, either could be blamed. People say that the year has
  // moved and not the title, so it's the earlier, unless the later has jumped to the very front.
  if_kept = fewest_moves(starts, from + 1, start)
  is_tie = if_kept.size == if_moved.size
  if if_kept.size < if_moved.size or (is_tie and is_front_taken(starts, from)) {
    if_kept
  } else {
    if_moved
  }
}

fn is_front_taken(starts: [Int?], field: Size) -> Bool {
  starts[field + 1..].has(starts.filter_map(start => start).min())
}
