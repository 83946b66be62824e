expect misplaced([]) == []
expect misplaced([0, none, 4, 9]) == []

test "a year that's moved to the end is the only fact out of place" {
  expect misplaced([0, 9, 2, 5, 7]) == [1]
}

test "of two neighbours that changed places, one is blamed, and never the author" {
  expect misplaced([0, 5, 2, 7]) == [1]
  expect misplaced([1, 0, 4]) == [1]
}

test "no smaller set of facts would explain the order" (drawn: [u8?; 7]) {
  starts: List<Int?> = drawn.map(start => start.map(at => Int(at)))
  var fewest = starts.size
  for chosen in 0..128 {
    staying = List.filled_by(7, i => if (chosen >> i) & 1 == 1 { starts[i] } else { none })
    found = staying.filter_map(start => start)
    if found.is_sorted() {
      fewest = min(fewest, starts.count(start => start is not none) - found.size)
    }
  }

  expect misplaced(starts).size == fewest
}

test "an editor who's put in a missing author's place is blamed, and not the year" {
  expect misplaced([none, 3, none, 0, 4]) == [3]
}

// In the tests below, an answer is the fields of an eight-field reference in the order written.
fn house_order() -> List<Int> { List.filled_by(8, field => field) }

fn without(answer: [Int], fields: [Int]) -> List<Int> { answer.filter(it => not fields.has(it)) }

fn with_at(answer: [Int], field: Int, place: Int) -> List<Int> {
  var rest = without(answer, [field])
  rest.insert(place, field)
  rest
}

fn swapped(answer: [Int], one: Int, other: Int) -> List<Int> {
  var changed = answer.list()
  changed.swap(one, other)
  changed
}

fn blamed(answer: [Int]) -> List<Int> {
  misplaced(house_order().map(field => answer.find(field))).sorted()
}

test "any two facts that change places around others are blamed, whichever are left out" {
  for kept in 0..256 {
    fields = house_order().filter(field => (kept >> field) & 1 == 1)
    for last in 2..fields.size {
      for first in 0..last - 1 {
        expect blamed(swapped(fields, first, last)) == [fields[first], fields[last]]
      }
    }
  }
}

test "a swap around a third fact is blamed wherever another fact has gone" {
  // One answer can come about in several ways, and the blame for any of them will do.
  var readings = Map<List<Int>, List<List<Int>>>()
  for mover in 0..8 {
    rest = without(house_order(), [mover])
    for at in 0..5 {
      (first, last) = (rest[at], rest[at + 2])
      for place in 0..8 {
        answer = with_at(swapped(rest, at, at + 2), mover, place)
        edit ways = readings.get_or_insert(answer, [])
        ways.push([first, last, mover].sorted())
        if last == first + 2 and without(answer, [first, last]).is_sorted() {
          ways.push([first, last])
        }
      }
    }
  }

  // A reading that costs more mistakes than are needed is never taken.
  for answer, ways in readings {
    expect ways.has(blamed(answer)) or ways.all(way => way.size > blamed(answer).size)
  }
}

test "two swaps in one answer are both blamed" {
  for one in 0..3 {
    for other in (one + 3)..6 {
      answer = swapped(swapped(house_order(), one, one + 2), other, other + 2)
      expect blamed(answer) == [one, one + 2, other, other + 2]
    }
  }
}

test "a fact that moves alone is blamed, and so is the earlier of two neighbours, but not the first" {
  for field in 0..8 {
    for place in 0..8 {
      if place == field { continue }
      are_neighbours = (place - field).abs() == 1
      expected = if are_neighbours { max(1, min(field, place)) } else { field }
      expect blamed(with_at(house_order(), field, place)) == [expected]
    }
  }
}

test "the blame for two neighbours is the same beside a swap, or with the year at the end" {
  for at in 2..7 {
    expect blamed(with_at(swapped(house_order(), at, at + 1), 1, 7)) == [1, at]
  }

  expect blamed([1, 0, 2, 5, 4, 3, 6, 7]) == [1, 3, 5]
  expect blamed([2, 1, 0, 3, 5, 4, 6, 7]) == [0, 2, 4]
}
