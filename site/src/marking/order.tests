expect misplaced([]) == []
expect misplaced([0, none, 4, 9]) == []

test "a year that's moved to the end is the only fact out of place" {
  expect misplaced([0, 9, 2, 5, 7]) == [1]
}

test "of two neighbours that changed places, one is blamed, and never the author" {
  expect misplaced([0, 5, 2, 7]) == [1]
  expect misplaced([1, 0, 4]) == [1]
}

test "no smaller set of facts would explain the order" (drawn: [u8?; 7]) {
  starts: List<Int?> = drawn.map(start => start.map(at => Int(at)))
  var fewest = starts.size
  for chosen in 0..128 {
    staying = List.filled_by(7, i => if (chosen >> i) & 1 == 1 { starts[i] } else { none })
    found = staying.filter_map(start => start)
    if found.is_sorted() {
      fewest = min(fewest, starts.count(start => start is not none) - found.size)
    }
  }

  expect misplaced(starts).size == fewest
}

test "an editor who's put in a missing author's place is blamed, and not the year" {
  expect misplaced([none, 3, none, 0, 4]) == [3]
}
