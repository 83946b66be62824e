import ../house/style { Field, Kind, Part, write }
import ../samples
import ../sources/invent { invent }
import ../verdicts { on_reference, on_sample, tally }
import ./marking { mark }

expect misplaced([]) == []
expect misplaced([0, none, 4, 9]) == []

test "a year that's moved to the end is the only fact out of place" {
  expect misplaced([0, 9, 2, 5, 7]) == [1]
}

test "of two neighbours that changed places, one is blamed, and never the author" {
  expect misplaced([0, 5, 2, 7]) == [1]
  expect misplaced([1, 0, 4]) == [1]
}

test "no smaller set of facts would explain the order" (drawn: [u8?; 7]) {
  starts: List<Int?> = drawn.map(start => start.map(at => Int(at)))
  var fewest = starts.size
  for chosen in 0..128 {
    staying = List.filled_by(7, i => if (chosen >> i) & 1 == 1 { starts[i] } else { none })
    found = staying.filter_map(start => start)
    if found.is_sorted() {
      fewest = min(fewest, starts.count(start => start is not none) - found.size)
    }
  }

  expect misplaced(starts).size == fewest
}

test "an editor who's put in a missing author's place is blamed, and not the year" {
  expect misplaced([none, 3, none, 0, 4]) == [3]
}

// In the tests below, an answer is the fields of an eight-field reference in the order written.
fn house_order() -> List<Int> { List.filled_by(8, field => field) }

fn without(answer: [Int], fields: [Int]) -> List<Int> { answer.filter(it => not fields.has(it)) }

fn with_at(answer: [Int], field: Int, place: Int) -> List<Int> {
  var rest = without(answer, [field])
  rest.insert(place, field)
  rest
}

fn swapped(answer: [Int], one: Int, other: Int) -> List<Int> {
  var changed = answer.list()
  changed.swap(one, other)
  changed
}

fn blamed(answer: [Int]) -> List<Int> {
  misplaced(house_order().map(field => answer.find(field))).sorted()
}

test "any two facts that change places around others are blamed, whichever are left out" {
  for kept in 0..256 {
    fields = house_order().filter(field => (kept >> field) & 1 == 1)
    for last in 2..fields.size {
      for first in 0..last - 1 {
        expect blamed(swapped(fields, first, last)) == [fields[first], fields[last]]
      }
    }
  }
}

test "a swap around a third fact is blamed wherever another fact has gone" {
  // One answer can come about in several ways, and the blame for any of them will do.
  var readings = Map<List<Int>, List<List<Int>>>()
  for mover in 0..8 {
    rest = without(house_order(), [mover])
    for at in 0..5 {
      (first, last) = (rest[at], rest[at + 2])
      for place in 0..8 {
        answer = with_at(swapped(rest, at, at + 2), mover, place)
        edit ways = readings.get_or_insert(answer, [])
        ways.push([first, last, mover].sorted())
        if last == first + 2 and without(answer, [first, last]).is_sorted() {
          ways.push([first, last])
        }
      }
    }
  }

  // A reading that costs more mistakes than are needed is never taken.
  for answer, ways in readings {
    expect ways.has(blamed(answer)) or ways.all(way => way.size > blamed(answer).size)
  }
}

test "two swaps in one answer are both blamed" {
  for one in 0..3 {
    for other in (one + 3)..6 {
      answer = swapped(swapped(house_order(), one, one + 2), other, other + 2)
      expect blamed(answer) == [one, one + 2, other, other + 2]
    }
  }
}

test "a fact that moves alone is blamed, and so is the earlier of two neighbours, but not the first" {
  for field in 0..8 {
    for place in 0..8 {
      if place == field { continue }
      are_neighbours = (place - field).abs() == 1
      expected = if are_neighbours { max(1, min(field, place)) } else { field }
      expect blamed(with_at(house_order(), field, place)) == [expected]
    }
  }
}

test "the blame for two neighbours is the same beside a swap, or with the year at the end" {
  for at in 2..7 {
    expect blamed(with_at(swapped(house_order(), at, at + 1), 1, 7)) == [1, at]
  }

  expect blamed([1, 0, 2, 5, 4, 3, 6, 7]) == [1, 3, 5]
  expect blamed([2, 1, 0, 3, 5, 4, 6, 7]) == [0, 2, 4]
}

// The tests from here on mark whole answers.
test "a volume and an issue that changed places are one ordering mistake" {
  expect on_sample(:article, "12(3)", "3(12)").tally == [0, 0, 1, 0]
}

test "a lone fact has no order to get right" {
  marking = mark(samples.source(:book), "Salt Roads")
  expect marking.rows[3].passes(:facts) and not marking.is_marked_for(:order)
}

test "any fact moved to any other place is one ordering mistake and nothing else" (
  kind: Kind,
  seed: u32,
  from: u8,
  by: u8,
) {
  source = invent(kind, [], seed)
  var parts = source.parts()
  (size, start) = (parts.size, Int(from) % parts.size)
  part = parts.remove(start)
  end = (start + 1 + Int(by) % (size - 1)) % size
  parts.insert(end, part)
  expect tally(source, parts.map(it => write([it])).join(" "))[..3] == [0, 0, 1]
  expect tally(source, write_with_spaces(parts)) == [0, 0, 1, 0]

  blamed = if (end - start).abs() == 1 { max(1, min(start, end)) } else { start }
  expect mark(source, write_with_spaces(parts)).rows[blamed].faults == [:misplaced]
}

// An author and an issue have no lead, so they need a space when they follow something else.
fn write_with_spaces(parts: [Part]) -> Text {
  var text = ""
  for part in parts {
    if part.field == :author { text.add(" ") }
    text.add(write([part]).trim_suffix("."))
  }

  "{text}."
}

// The fields that are blamed for the order of an answer for the sample chapter, after its tally.
fn blame(answer: Str) -> (List<Int>, List<Field>) {
  chapter = samples.source(:chapter)
  blamed = mark(chapter, answer).rows.filter(row => row.fails(:order))
  (on_reference(:chapter, answer).tally, blamed.map(row => row.part.field))
}

test "two facts that changed places are blamed, and not the one between" {
  titles = "Tigist Bekele (2015). “Salt Roads”. In Kamau, N. (ed.), Tolls and Traders, pp. 60–84. Nairobi: Wanza Books."
  expect blame(titles) == ([0, 0, 2, 0], [:chapter_title, :book_title])

  at_front = "Tolls and Traders (2015). Tigist Bekele. In Kamau, N. (ed.), Salt Roads, pp. 60–84. Nairobi: Wanza Books."
  expect blame(at_front) == ([0, 0, 2, 0], [:author, :chapter_title])
}

test "two facts that changed places are still blamed when other facts are wrong, left out or moved" {
  wrong = "Tigist Bekele (2018). “Salt Roads”. In Kamau, N. (ed.), Tolls and Traders, pp. 60–84. Wanza Books."
  expect blame(wrong) == ([2, 0, 2, 0], [:chapter_title, :book_title])

  rows = mark(samples.source(:chapter), wrong).rows
  expect rows[1].faults == [:lured(:reprint_year)] and rows[6].faults == [:missing]

  moved = "Tigist Bekele. “Salt Roads”. In Kamau, N. (ed.), Tolls and Traders, pp. 60–84. Nairobi: Wanza Books, 2015."
  expect blame(moved) == ([0, 0, 3, 0], [:year, :chapter_title, :book_title])
}

type Mishap = nothing | left_out | made_up

test "a swap is blamed on any source, whatever befalls another fact" (
  kind: Kind,
  seed: u32,
  at: u8,
  pick: u8,
  mishap: Mishap,
) {
  source = invent(kind, [], seed)
  var parts = source.parts()
  first = Int(at) % (parts.size - 2)
  other = (first + 3 + Int(pick) % (parts.size - 3)) % parts.size
  parts.swap(first, first + 2)
  match mishap {
    :nothing => {}
    :left_out => _ = parts.remove(other)
    :made_up => parts[other].fact =
      :text(if parts[other].fact.in_reference()[0].is_digit() { "999" } else { "Xyzzy" })
  }

  answer = write_with_spaces(parts)
  expect tally(source, answer)[..3] == [if mishap == :nothing { 0 } else { 1 }, 0, 2]

  rows = mark(source, answer).rows
  expect rows[first].faults == [:misplaced] and rows[first + 2].faults == [:misplaced]
  expect rows[first + 1].passes(:order)
}

test "neither of two neighbours that changed places counts as right, and the rest do" (
  kind: Kind,
  seed: u32,
  at: u8,
  pick: u8,
  is_one_left_out: Bool,
) {
  source = invent(kind, [], seed)
  var parts = source.parts()
  if is_one_left_out { _ = parts.remove(Int(pick) % parts.size) }
  first = Int(at) % (parts.size - 1)
  parts.swap(first, first + 1)
  marking = mark(source, write_with_spaces(parts))
  expect marking.mistakes_in(:order) == 1
  for i, part in parts {
    is_right = marking.rows.any(row => row.part == part and row.passes(:order))
    expect is_right == (i != first and i != first + 1)
  }
}

test "neither of two neighbours that changed places counts as right when a third fact has moved too" {
  answer = samples.book
    .replace(" (2015)", "")
    .replace(
      "Nairobi: Wanza Books",
      each("Wanza Books: Nairobi, 2015", "Wanza Books, 2015: Nairobi"),
    )

  rows = mark(samples.source(:book), answer).rows
  expect rows.filter(row => row.fails(:order)).map(row => row.part.field) == [:year, :place]
  expect rows.filter(row => row.passes(:order)).map(row => row.part.field)
    == [:author, :coauthor, :title, :subtitle, :edition]
}
