// Where in an answer a fact that it lacks would have gone.
import ../house/style { Part }
import ./alignment { Alignment }
import ./order { misplaced }
import ./words { Span }

// The facts that the word at `at` could stand for, going by its place in the order.
pub fn lacking_at(alignment: Alignment, at: Int) -> List<Part> {
  moved = misplaced(alignment.starts())
  alignment.unplaced()
    .filter(i => room_for(alignment, moved, i).has(at))
    .map(i => alignment.parts[i])
}

// Each field that's the only one lacking at its place in the order, with the words that are there.
pub fn lone_rooms(alignment: Alignment) -> List<(Int, Span)> {
  claim every it in result { 0 <= it.0 < alignment.parts.size }

  moved = misplaced(alignment.starts())
  rooms = alignment.unplaced().map(i => (i, room_for(alignment, moved, i)))
  rooms.filter(it => rooms.count(other => other.1 == it.1) == 1)
}

// The words between a field's nearest neighbours that are in their own places.
pub fn room_for(alignment: Alignment, moved: [Int], field: Int) -> Span {
  var room = Span { start: 0, end: alignment.typed.words.size }
  for i, placed in alignment.spots {
    spot = placed else continue
    if moved.has(i) { continue }
    if i < field { room.start = spot.span.end } else { room.end = min(room.end, spot.span.start) }
  }

  room
}

// Whether a fact has to end at the gap before the word at `at`, because that has a full stop and
// the `neighbour` on that side is lacking. The words beyond the stop then stand for that field,
// even if they'd suit the fact, as in "Old Masters. MA" or "(2015). EC Law".
pub fn is_cut_off(alignment: Alignment, at: Int, neighbour: Int) -> Bool {
  proved require 0 <= at < alignment.typed.words.size

  alignment.typed.words[at].gap.has('.') and alignment.unplaced().has(neighbour)
}
