// Cuts a marked answer into the pieces that are shown with a label under each.
import ../house/style { Field }
import ../sources/skills { Strand }
import ./marking { Marking }
import ./words { Span }

// `before` and `after` are the punctuation round the words. `fault` is the first strand that the
// piece fails, and an extra has no field.
pub data Piece { before: Text, words: Text, after: Text, field: Field?, fault: Strand? }

pub fn pieces(marking: Marking) -> List<Piece> {
  var found = List<Piece>(), from = 0
  for (span, field, fault) in labelled_spans(marking) {
    if span.start < from { continue }
    var before = marking.typed.between(from, span.start)

    // What comes before the first space stays with the last piece, so no line starts with a comma.
    if edit found.last() is some(last) {
      end = before.find(' ').map(at => at + 1) else 0
      last.after = before[..end]
      before = Text(before[end..])
    }

    found.push(Piece { before, words: marking.typed.text(span), after: "", field, fault })
    from = span.end
  }

  rest = marking.typed.between(from, marking.typed.words.size)
  if edit found.last() is some(last) {
    last.after = rest
  } else {
    found.push(Piece { before: rest, words: "", after: "", field: none, fault: none })
  }

  found
}

// Groups the pieces that have no space between them, so that a line never breaks inside "12(3)".
pub fn clusters(pieces: [Piece]) -> List<List<Piece>> {
  var found = List<List<Piece>>()
  for i, piece in pieces {
    if i == 0 or pieces[i - 1].after.ends_with(" ") { found.push([]) }
    found[found.size - 1].push(piece)
  }

  found
}

fn labelled_spans(marking: Marking) -> List<(Span, Field?, Strand?)> {
  var spans = List<(Span, Field?, Strand?)>()
  for row in marking.rows {
    span = row.span else continue
    fault = row.faults.first()?.strand()
    for run in marking.own_runs(span) { spans.push((run, row.part.field, fault)) }
  }

  for extra in marking.extras {
    for run in marking.own_runs(extra.span) { spans.push((run, none, :facts)) }
  }

  spans.sorted_by(it => it.0.start)
}
