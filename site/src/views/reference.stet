// A reference or a citation, with each field's name under it.
import ../house/style { Field, write }
import ../marking/marking { Marking, mark }
import ../marking/pieces { Piece, clusters, pieces }
import ../sources/source { Source }

pub view Labelled(marking: Marking, ...p) {
  <p class="reference" ...>
    for i, cluster in clusters(pieces(marking)) key i {
      <span class="cluster">
        for j, piece in cluster key j { <LabelledPiece piece={piece}/> }
      </span>
    }
  </p>
}

view LabelledPiece(piece: Piece) {
  {piece.before}
  if not piece.words.is_empty() {
    <span class="words" data-label={label(piece.field)} data-strand={piece.fault?.name}>
      {piece.words}
    </span>
  }
  {piece.after}
}

// The volume and the issue touch, so their labels have little room.
fn label(field: Field?) -> Str {
  match field {
    some(:volume) => "Vol."
    some(:issue) => "No."
    some(other) => other.label
    none => "Extra"
  }
}

// The right answer for a source, in the form that its task asks for.
pub view HouseAnswer(source: Source, ...p) {
  <Labelled marking={mark(source, write(source.parts()))} .../>
}
