// A reference with each field's name under it.
import ../house/style { write }
import ../marking/marking { Marking, mark }
import ../marking/pieces { pieces }
import ../sources/source { Source }

pub view Labelled(marking: Marking, ...p) {
  <p class="reference" ...>
    for i, piece in pieces(marking) key i {
      <span class="piece">
        {piece.before}
        if not piece.words.is_empty() {
          <span
            class="words"
            data-label={piece.field?.label else "Extra"}
            data-strand={piece.fault?.name}
          >
            {piece.words}
          </span>
        }
        {piece.after}
      </span>
    }
  </p>
}

pub view HouseReference(source: Source, ...p) {
  <Labelled marking={mark(source, write(source.reference()))} .../>
}
