// How each fact on the source is highlighted once an answer has been marked.
import ../house/style { Fact }
import ../sources/source { Item }
import ../sources/traps { Trap }
import ./marking { Marking }
import ./search { find_copy }
import ./words { Span }
import ./written_names { meant_word }

// A wanted fact is found or overlooked, and a distraction is taken or avoided.
pub type Highlight = found | overlooked | taken | avoided

pub fn highlight(marking: Marking, item: Item) -> Highlight {
  match item.role {
    :wanted(field) => {
      is_wrong = marking.rows.any(row => row.part.field == field and row.fails(:facts))
      if is_wrong { :overlooked } else { :found }
    }
    :decoy(trap) => {
      // A contents page has several facts that are the same trap, and only one may have been taken.
      is_taken = spans_from(marking, trap)
        .any(span => trap != :other_chapter or has_fact(marking, span, item.fact))

      if is_taken { :taken } else { :avoided }
    }
  }
}

fn spans_from(marking: Marking, trap: Trap) -> List<Span> {
  in_fields = marking.rows.filter(row => row.faults.has(:lured(trap))).filter_map(row => row.span)
  in_fields + marking.extras.filter(extra => extra.trap == trap).map(extra => extra.span)
}

fn has_fact(marking: Marking, span: Span, fact: Fact) -> Bool {
  words = marking.typed.words[span.start..span.end]
  keys = words.map(word => word.key)
  match fact {
    :name(name) => keys.any(key => meant_word(name, key) is not none)
    :text(text) => find_copy(words, keys, text) is not none
  }
}
