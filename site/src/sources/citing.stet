// Turns a source into one to cite in the text. Its pages read the same, but less of them matters.
import ../house/style { text_fields }
import ./source { Item, Line, Role, Source }

pub fn to_cite(source: Source) -> Source {
  Source {
    kind: source.kind,
    front: source.front.map(recast),
    back: source.back.map(recast),
    form: :in_text,
  }
}

// A fact that has no role in a citation is left as plain words.
fn recast(line: Line) -> Line {
  item = line.item else return line
  match role_in_text(item) {
    some(role) => Line { ..line, item: Item { ..item, role } }
    none => Line { ..line, before: line.before + item.fact.printed(), item: none }
  }
}

fn role_in_text(item: Item) -> Role? {
  match item.role {
    :wanted(field) if text_fields.has(field) => item.role
    // Of a neighbouring chapter, only the author rivals anything that a reference and a citation
    // share.
    :decoy(:other_chapter) if item.fact is :text(_) => none
    :decoy(trap) if trap.is_shared() => item.role
    else => none
  }
}
