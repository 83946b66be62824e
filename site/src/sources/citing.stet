// Turns a source into one to cite in the text. It gains an inside page, and its other two read the
// same, though less of them matters.
import random { Rng }
import ../house/style { Kind, text_fields }
import ./details { Details, are_spaced }
import ./people { pick }
import ./skills { SharedField }
import ./source { Item, Line, Role, Source }

// A sentence and the page that it's on, which a PDF reader counts as `pdf_page` of `pdf_pages`.
pub data Quote { sentence: Text, page: Int, pdf_page: Int, pdf_pages: Int }

// Both pages are between the ends of one paper's range, where a source prints no other number.
pub fn draw_quote(edit rng: Rng, kind: Kind, details: Details) -> Quote {
  proved require are_spaced(details.page_starts) and not details.subject.sentences.is_empty()

  paper = if kind == :chapter { 1 } else { 0 }
  (first, last) = (details.page_starts[paper], details.page_starts[paper + 1] - 1)
  front_matter = rng.between(4, 9)
  page = rng.between(first + 1, last - 1 - front_matter)
  Quote {
    sentence: pick(edit rng, details.subject.sentences),
    page,
    pdf_page: page + front_matter,
    pdf_pages: details.page_starts[3] + rng.between(20, 120),
  }
}

pub fn to_cite(source: Source, quote: Quote) -> Source {
  proved require source.inside.is_empty()
  claim result.kind == source.kind and result.form == :in_text and result.is_in_form()
  claim result.prints(:wanted(:page)) and result.prints(:decoy(:pdf_counter))
  claim if source.prints(:wanted(:editor)) { result.prints(:decoy(:book_editor)) }
  claim if source.prints(:wanted(:pages)) { result.prints(:decoy(:page_range)) }

  // The authors and the year are those of the reference.
  claim every field: SharedField { result.fact_for(field) == source.fact_for(field) }

  counter = "{quote.pdf_page} of {quote.pdf_pages}"
  Source {
    kind: source.kind,
    front: source.front.map(recast),
    back: source.back.map(recast),
    inside: [
      Line { look: :reader, item: Item { role: :decoy(:pdf_counter), fact: :text(counter) } },
      Line { look: :quotation, before: quote.sentence },
      Line { look: :folio, item: Item { role: :wanted(:page), fact: :text("{quote.page}") } },
    ],
    form: :in_text,
  }
}

// A fact that has no role in a citation is left as plain words.
fn recast(line: Line) -> Line {
  item = line.item else return line
  match role_in_text(item) {
    some(role) => Line { ..line, item: Item { ..item, role } }
    none => Line { ..line, before: line.before + item.fact.printed(), item: none }
  }
}

fn role_in_text(item: Item) -> Role? {
  match item.role {
    :wanted(:editor) => :decoy(:book_editor)
    :wanted(:pages) => :decoy(:page_range)
    :wanted(field) if text_fields.has(field) => item.role
    // Of a neighbouring chapter, only the author rivals anything that a reference and a citation
    // share.
    :decoy(:other_chapter) if item.fact is :text(_) => none
    :decoy(trap) if trap.is_shared() => item.role
    else => none
  }
}
