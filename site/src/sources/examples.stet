// The guide's examples. None of their words are in the stock, so an example can't be mistaken for
// the source that's on the desk.
import ../house/filing_order { Author, Work }
import ../house/names { Name, NameKind }
import ../house/style { Fact, Field, Form, Kind, text_fields }
import ./source { Item, Line, Source }

pub table example_name(kind: NameKind) -> Name {
  :ethiopian    => Name { case: :three_part, first: "Almaz", second: "Getachew", grandfather: "Lemma" }
  :family_last  => Name { case: :family_last, first: "Alice", second: "Mwangi" }
  :family_first => Name { case: :family_first, first: "Chen", second: "Wei" }
}

table example_fact(field: Field) -> Fact {
  :author                          => :name(example_name(:ethiopian))
  :coauthor                        => :name(example_name(:family_last))
  :editor                          => :name(example_name(:family_first))
  :year                            => :text("1999")
  :title or :book_title            => :text("City of Lions")
  :subtitle                        => :text("Life on Seven Hills")
  :edition                         => :text("2nd")
  :chapter_title or :article_title => :text("Shoeshine Economics")
  :journal                         => :text("Urban Africa")
  :volume                          => :text("10")
  :issue                           => :text("6")
  :pages                           => :text("15–32")
  :page                            => :text("17")
  :place                           => :text("Accra")
  :publisher                       => :text("Baobab Press")
  :degree                          => :text("MA")
  :university                      => :text("Wollo University")
}

// An example has every field that its kind and form can have.
pub fn example(kind: Kind, form: Form = :full) -> Source {
  fields = if form == :in_text { text_fields } else { kind.fields() }
  items = fields.map(field => Item { role: :wanted(field), fact: example_fact(field) })
  Source { kind, front: items.map(item => Line { look: :credit, item }), back: [], form }
}

pub fn example_list() -> List<Work> {
  almaz = example_name(:ethiopian)
  works: List<Work> = [(almaz, 1994), (Name { ..almaz, second: "Ayele" }, 2001)].map(
    ((author, year)) => Work { author: Author(author), year }
  )
  each_kind = NameKind.all.map(kind => Work { author: Author(example_name(kind)), year: 1999 })
  (works + each_kind).sorted_by(work => work.rank())
}
