// The house style: which facts a reference has, in what order, and the marks that go with each.
import json { Json }
import ./names { Name }

// `lead` joins a field to the one before it, while `open` and `close` go round the field itself.
pub table Field | label: Str      | lead: Str | open: Str | close: Str {
  author        | "Author"        | ""        | ""        | ""
  coauthor      | "Second author" | " and "   | ""        | ""
  year          | "Year"          | " "       | "("       | ")"
  title         | "Title"         | ". "      | ""        | ""
  subtitle      | "Subtitle"      | ": "      | ""        | ""
  edition       | "Edition"       | ". "      | ""        | " edn"
  chapter_title | "Chapter title" | ". "      | "“"       | "”"
  editor        | "Editor"        | ". "      | "In "     | " (ed.)"
  book_title    | "Book title"    | ", "      | ""        | ""
  article_title | "Article title" | ". "      | "“"       | "”"
  journal       | "Journal"       | ". "      | ""        | ""
  volume        | "Volume"        | ", "      | ""        | ""
  issue         | "Issue"         | ""        | "("       | ")"
  pages         | "Pages"         | ", "      | "pp. "    | ""
  place         | "Place"         | ". "      | ""        | ""
  publisher     | "Publisher"     | ": "      | ""        | ""
  degree        | "Degree"        | ". "      | ""        | " thesis"
  university    | "University"    | ", "      | ""        | ""
  page          | "Page"          | ", "      | "p. "     | ""
}

pub Field is Json

// A source is referred to in full in the list of references, and briefly in the text.
pub table Form | noun: Str   | ending: Str {
  full         | "reference" | "."
  in_text      | "citation"  | ")"
}

// A source may not have these. If it prints one, the reference needs it.
pub fn Field.is_optional(self) -> Bool { self is :coauthor | :subtitle | :edition }

pub table Kind | label: Str | plural: Str {
  book         | "Book"     | "Books"
  chapter      | "Chapter"  | "Chapters"
  article      | "Article"  | "Articles"
  thesis       | "Thesis"   | "Theses"
}

pub Kind is Json

// The fields of a reference, in the house order.
pub fn Kind.fields(self) -> List<Field> {
  match self {
    :book => [:author, :coauthor, :year, :title, :subtitle, :edition, :place, :publisher]
    :chapter => [:author, :year, :chapter_title, :editor, :book_title, :pages, :place, :publisher]
    :article => [:author, :coauthor, :year, :article_title, :journal, :volume, :issue, :pages]
    :thesis => [:author, :year, :title, :subtitle, :degree, :university]
  }
}

// The fields of a citation in the text, whatever the kind of source.
pub const text_fields: List<Field> = [:author, :coauthor, :year, :page]

pub type Fact = name(Name) | text(Text)

pub fn Fact.printed(self) -> Text {
  match self {
    :name(name) => name.printed()
    :text(text) => text
  }
}

pub fn Fact.in_reference(self) -> Text {
  match self {
    :name(name) => name.in_reference()
    :text(text) => text
  }
}

// One field of a reference or a citation, with the fact that belongs in it.
pub data Part { key field: Field, fact: Fact, form: Form = :full }

// The fact as it's written in the part's own form.
pub fn Part.cited(self) -> Text {
  if @form == :in_text and @fact is :name(name) { name.in_text() } else { @fact.in_reference() }
}

// Whether it's a name that's cited as a family name, a comma and an initial.
pub fn Part.has_initial(self) -> Bool {
  @form == :full and @fact is :name(name) and name.kind() != :ethiopian
}

// The marks that join the part to the one before it, and those that open it.
pub fn Part.opening(self) -> Text {
  match (@form, @field) {
    (:in_text, :author) => "("
    (:in_text, :year) => ", "
    else => @field.lead + @field.open
  }
}

pub fn Part.closing(self) -> Str {
  if @form == :in_text { "" } else { @field.close }
}

pub fn ending(parts: [Part]) -> Str { (parts.last()?.form else :full).ending }

// Joint i comes before part i, and one more ends the answer. These are the marks there that close
// the part before, and those that open the next.
pub fn marks_at(parts: [Part], joint: Int) -> (Str, Text) {
  require 0 <= joint <= parts.size

  close = if joint == 0 { "" } else { parts[joint - 1].closing() }
  (close, if joint == parts.size { Text(ending(parts)) } else { parts[joint].opening() })
}

pub fn write(parts: [Part]) -> Text {
  claim if parts.size > 0 { result.starts_with(parts[0].opening() + parts[0].cited()) }

  var text = ""
  for at, part in parts {
    invariant if at == 0 {
      text == ""
    } else {
      text.starts_with(parts[0].opening() + parts[0].cited())
    }

    text.add(part.opening() + part.cited() + part.closing())
  }

  text + ending(parts)
}

// Whoever reads a citation can find its reference in the list, since both begin with the same word.
pub proof fn begins_as_filed(parts: [Part], author: Name, form: Form) {
  require parts.first() == Part { field: :author, fact: :name(author), form }
  claim if parts[0].cited() returns _ and write(parts) returns text {
    text.starts_with((if form == :in_text { "(" } else { "" }) + author.filed_under())
  }
}
