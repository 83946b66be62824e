// The house rule for names. It goes by the kind that's stated for a name, and never by spelling.
import json { Json }

pub table NameKind | label: Str          | first_part: Str | second_part: Str {
  ethiopian        | "Ethiopian name"    | "own name"      | "father’s name"
  family_last      | "Family name last"  | "given name"    | "family name"
  family_first     | "Family name first" | "family name"   | "given name"
}

// The names that a student has to learn to handle. A lookalike is spelled as if it were of another
// kind, as with an Ethiopian called Daniel Simon.
pub table NameCase    | kind: NameKind | label: Str {
  ethiopian           | :ethiopian     | "Ethiopian names"
  three_part          | :ethiopian     | "Ethiopian names with a grandfather’s name"
  ethiopian_lookalike | :ethiopian     | "Ethiopian names that look European"
  family_last         | :family_last   | "Family names printed last"
  family_lookalike    | :family_last   | "Family names that look Ethiopian"
  family_first        | :family_first  | "Family names printed first"
}

pub NameCase is Json

// `first` and `second` are in the order that a title page prints them.
pub data Name { case: NameCase, first: Text, second: Text, grandfather: Text? = none }

pub fn Name.kind(self) -> NameKind { @case.kind }

pub fn Name.printed(self) -> Text {
  if @grandfather is some(grandfather) {
    "{@first} {@second} {grandfather}"
  } else {
    "{@first} {@second}"
  }
}

pub fn Name.in_reference(self) -> Text {
  claim if @kind() == :ethiopian { result == @first + " " + @second }
  claim if @kind() == :family_last { result == @second + ", " + @first.first_chars(1) + "." }
  claim if @kind() == :family_first { result == @first + ", " + @second.first_chars(1) + "." }

  // An Ethiopian is never filed under their father's name, and never loses part of either name.
  claim if @kind() == :ethiopian { result.starts_with(@first) and result.ends_with(@second) }

  match @kind() {
    :ethiopian => "{@first} {@second}"
    :family_last => "{@second}, {@first.first_chars(1)}."
    :family_first => "{@first}, {@second.first_chars(1)}."
  }
}

// The word that a reference starts with, and so is filed under.
pub fn Name.filed_under(self) -> Text {
  claim @in_reference().starts_with(result + if @kind() == :ethiopian { " " } else { ", " })

  if @kind() == :family_last { @second } else { @first }
}

pub fn Name.in_text(self) -> Text {
  claim result == match @kind() {
    :ethiopian => @first + " " + @second
    :family_last => @second
    :family_first => @first
  }

  // A reader who has only the citation can find its reference in the list.
  claim result == @filed_under() or result.starts_with(@filed_under() + " ")

  if @kind() == :ethiopian { @in_reference() } else { @filed_under() }
}

// Each word of the name, with what it is.
pub fn Name.explained(self) -> List<(Text, Text)> {
  var parts: List<(Text, Text)> = [(@first, @kind().first_part), (@second, @kind().second_part)]
  if @grandfather is some(grandfather) { parts.push((grandfather, "grandfather’s name")) }
  parts
}

pub table rule_for(kind: NameKind) -> Str {
  :ethiopian    => "Write the person’s own name and then the father’s, both in full, with no comma. Leave out the grandfather’s."
  :family_last  => "Move the family name to the front, and follow it with a comma and the given name’s initial."
  :family_first => "Keep the family name at the front, and follow it with a comma and the given name’s initial."
}

pub table text_rule_for(kind: NameKind) -> Str {
  :ethiopian                    => "Write it as in a reference: the person’s own name and then the father’s, with no comma."
  :family_last or :family_first => "Write the family name alone."
}
