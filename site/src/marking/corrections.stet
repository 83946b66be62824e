// Puts each mistake into words for the student.
import ../house/names { rule_for, text_rule_for }
import ../house/style { Field, Form }
import ../sources/skills { Strand }
import ./alignment { Extra }
import ./marking { Fault, Marking }
import ./words { Span }

// `wrote` or `expected` is empty where there's nothing to quote.
pub data Correction { strand: Strand, heading: Text, wrote: Text, expected: Text, advice: Text }

// Lists the mistakes strand by strand, and within a strand in the house order.
pub fn corrections(marking: Marking) -> List<Correction> {
  var found = List<Correction>()
  for at, row in marking.rows {
    for fault in row.faults { found.push(for_fault(marking, at, fault)) }
  }

  for extra in marking.extras { found.push(for_extra(marking, extra)) }

  found.sorted_by(correction => Int(correction.strand))
}

fn for_fault(marking: Marking, at: Int, fault: Fault) -> Correction {
  row = marking.rows[at]
  (heading, advice) = explain(marking, at, fault)
  (wrote, expected) = match fault {
    :punctuation(typed, house) => (typed, house)
    :misplaced => (Text(""), Text(""))
    else => (row.span.map(span => quote(marking, span)) else "", row.part.cited())
  }

  Correction { strand: fault.strand(), heading, wrote, expected, advice }
}

fn quote(marking: Marking, span: Span) -> Text {
  marking.own_runs(span).map(run => marking.typed.text(run)).join(" … ")
}

fn explain(marking: Marking, at: Int, fault: Fault) -> (Text, Text) {
  part = marking.rows[at].part
  field = part.field.label.lower_ascii()
  match fault {
    :missing => ("You left out the {field}", "It’s marked on the source.")
    :miscopied => ("You miscopied the {field}", "Check it letter by letter against the source.")
    :unknown => ("The source doesn’t give that for the {field}", "Copy it in full from the page.")
    :lured(trap) => ("You took the {trap.label} for the {field}", trap.lesson)
    :misplaced => ("You put the {field} out of order", proper_place(marking, at))
    :punctuation(_, _) =>
      ("Check the punctuation of the {field}", punctuation_rule(part.field, part.form))
    :name(slip) => {
      :name(name) = part.fact else panic("only a name can break the rule for names")
      stated = "The slip says “{name.kind().label}”."
      rule = if part.form == :full { rule_for(name.kind()) } else { text_rule_for(name.kind()) }
      ("The {field}’s name breaks its rule", "{stated} {slip.advice} {rule}")
    }
  }
}

fn proper_place(marking: Marking, at: Int) -> Text {
  labels = marking.rows.map(row => row.part.field.label.lower_ascii())
  if at == 0 { return "It comes first, before the {labels[1]}." }
  if at == labels.size - 1 { return "It comes last, after the {labels[at - 1]}." }
  "It goes between the {labels[at - 1]} and the {labels[at + 1]}."
}

fn for_extra(marking: Marking, extra: Extra) -> Correction {
  form = marking.rows.first()?.part.form else :full
  Correction {
    strand: :facts,
    heading: "Leave out the {extra.trap?.label else "extra words"}",
    wrote: quote(marking, extra.span),
    expected: "",
    advice: extra.trap?.lesson else "They aren’t part of a {form.noun} in the house style.",
  }
}

table punctuation_rule(field: Field, form: Form) -> Str {
  :author                          | :in_text => "The whole citation goes in round brackets, and the author comes straight after the first."
  :coauthor                        | :in_text => "Join two authors with “and”."
  :year                            | :in_text => "The year follows a comma, with no brackets of its own."
  :author                          | _        => "Nothing comes before the author. A family name takes a comma, and an initial a full stop."
  :coauthor                        | _        => "Join two authors with “and”. A family name takes a comma, and an initial a full stop."
  :year                            | _        => "The year goes in round brackets, with just a space before them."
  :title                           | _        => "The title follows a full stop, and has no quotation marks."
  :subtitle                        | _        => "A colon and a space join the subtitle to the title."
  :edition                         | _        => "After a full stop, write the edition as “2nd edn” or “3rd edn”."
  :chapter_title or :article_title | _        => "It goes in double quotation marks, with a full stop outside them on each side."
  :editor                          | _        => "After a full stop, write “In”, the editor’s name and “(ed.)”. A family name takes a comma, and an initial a full stop."
  :book_title                      | _        => "The book’s title follows a comma, and has no quotation marks."
  :journal                         | _        => "The journal follows a full stop, with no “In” and no quotation marks."
  :volume                          | _        => "The volume is a bare number, after a comma."
  :issue                           | _        => "The issue goes in round brackets, touching the volume."
  :pages                           | _        => "After a comma, write “pp.” and the pages with a dash between them, and then a full stop."
  :page                            | _        => "After a comma, write “p.”, a space and the number, and then close the bracket."
  :place                           | _        => "The place follows a full stop."
  :publisher                       | _        => "The publisher follows a colon, and a full stop ends the reference."
  :degree                          | _        => "After a full stop, write the degree’s letters with no dots, and then “thesis”."
  :university                      | _        => "The university follows a comma, and a full stop ends the reference."
}
