// The two pages of each kind of source, with every optional fact and every distraction on them.
import ../house/names { Name }
import ../house/style { Fact, Field, Kind }
import ./details { Details }
import ./source { Item, Line, Look, Role, Source }
import ./traps { Trap, traps_in }

pub fn can_print(kind: Kind, role: Role) -> Bool {
  match role {
    :wanted(field) => kind.fields().has(field)
    :decoy(trap) => traps_in(kind).has(trap)
  }
}

pub fn lay_out(kind: Kind, details: Details) -> Source {
  claim result.kind == kind
  claim every role: Role { result.prints(role) == can_print(kind, role) }
  claim result.shows(Item { role: :wanted(:author), fact: :name(details.author) })
  claim every author: Fact {
    if result.shows(Item { role: :wanted(:author), fact: author }) {
      author == :name(details.author)
    }
  }

  match kind {
    :book => book(details)
    :chapter => chapter(details)
    :article => article(details)
    :thesis => thesis(details)
  }
}

fn book(details: Details) -> Source {
  front: List<Line> = [
    decoy(:series, :series_title, details.subject.series),
    person(:series, :decoy(:series_editor), details.overseer, before: "Series editor: "),
    fact(:title, :title, details.book.0),
    fact(:subtitle, :subtitle, details.book.1),
    fact(:statement, :edition, details.edition, after: " edition"),
    decoy(:byline, :honorific, details.honorific, after: " "),
    person(:byline, :wanted(:author), details.author),
    person(:byline, :wanted(:coauthor), details.colleague, before: " and "),
    person(:credit, :decoy(:foreword_writer), details.bystanders.0, before: "with a foreword by "),
    plain(:emblem, ""),
    fact(:imprint, :publisher, details.publisher),
    fact(:imprint, :place, details.place),
  ]

  back: List<Line> = [
    decoy(:small_print, :first_edition_year, "{details.earlier_year}", before: "First edition "),
    fact(:small_print, :year, "{details.year}", before: "This edition published "),
    decoy(:small_print, :reprint_year, "{details.later_year}", before: "Reprinted "),
    plain(:summary, rights),
    plain(:summary, "A catalogue record for this book is available from the national library."),
    decoy(:small_print, :printer, details.printer, before: "Printed and bound by "),
    decoy(:small_print, :printing_town, details.printing_town, before: "Printed in "),
  ]

  Source { kind: :book, front, back }
}

const rights = "All rights reserved. No part of this book may be reproduced, stored or transmitted in any form without permission in writing."

fn chapter(details: Details) -> Source {
  front: List<Line> = [
    decoy(:series, :series_title, details.subject.series),
    person(:series, :decoy(:series_editor), details.overseer, before: "Series editor: "),
    fact(:title, :book_title, details.book.0),
    decoy(
      :statement,
      :conference_year,
      "{details.earlier_year}",
      before: "Papers from a conference held in ",
    ),
    person(:byline, :wanted(:editor), details.colleague, before: "edited by "),
    plain(:emblem, ""),
    fact(:imprint, :publisher, details.publisher),
    fact(:imprint, :place, details.place),
    fact(:small_print, :year, "{details.year}", before: "First published "),
    decoy(:small_print, :reprint_year, "{details.later_year}", before: "Reprinted "),
    decoy(:small_print, :printer, details.printer, before: "Printed by "),
  ]

  back: List<Line> = [
    plain(:heading, "Contents"),
    decoy(:contents, :other_chapter, details.papers[0]),
    person(:contents, :decoy(:other_chapter), details.bystanders.0),
    decoy(:contents, :other_chapter, details.pages(0)),
    fact(:marked_entry, :chapter_title, details.papers[1]),
    person(:marked_entry, :wanted(:author), details.author),
    fact(:marked_entry, :pages, details.pages(1)),
    decoy(:contents, :other_chapter, details.papers[2]),
    person(:contents, :decoy(:other_chapter), details.bystanders.1),
    decoy(:contents, :other_chapter, details.pages(2)),
  ]

  Source { kind: :chapter, front, back }
}

fn article(details: Details) -> Source {
  front: List<Line> = [
    fact(:masthead, :journal, details.subject.journal),
    fact(:issue, :volume, "{details.volume}", before: "Volume "),
    fact(:issue, :issue, "{details.issue}", before: "Number "),
    fact(:issue, :year, "{details.year}"),
    plain(:emblem, ""),
    person(:credit, :decoy(:journal_editor), details.overseer, before: "Editor: "),
    decoy(:imprint, :journal_publisher, details.publisher, before: "Published by "),
  ]

  back: List<Line> = [
    fact(:series, :pages, details.pages(0), before: "Research article · pages "),
    fact(:title, :article_title, details.papers[0]),
    decoy(:byline, :honorific, details.honorific, after: " "),
    person(:byline, :wanted(:author), details.author),
    person(:byline, :wanted(:coauthor), details.colleague, before: " and "),
    plain(:summary, abstract),
    decoy(:small_print, :received_year, "{details.earlier_year}", before: "Received November "),
    decoy(:small_print, :download_year, "{details.later_year}", before: "Downloaded March "),
  ]

  Source { kind: :article, front, back }
}

const abstract = "Abstract. Drawing on three seasons of fieldwork, this article questions the usual account, sets out the evidence for another, and suggests where later work might begin."

fn thesis(details: Details) -> Source {
  degree = details.degree

  // In June, the Ethiopian calendar is eight years behind the Gregorian.
  ethiopian_year = details.year - 8
  front: List<Line> = [
    plain(:emblem, ""),
    fact(:heading, :university, details.university),
    decoy(:series, :department, details.subject.department),
    fact(:title, :title, details.thesis.0),
    fact(:subtitle, :subtitle, details.thesis.1),
    person(:byline, :wanted(:author), details.author, before: "by "),
    decoy(:byline, :earlier_degree, degree.earlier, before: ", "),
    fact(
      :statement,
      :degree,
      degree.short,
      before: "A thesis submitted for the degree of {degree.full} (",
      after: ")",
    ),
    decoy(:imprint, :ethiopian_year, "{ethiopian_year}", before: "Sene ", after: " E.C."),
    Line { ..decoy(:imprint, :month, "June", after: " "), runs_on: true },
    fact(:imprint, :year, "{details.year}"),
  ]

  back: List<Line> = [
    plain(:heading, "Approval"),
    plain(:summary, approval),
    person(:signature, :decoy(:advisor), details.overseer, before: "Advisor: "),
    plain(:signature, "Chair of the examining board"),
    decoy(:stamp, :deposit_year, "{details.year + 1}", before: "Library copy, deposited "),
  ]

  Source { kind: :thesis, front, back }
}

const approval = "We certify that we have read this thesis and examined the candidate, and we recommend that it be accepted as meeting the requirements for the degree."

fn plain(look: Look, words: Str) -> Line { Line { look, before: words } }

fn fact(look: Look, field: Field, text: Str, before: Str = "", after: Str = "") -> Line {
  Line { look, before, item: Item { role: :wanted(field), fact: :text(text) }, after }
}

fn decoy(look: Look, trap: Trap, text: Str, before: Str = "", after: Str = "") -> Line {
  Line { look, before, item: Item { role: :decoy(trap), fact: :text(text) }, after }
}

fn person(look: Look, role: Role, name: Name, before: Str = "") -> Line {
  Line { look, before, item: Item { role, fact: :name(name) } }
}
