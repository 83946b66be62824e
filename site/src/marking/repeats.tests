import ../house/names { Name }
import ../house/style { Kind, write }
import ../samples
import ../sources/invent { invent }
import ../verdicts { on_reference, on_sample, tally, verdict }
import ./marking { mark }

test "an author who's given as the editor too is still taken where they first appear" {
  answer =
    samples.chapter.replace("Tigist Bekele", "Bekele, T.").replace("Kamau, N.", "Bekele, Tigist")
  rows = mark(samples.source(:chapter), answer).rows
  expect rows[0].faults == [:name(:father_first)] and rows[3].faults == [:unknown]
}

test "an editor who's given as the author too is still in order as the editor" {
  answer = samples.chapter.replace("Tigist Bekele", "Kamau, N.")
  expect on_reference(:chapter, answer).tally == [1, 0, 0, 0]

  rows = mark(samples.source(:chapter), answer).rows
  expect rows[0].faults == [:unknown] and rows[3].faults == []
}

test "a book's title that's given for the chapter's too is one mistake of fact" {
  expect on_sample(:chapter, "Tolls and Traders", "Salt Roads").tally == [1, 0, 0, 0]
}

test "any fact that's also put in another's place leaves the rest of the answer right" (
  kind: Kind,
  seed: u32,
  from: u8,
  which: u8,
) {
  source = invent(kind, [], seed)
  copied = Int(from) % source.parts().size
  for lost in 0..source.parts().size {
    if lost == copied { continue }
    var parts = source.parts()
    parts[lost].fact = match parts[copied].fact {
      :name(name) if which % 2 == 0 => :text(name.printed())
      else => parts[copied].fact
    }

    for at, row in mark(source, write(parts)).rows {
      expect row.fails(:facts) == (at == lost) and not row.fails(:order)
      if (lost - copied).abs() > 1 and at != lost { expect row.faults == [] }
    }
  }
}

test "an author's initials aren't taken for a degree that's in its own place" {
  author = Name { case: :three_part, first: "Meron", second: "Alemu", grandfather: "Wolde" }
  thesis = samples.source(:thesis, author: author)
  answer = write(thesis.parts()).replace("Meron Alemu", "Wolde, M. A.")
  expect tally(thesis, answer.replace("MA thesis", each("M.A. thesis", "Master's thesis")))
    == [0, 1, 0, 1]
}

test "any fact that's repeated in place of its neighbour is that one wrong fact" (
  kind: Kind,
  seed: u32,
) {
  source = invent(kind, [], seed)
  for at, part in source.parts() {
    for neighbour in [at - 1, at + 1] {
      some(:text(wrong)) = source.parts().get(neighbour)?.fact else continue
      if part.fact is :name(_) { continue }
      var parts = source.parts()
      parts[at].fact = :text(wrong)
      found = verdict(source, write(parts))
      expect found.tally == [1, 0, 0, 0] and found.missed == [:find(part.field)]
    }
  }
}

test "a wrong fact that has the next fact in it is one mistake, unless that's just given twice" {
  wrong = each("Nairobi University", "University of Nairobi")
  expect on_sample(:book, "2nd", wrong).quotes == [wrong]
  expect on_sample(:book, "Nairobi: ", "York: Wanza Books, ").tally == [2, 0, 0, 0]
}
