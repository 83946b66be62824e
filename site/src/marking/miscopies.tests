// Finding a fact that's misspelled or cut short. wrong_facts.tests has the words that are added.
import ../house/style { Kind, write }
import ../samples
import ../sources/invent { invent }
import ../verdicts { on_sample, tally }
import ./align { odd_ones }
import ./marking { mark }

test "a slip of the pen is a miscopy, and takes nothing from its neighbours" {
  expect odd_ones(:book, samples.book.replace("Nairobi", "Niarobi"))
    == ["place: miscopied: Niarobi"]
  expect odd_ones(:book, samples.book.replace("Bekele", "Bekelle"))
    == ["author: miscopied: Tigist Bekelle"]
  expect odd_ones(:book, samples.book.replace("s and Credit", "s Credit"))
    == ["subtitle: miscopied: Caravans Credit"]
}

test "a miscopy can have punctuation in it" {
  expect odd_ones(:article, samples.article.replace("Historical", "Hist."))
    == ["journal: miscopied: Red Sea Hist. Quarterly"]
  expect odd_ones(:book, samples.book.replace("Wanza Books", "Wanza Boo.ks"))
    == ["publisher: miscopied: Wanza Boo.ks"]
}

test "any letter that's dropped from a long fact is one miscopy" (kind: Kind, seed: u32, at: u8) {
  source = invent(kind, [], seed)
  for field, part in source.parts() {
    :text(text) = part.fact else continue
    if text.size < 5 or text[0].is_digit() { continue }
    lost = Int(at) % text.size

    // Losing a comma, or the space after one, is a slip of punctuation.
    if text[lost] == ',' or text[..lost].ends_with(",") { continue }
    answer = write(source.parts()).replace(text, "{text[..lost]}{text[lost + 1..]}")
    expect tally(source, answer) == [1, 0, 0, 0]
    expect mark(source, answer).rows[field].faults == [:miscopied]
  }
}

test "a slip before a title's own comma is part of one miscopy" {
  book = samples.source(:book, title: "Wax, Gold and Chalk")
  expect tally(book, write(book.parts()).replace("Wax", each("Wx", "Ink"))) == [1, 0, 0, 0]
}

test "a title that's cut short doesn't swallow the degree after it" {
  thesis = samples.source(:thesis, title: "Weavers and Their Guilds in Lasta")
  answer = write(thesis.parts()).replace(" in Lasta: An Exploratory Survey. MA", ". M.A.")
  expect mark(thesis, answer).rows[4].faults == [:punctuation("M.A.", "MA")]
}

test "a fact that has lost its first word doesn't swallow the word before it" {
  thesis = samples.source(:thesis, university: "Addis Ababa University")
  expect tally(thesis, write(thesis.parts()).replace("Addis ", "")) == [1, 0, 0, 0]
}

test "a fact that's cut short at either end takes no words from its neighbours" (
  kind: Kind,
  seed: u32,
) {
  source = invent(kind, [], seed)
  house = write(source.parts())
  for at, part in source.parts() {
    :text(text) = part.fact else continue
    words = text.split(' ').list()
    for lost in 1..min(3, words.size) {
      for kept in [words[lost..], words[..words.size - lost]] {
        short = kept.join(" ").trim_suffix(",")
        marking = mark(source, house.replace(text, short))
        for other, row in marking.rows { expect row.faults.is_empty() == (other != at) }

        span = marking.rows[at].span else continue
        expect short.contains(marking.typed.text(span).trim_suffix("."))
      }
    }
  }
}

test "a miscopy that ends in a lone letter doesn't take the next field's full stop" {
  expect on_sample(:book, "and Credit", "and Credi t").tally == [1, 0, 0, 0]
  expect on_sample(:book, "Books", "Book's").tally == [1, 0, 0, 0]
}
