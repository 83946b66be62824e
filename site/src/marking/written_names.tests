import ../house/style { Kind, write }
import ../samples
import ../sources/invent { invent }
import ../sources/stock
import ../verdicts { on_reference }
import ./corrections { corrections }
import ./marking { mark }
import ./words { keys_of }

test "no name in the stock could be taken for another, or for a word of a title" {
  names = stock.ethiopian_own_names
    + stock.ethiopian_fathers
    + stock.shared_given_names
    + stock.shared_second_names
    + stock.given_names
    + stock.family_names
    + stock.family_first_names.flat_map(name => [name.0, name.1])

  others = stock.publishers
    + stock.places
    + stock.printers
    + stock.printing_towns
    + stock.universities
    + stock.districts
    + stock.subjects.flat_map(
      it => it.papers + it.theses + it.books.flat_map(book => [book.0, book.1])
    )

  words = Set.of((names + others).flat_map(keys_of))
  for first in names {
    name = Name { case: :ethiopian, first, second: first }
    for word in words {
      expect meant_word(name, word) is none or [word] == keys_of(first)
    }
  }
}

test "a word that's nearly part of a name doesn't hide the name itself" {
  answer = samples.book.replace("Kamau, N.", "Nora Kamau")
  marking = mark(samples.source(:book), "Nor {answer}")
  expect marking.rows[1].faults == [:name(:family_not_first)]
  expect marking.extras.map(extra => marking.typed.text(extra.span)) == ["Nor"]
}

test "a name is the right fact in any form, even in place of any word of another fact" (
  kind: Kind,
  seed: u32,
  which: u8,
  at: u8,
) {
  source = invent(kind, [], seed)
  for field, part in source.parts() {
    :name(name) = part.fact else continue
    var others = source.parts()
    _ = others.remove(field)
    var words = write(others).split(' ').map(word => Text(word))
    forms = samples.forms_of(name)
    replaced = Int(at) % words.size
    words[replaced] = forms[Int(which) % forms.size]
    row = mark(source, words.join(" ")).rows[field]
    expect row.passes(:facts) and row.marked.has(:names)
  }
}

test "another word for either of an Ethiopian's names is marked as a misspelling of it is" (
  kind: Kind,
  seed: u32,
  pick: u8,
  is_first: Bool,
  surround: u8,
) {
  source = invent(kind, [], seed)
  house = write(source.parts())
  other = samples.one_of(["John", "Gebre", "Jo", "Adam", "Xyzzy"], pick)
  around = samples.one_of(["_", "Dr _", "_, B.A.", "_ et al.", "(_)"], surround)
  for item in source.items() {
    :name(name) = item.fact else continue
    if name.kind() != :ethiopian { continue }

    // A bystander is put in the author's place.
    cited = if item.role is :wanted(_) {
      name.in_reference()
    } else {
      source.parts()[0].fact.in_reference()
    }

    word = if is_first { name.first } else { name.second }
    [wrong, misspelled] = [other, "{word}q"].map(it => {
      mark(source, house.replace(cited, around.replace("_", name.in_reference().replace(word, it))))
    }) else panic("there are two")

    expect corrections(wrong).map(it => it.heading) == corrections(misspelled).map(it => it.heading)
    expect wrong.rows.map(row => (row.span, row.marked))
      == misspelled.rows.map(row => (row.span, row.marked))
  }
}

test "one wrong word in an Ethiopian name is a miscopy, and its form counts as right" {
  answer = samples.thesis.replace("Tigist Bekele", each("Tigist Kebede", "John Bekele"))
  expect mark(samples.source(:thesis), answer).rows[0].faults == [:miscopied]
  expect on_reference(:thesis, answer).comes_back() == ["Finding the author"]
  expect on_reference(:thesis, answer).passed.has(:name(:three_part))
}
