import ../sources/stock
import ./words { keys_of }

test "no name in the stock could be taken for another, or for a word of a title" {
  names = stock.ethiopian_own_names
    + stock.ethiopian_fathers
    + stock.shared_given_names
    + stock.shared_second_names
    + stock.given_names
    + stock.family_names
    + stock.family_first_names.flat_map(name => [name.0, name.1])

  others = stock.publishers
    + stock.places
    + stock.printers
    + stock.printing_towns
    + stock.universities
    + stock.districts
    + stock.subjects.flat_map(
      it => it.papers + it.theses + it.books.flat_map(book => [book.0, book.1])
    )

  words = Set.of((names + others).flat_map(keys_of))
  for first in names {
    name = Name { case: :ethiopian, first, second: first }
    for word in words {
      expect meant_word(name, word) is none or [word] == keys_of(first)
    }
  }
}
