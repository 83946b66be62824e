// A list is fair if somebody in it stands between the author and each other word of their name.
// Every kind of mistake can then be made in it, too.
import ../house/filing_order { Author, Stray, Work }
import ./filing { Filing, Gap, count_is_place, gap_of, gap_of_word, is_in_order }

pub fn is_between(other: Author, author: Author, stray: Stray) -> Bool {
  stray.key < other.key < author.key or author.key < other.key < stray.key
}

pub spec fn is_parted(author: Author, others: [Work]) -> Bool {
  every stray in author.strays { others.any(other => is_between(other.author, author, stray)) }
}

// Whether the word would go neither in the right gap nor beside another work by the author.
spec fn is_apart(own: Work, others: [Work], stray: Stray) -> Bool {
  gap = gap_of_word(others, stray)
  gap != gap_of(others, own) and every i, other in others {
    if other.author.key == own.author.key { gap != i and gap != i + 1 }
  }
}

proof fn one_parts(own: Work, others: [Work], stray: Stray, at: Int) {
  require is_in_order(others) and 0 <= at < others.size
  require is_between(others[at].author, own.author, stray)
  claim is_apart(own, others, stray)

  count_is_place(others, other => other.author.key < stray.key)
}

pub proof fn words_are_apart(own: Work, others: [Work]) {
  require is_in_order(others) and is_parted(own.author, others)
  claim every stray in own.author.strays { is_apart(own, others, stray) } by {
    if others.find_where(other => is_between(other.author, own.author, stray)) is some(at) {
      one_parts(own, others, stray, at)
    }
  }
}

pub proof fn name_can_be_missed(filing: Filing) {
  claim any gap: Gap { filing.mistake_at(gap) is some(:under(_)) }

  prove filing.mistake_at(gap_of_word(filing.others, filing.own.author.strays[0]))
    is some(:under(_))
}

pub proof fn year_can_be_missed(filing: Filing, at: Int) {
  require is_parted(filing.own.author, filing.others)
  require 0 <= at < filing.others.size and filing.is_other_work(filing.others[at])
  claim any gap: Gap { filing.mistake_at(gap) == :by_year }

  words_are_apart(filing.own, filing.others)
  spec far_side = if at == filing.right_gap() { at + 1 } else { at }

  // It's the gap on the other work's far side, where no word of the name would go.
  prove filing.is_by_other_work(far_side)
  prove filing.mistake_at(far_side) == :by_year
}

// Of five wrong gaps, the name's words take two at most, and one other work two more.
pub proof fn alphabet_can_be_missed(filing: Filing) {
  require filing.others.all_distinct(work => work.author.key)
  claim any gap: Gap { filing.mistake_at(gap) == :alphabetically }

  spec strays = filing.own.author.strays
  spec one = gap_of_word(filing.others, strays[0])
  spec two = gap_of_word(filing.others, strays[strays.size - 1])
  spec at = filing.others.find_where(work => filing.is_other_work(work)) else 0
  spec gap = gap_besides(filing.right_gap(), one, two, at, at + 1)

  // It's a gap that's none of those.
  prove not filing.is_by_other_work(gap)
  prove filing.mistake_at(gap) == :alphabetically
}

spec fn gap_besides(a: Int, b: Int, c: Int, d: Int, e: Int) -> Int {
  claim 0 <= result <= 5 and not [a, b, c, d, e].has(result)

  [0, 1, 2, 3, 4].first_where(gap => gap != a and gap != b and gap != c and gap != d and gap != e)
    else 5
}
