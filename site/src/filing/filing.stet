// A reference to file among five others, and how each gap between them is marked.
import ../house/filing_order { Work, name_key, other_words, word_key }
import ../sources/skills { Strand }

pub const list_size = 5

// A gap is known by how many references come before it.
pub type Gap = Int where 0 <= it <= list_size

pub type Filing { pub readonly own: Work, pub readonly others: List<Work> }
  claim is_fair(@own, @others)

// The list is in order, nothing ties, and filing under another word of the name is never right.
pub spec fn is_fair(own: Work, others: [Work]) -> Bool {
  others.size == list_size
    and (every i in 1..others.size { others[i - 1].rank() < others[i].rank() })
    and (every other in others { other.rank() != own.rank() })
    and every word in other_words(own.author) { gap_of_word(others, word) != gap_of(others, own) }
}

pub fn Filing.of(own: Work, others: [Work]) -> Filing? {
  claim (result is not none) == is_fair(own, others)
  claim if result is some(filing) { filing.own == own and filing.others == others }

  if others.size != list_size or others.any(other => other.rank() == own.rank()) { return none }
  for i in 1..others.size {
    if others[i].rank() <= others[i - 1].rank() { return none }
  }

  right = gap_of(others, own)
  if other_words(own.author).any(word => gap_of_word(others, word) == right) { return none }
  Filing { own, others }
}

pub fn gap_of(others: [Work], work: Work) -> Int {
  others.count(other => other.rank() < work.rank())
}

pub fn gap_of_word(others: [Work], word: Str) -> Int {
  others.count(other => name_key(other.author) < word_key(word))
}

// Whether the list would be in order with the reference at `gap`.
spec fn Filing.is_in_order_at(self, gap: Int) -> Bool {
  every i, other in @others {
    if i < gap { other.rank() < @own.rank() } else { @own.rank() < other.rank() }
  }
}

pub fn Filing.right_gap(self) -> Gap {
  // Exactly one gap keeps the list in order, and no other word of the name would go there.
  claim every gap: Gap { @is_in_order_at(gap) == (gap == result) }
  claim every word in other_words(@own.author) { gap_of_word(@others, word) != result }

  gap_of(@others, @own)
}

// `under` has the word of the name that would go in that gap.
pub type Misfiling = under(Text) | by_year | alphabetically

pub fn Misfiling.strand(self) -> Strand {
  if self is :under(_) { :names } else { :order }
}

// A wrong gap is one mistake, the first that explains it.
pub fn Filing.mistake_at(self, gap: Gap) -> Misfiling? {
  spec is_under_word = other_words(@own.author).any(word => gap_of_word(@others, word) == gap)
  claim (result is none) == @is_in_order_at(gap)
  claim (result is some(:under(_))) == is_under_word
  claim (result == :by_year)
    == (result is not none and not is_under_word and @is_by_other_work(gap))

  if gap == @right_gap() { return none }
  word = other_words(@own.author).first_where(it => gap_of_word(@others, it) == gap)
  if word is some(it) { return :under(it) }
  if @is_by_other_work(gap) { :by_year } else { :alphabetically }
}

fn Filing.is_by_other_work(self, gap: Gap) -> Bool {
  [gap - 1, gap].any(at => @others.get(at) is some(other) and @is_other_work(other))
}

pub fn Filing.is_other_work(self, work: Work) -> Bool {
  name_key(work.author) == name_key(@own.author)
}
