// A reference to file among five others, and how each gap between them is marked.
import ../house/filing_order { Stray, Work }
import ../sources/skills { Strand }

pub const list_size = 5

// A gap is known by how many references come before it.
pub type Gap = Int where 0 <= it <= list_size

pub type Filing { pub readonly own: Work, pub readonly others: List<Work> }
  claim is_fair(@own, @others)

// The list is in order, nothing ties, and filing under another word of the name is never right.
pub spec fn is_fair(own: Work, others: [Work]) -> Bool {
  others.size == list_size
    and is_in_order(others)
    and (every other in others { other.rank() != own.rank() })
    and every stray in own.author.strays { gap_of_word(others, stray) != gap_of(others, own) }
}

pub spec fn is_in_order(works: [Work]) -> Bool {
  every i, later in works {
    every j in 0..i { works[j].rank() < later.rank() }
  }
}

pub fn Filing.of(own: Work, others: [Work]) -> Filing? {
  claim (result is not none) == is_fair(own, others)
  claim if result is some(filing) { filing.own == own and filing.others == others }

  if others.size != list_size or others.any(other => other.rank() == own.rank()) { return none }
  for i, later in others {
    if others[..i].any(earlier => later.rank() <= earlier.rank()) { return none }
  }

  right = gap_of(others, own)
  if own.author.strays.any(stray => gap_of_word(others, stray) == right) { return none }
  Filing { own, others }
}

pub fn gap_of(others: [Work], work: Work) -> Int {
  others.count(other => other.rank() < work.rank())
}

pub fn gap_of_word(others: [Work], stray: Stray) -> Int {
  others.count(other => other.author.key < stray.key)
}

// Whether the list would be in order with the reference at `gap`.
spec fn Filing.is_in_order_at(self, gap: Int) -> Bool {
  every i, other in @others {
    if i < gap { other.rank() < @own.rank() } else { @own.rank() < other.rank() }
  }
}

pub fn Filing.right_gap(self) -> Gap {
  // Exactly one gap keeps the list in order, and no other word of the name would go there.
  claim every gap: Gap { @is_in_order_at(gap) == (gap == result) }
  claim every stray in @own.author.strays { gap_of_word(@others, stray) != result }

  proof count_is_place(@others, other => other.rank() < @own.rank())
  gap_of(@others, @own)
}

// Where the works that pass a test all come first, their count is where they end.
pub proof fn count_is_place(works: [Work], is_before: fn(Work) -> Bool) {
  require every i, later in works {
    every j in 0..i {
      if is_before(later) { is_before(works[j]) }
    }
  }

  claim every i, work in works { is_before(work) == (i < works.count(is_before)) }

  if works.size > 0 { count_is_place(works[..works.size - 1], is_before) }
}

// `under` has the word of the name that would go in that gap.
pub type Misfiling = under(Text) | by_year | alphabetically

pub fn Misfiling.strand(self) -> Strand {
  if self is :under(_) { :names } else { :order }
}

// A wrong gap is one mistake, the first that explains it.
pub fn Filing.mistake_at(self, gap: Gap) -> Misfiling? {
  spec is_under_word = @own.author.strays.any(it => gap_of_word(@others, it) == gap)
  claim (result is none) == @is_in_order_at(gap)
  claim (result is some(:under(_))) == is_under_word
  claim (result == :by_year)
    == (result is not none and not is_under_word and @is_by_other_work(gap))

  if gap == @right_gap() { return none }
  stray = @own.author.strays.first_where(it => gap_of_word(@others, it) == gap)
  if stray is some(it) { return :under(it.word) }
  if @is_by_other_work(gap) { :by_year } else { :alphabetically }
}

pub fn Filing.is_by_other_work(self, gap: Gap) -> Bool {
  [gap - 1, gap].any(at => @others.get(at) is some(other) and @is_other_work(other))
}

pub fn Filing.is_other_work(self, work: Work) -> Bool { work.author.key == @own.author.key }
