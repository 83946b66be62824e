// Lists for tests whose gaps are worked out by hand.
import ../house/filing_order { Author, Work }
import ../house/names { Name, NameCase }
import ./filing { Filing }

pub fn work(case: NameCase, first: Str, second: Str, year: Int) -> Work {
  Work { author: Author(Name { case, first, second }), year }
}

fn first_three() -> List<Work> {
  [
    work(:family_lookalike, "Ruth", "Alemu", 2009),
    work(:ethiopian, "Dawit", "Alemu", 2011),
    work(:family_first, "Kovács", "Eszter", 2014),
  ]
}

pub fn tigists_list() -> List<Work> {
  first_three()
    + [work(:ethiopian, "Tigist", "Bekele", 2004), work(:ethiopian, "Tigist", "Desta", 2010)]
}

pub fn thesis() -> Filing {
  author = Name { case: :three_part, first: "Tigist", second: "Bekele", grandfather: "Wolde" }
  Filing.of(Work { author: Author(author), year: 2015 }, tigists_list())
    else panic("it's a fair list")
}

pub fn ruths_book(case: NameCase) -> Filing {
  others = first_three()
    + [work(:ethiopian, "Selamawit", "Haile", 2008), work(:ethiopian, "Tigist", "Desta", 2010)]
  Filing.of(work(case, "Ruth", "Simon", 2015), others) else panic("it's a fair list")
}
