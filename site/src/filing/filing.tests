import ../house/names { NameCase }
import ./lists { ruths_book, thesis, tigists_list, work }

fn mistakes(filing: Filing) -> List<Misfiling?> { List.filled_by(6, gap => filing.mistake_at(gap)) }

test "each wrong gap is the first mistake that explains it" {
  expect mistakes(thesis())
    == [:alphabetically, :under("Bekele"), :alphabetically, :by_year, none, :under("Wolde")]
}

test "the same spelling is filed by its stated kind" {
  expect mistakes(ruths_book(:ethiopian_lookalike))[2..]
    == [:alphabetically, none, :under("Simon"), :alphabetically]
  expect mistakes(ruths_book(:family_last))[2..]
    == [:alphabetically, :under("Ruth"), none, :alphabetically]
}

test "a gap beside the author's other work is under names, if another word would go there" {
  var others = tigists_list()
  others[4] = work(:ethiopian, "Tigist", "Bekele", 2020)
  _ = others.remove(3)
  others.insert(0, work(:ethiopian, "Abebe", "Desta", 2010))
  filing = Filing.of(thesis().own, others) else panic("it's a fair list")
  expect mistakes(filing)[4..] == [none, :under("Wolde")]
}

test "a list is refused if two words of the name share a gap, or it ties or is out of order" {
  case = each(NameCase.ethiopian_lookalike, NameCase.family_last)
  expect Filing.of(work(case, "Ruth", "Simon", 2015), tigists_list()) is none
  expect Filing.of(work(:ethiopian, "Tigist", "Bekele", 2004), tigists_list()) is none
  expect Filing.of(thesis().own, tigists_list().reversed()) is none
  expect Filing.of(thesis().own, tigists_list()[1..]) is none
}
