// A thesis may print "Sene 2007 E.C." above "June 2015". A student who mixes the two has the right
// year with a distraction's words round it, so it can't be found by its number as the others are.
import ../sources/source { Source }
import ./alignment { Alignment, Extra }
import ./words { Span, Typed, eras, is_one_letter }

const month_key = "sene"

// The words of the era, with its stops and without.
pub fn era_words() -> Text {
  eras.flat_map(era => [era] + era.char_list().map(c => "{c}")).join(" ")
}

// "E.C." after the right year is the calendar, and "Sene" beside it is the month. Both together are
// one mistake, the calendar's.
pub fn place_mixed_date(edit alignment: Alignment, source: Source) {
  if not source.prints(:decoy(:ethiopian_year)) { return }
  field = alignment.parts.find_where(part => part.field == :year) else return
  spot = alignment.spots[field] else return
  if spot.choice != :right { return }

  (year, keys) = (spot.span, alignment.free_keys())
  var date = copy year, has_era = false
  if year.start > 0 and keys[year.start - 1] == month_key { date.start -= 1 }
  while date.end < keys.size {
    // What follows a full stop is the title, if that's lacking, as in "(2015). EC Law".
    if alignment.typed.words[date.end].gap.has('.') and alignment.unplaced().has(field + 1) {
      break
    }

    match keys[date.end..] {
      [key, ..] if eras.has(key) => (date.end, has_era) = (date.end + 1, true)
      [one, next, ..] if is_one_letter(one) and eras.has(one + next) =>
        (date.end, has_era) = (date.end + 2, true)
      [key, ..] if key == month_key => date.end += 1
      else => break
    }
  }

  // The year itself is right, so it's left off either end.
  if date == year { return }
  if date.start == year.start { date.start = year.end }
  if date.end == year.end { date.end = year.start }
  alignment.add_extra(date, if has_era { :ethiopian_year } else { :month })
}

// Whether the month was cited as part of the calendar's mistake.
pub fn hides_month(extra: Extra, typed: Typed) -> Bool {
  extra.trap == :ethiopian_year
    and typed.words.find_where(word => word.key == month_key) is some(at)
    and extra.span.has(at)
}
