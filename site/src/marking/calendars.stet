// A thesis may print "Sene 2007 E.C." above "June 2015". A student who mixes the two has the right
// year with a distraction's words round it, so it can't be found by its number as the others are.
import ../sources/source { Source }
import ./alignment { Alignment, Extra }
import ./eras { era_size }
import ./rooms { is_cut_off }
import ./words { Span, Typed }

const month_key = "sene"

// "E.C." after the right year is the calendar, and "Sene" beside it is the month. Both together are
// one mistake, the calendar's.
pub fn place_mixed_date(edit alignment: Alignment, source: Source) {
  if not source.prints(:decoy(:ethiopian_year)) { return }
  field = alignment.parts.find_where(part => part.field == :year) else return
  spot = alignment.spots[field] else return
  if spot.choice != :right { return }

  (year, keys) = (spot.span, alignment.free_keys())
  var date = copy year, has_era = false
  if year.start > 0 and keys[year.start - 1] == month_key { date.start -= 1 }
  while date.end < keys.size and not is_cut_off(alignment, date.end, field + 1) {
    if era_size(keys[date.end..]) is some(size) {
      (date.end, has_era) = (date.end + size, true)
    } else if keys[date.end] == month_key {
      date.end += 1
    } else {
      break
    }
  }

  // The year itself is right, so it's left off either end.
  if date == year { return }
  if date.start == year.start { date.start = year.end }
  if date.end == year.end { date.end = year.start }
  alignment.add_extra(date, if has_era { :ethiopian_year } else { :month })
}

// Whether the month was cited as part of the calendar's mistake.
pub fn hides_month(extra: Extra, typed: Typed) -> Bool {
  extra.trap == :ethiopian_year
    and typed.words.find_where(word => word.key == month_key) is some(at)
    and extra.span.has(at)
}
