import random
import ../house/style { write }
import ./details

test "each layout prints just the fields and the traps of its kind" (role: Role) {
  var rng = random.new(3)
  kind = each(Kind.all)
  source = lay_out(kind, details.draw(edit rng, :ethiopian))
  expect source.prints(role) == can_print(kind, role)
}

test "a chapter's pages end where the next chapter's begin" {
  var rng = random.new(3)
  drawn = Details { ..details.draw(edit rng, :ethiopian), page_starts: [41, 60, 85, 99] }
  expect [drawn.pages(0), drawn.pages(1), drawn.pages(2)] == ["41–59", "60–84", "85–98"]
  expect write(chapter(drawn).parts()).contains(", pp. 60–84. ")
}

test "June 2019 falls in the Ethiopian year 2011" {
  var rng = random.new(3)
  source = thesis(Details { ..details.draw(edit rng, :ethiopian), year: 2019 })
  expect source.shows(Item { role: :decoy(:ethiopian_year), fact: :text("2011") })
  expect source.shows(Item { role: :wanted(:year), fact: :text("2019") })
}
