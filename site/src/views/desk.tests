import test_tabs { css }
import ../visits { open_at, round_of }

with test_tabs

test "every fact that the reference needs is on the screen, and every name's kind is stated" {
  round = round_of(each(Kind.all), each(0..4))
  tab = open_at(round)
  for part in round.source().reference() {
    expect tab.is_visible(css(".leaf .fact", text: part.fact.printed()))
    :name(name) = part.fact else continue
    stated = "{name.kind().label} {name.first} {name.kind().first_part} {name.second} "
    expect tab.texts(css(".slip li")).any(entry => entry.starts_with(stated))
  }
}
