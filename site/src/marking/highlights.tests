import ../samples
import ./marking { mark }

test "only the facts that went wrong are singled out" {
  source = samples.source(:chapter)
  answer = samples.chapter.replace("Tigist Bekele", "Simon, R.") + " Reprinted 2018."
  marking = mark(source, answer)
  taken = source.items().filter(item => highlight(marking, item) == :taken)
  overlooked = source.items().filter(item => highlight(marking, item) == :overlooked)
  expect taken.map(item => item.fact.printed()) == ["2018", "Ruth Simon"]
  expect overlooked.map(item => item.fact.printed()) == ["Tigist Bekele Wolde"]
}
