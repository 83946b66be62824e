import ../house/style { Kind }
import ../samples
import ./marking { mark }

test "each piece has its field, and the first way in which it's wrong" {
  found = pieces(mark(samples.source(:thesis), "Bekele, T. (June 2015). Weavers in Chencha."))
  expect found.map(it => "{it.before}[{it.words}]{it.after}")
    == ["[Bekele, T.] ", "([June] ", "[2015]). ", "[Weavers in Chencha]."]

  expect found.map(it => it.field) == [:author, none, :year, :title]
  expect found.map(it => it.fault) == [:names, :facts, none, none]
}

test "the pieces add up to the answer" (kind: Kind, from: u8, noise: Text) {
  marking = mark(samples.source(kind), samples.book.last_bytes(from) + noise)
  shown = pieces(marking).map(it => it.before + it.words + it.after).join("")
  expect shown == marking.typed.between(0, marking.typed.words.size)
}

test "a volume and its issue stay together" {
  found = clusters(pieces(mark(samples.source(:article), samples.article)))
  expect found.map(cluster => cluster.size) == [1, 1, 1, 1, 1, 2, 1]
}

test "a mistake that has words on both sides of another piece is labelled on both" {
  found =
    pieces(mark(samples.source(:thesis), "Tigist Bekele (early June 1999). Weavers in Chencha."))
  expect found.map(it => (it.words, it.field))[1..4]
    == [("early", :year), ("June", none), ("1999", :year)]
}
