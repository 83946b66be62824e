import ../house/style { write }
import ../samples
import ../sources/stock
import ../verdicts { on_reference, on_sample, tally, verdict_with }
import ./marking { mark }

test "a degree's full name beside its letters is the right fact, with the wrong punctuation" {
  expect on_sample(:thesis, "MA", "Master of Arts (MA)").tally == [0, 0, 0, 1]
  expect on_sample(:thesis, "MA", "MA (Master of Arts)").tally == [0, 0, 0, 1]
  expect on_sample(:thesis, "MA", "Master of Arts").tally == [0, 0, 0, 1]
  expect on_sample(:thesis, "MA", "Master of Science (MA)").tally[0] == 1
}

test "a degree that's copied as printed brings back only its punctuation" {
  expect on_sample(:thesis, "MA", each("Master of Arts (MA)", "MA (Master of Arts)")).missed
    == [:punctuate(:degree)]
}

// The degrees come from the stock, so that one that's added there has to be recognised too.
test "a degree's letters are the right fact beside its own name, and beside no other's" {
  degrees = stock.subjects.map(subject => subject.degree) + [stock.doctorate]
  for degree in degrees {
    thesis = samples.source(:thesis, degree: degree)
    for other in degrees {
      for written in side_by_side(other.full, degree.short)
          + side_by_side(other.full, dotted(degree.short)) {
        answer = write(thesis.parts()).replace(degree.short, written)
        if other == degree {
          expect tally(thesis, answer) == [0, 0, 0, 1]
          expect mark(thesis, answer).rows[4].fails(:punctuation)
        } else {
          expect tally(thesis, answer)[0] == 1
        }
      }
    }
  }
}

fn side_by_side(name: Str, letters: Str) -> List<Text> {
  [(name, letters), (letters, name)].flat_map(((one, other)) => [
    "{one} ({other})",
    "({one}) {other}",
    "{one} {other}",
    "{one}, {other}",
    "{one} – {other}".lower_ascii(),
  ])
}

// "PhD" becomes "Ph.D.".
fn dotted(letters: Str) -> Text {
  var text = ""
  for c in letters.chars {
    if c is 'A'..='Z' and not text.is_empty() { text.add(".") }
    text.push_char(c)
  }

  "{text}."
}

test "Masters with the right degree, or alone, is one mistake of punctuation" {
  degree = each("Masters of Arts", "Master's of Arts", "Masters of Arts (MA)", "Masters")
  found = on_sample(:thesis, "MA", degree)
  expect found.tally == [0, 0, 0, 1] and found.missed == [:punctuate(:degree)]
}

test "Masters with another degree is one mistake of fact" {
  found = on_sample(:thesis, "MA", each("Masters of Science", "Master's (MSc)"))
  expect found.tally == [1, 0, 0, 0] and found.missed == [:find(:degree)]
}

test "Master's beside its letters is one mistake of punctuation, the degree's" {
  answer = samples.thesis.replace("MA", "Master's (MA)")
  expect on_reference(:thesis, answer).tally == [0, 0, 0, 1]
  expect mark(samples.source(:thesis), answer).rows[4].fails(:punctuation)
}

test "Master's is the right fact on either side of any master's letters, and beside no others" {
  for degree in stock.subjects.map(subject => subject.degree) + [stock.doctorate] {
    thesis = samples.source(:thesis, degree: degree)
    for level in ["Master's", "Master’s", "Masters"] {
      for written in side_by_side(level, degree.short) + side_by_side(level, dotted(degree.short)) {
        answer = write(thesis.parts()).replace(degree.short, written)
        if degree.full.starts_with("Master") {
          expect tally(thesis, answer) == [0, 0, 0, 1]
          expect mark(thesis, answer).rows[4].fails(:punctuation)
        } else {
          expect tally(thesis, answer)[0] == 1
        }
      }
    }
  }
}

// The stock's degrees, those that its candidates hold already, and two that it doesn't have.
const named_degrees: List<(Text, Text)> = [
  ("Master of Arts", "MA"),
  ("Master of Science", "MSc"),
  ("Doctor of Philosophy", "PhD"),
  ("Bachelor of Arts", "BA"),
  ("Bachelor of Science", "BSc"),
  ("Master of Philosophy", "MPhil"),
  ("Master of Education", "MEd"),
  ("Master of Business Administration", "M.B.A."),
]

test "Masters with any degree, on any thesis, is marked as that degree's full name is" {
  degree = each(stock.subjects[0].degree, stock.subjects[1].degree, stock.doctorate)
  (name, letters) = named_degrees[each(0..named_degrees.size)]
  thesis = samples.source(:thesis, degree: degree)
  in_full = verdict_with(thesis, degree.short, name).unquoted()
  expect in_full.tally == if name == degree.full { [0, 0, 0, 1] } else { [1, 0, 0, 0] }

  // A doctorate is no master's degree, so there the word is a mistake of its own.
  if name == degree.full and degree == stock.doctorate { return }
  for level in ["Masters", "Master's", "Master’s"] {
    var ways: List<Text> = [
      "{level} ({letters})", "{level} {letters}", "{letters} {level}", "{letters}, {level}",
      "{level}, {name}", "{name}, {level}",
    ]

    if name.strip_prefix("Master of ") is some(field) {
      ways += ["{level} of {field}", "{level} of {field} {letters}", "{letters} {level} of {field}"]
      if field is "Arts" | "Science" | "Philosophy" { ways.push("{level} in {field}") }
    }

    for way in ways {
      expect verdict_with(thesis, degree.short, way).unquoted() == in_full
    }
  }
}

test "Masters goes with another degree's name even when the right letters are there too" {
  way = each("_ (MA)", "MA (_)", "MA thesis, _", "BA, _")
  name = each("Master of Science", "Master of Arts")
  written = way.replace("_", name)
  expect on_sample(:thesis, "MA", written.replace("Master", "Masters")).unquoted()
    == on_sample(:thesis, "MA", written).unquoted()
}

test "Masters and its letters are one wrong degree when the university is wrong too" {
  found = on_sample(:thesis, "MA thesis, Jimma University", "Master's (MSc) thesis, Yale")
  expect found.quotes == ["Master's (MSc", "Yale"]
}

test "a lone Masters on a doctoral thesis is the wrong degree, and not the candidate's MPhil" {
  thesis = samples.source(:thesis, degree: stock.doctorate)
  expect verdict_with(thesis, "PhD", "Masters").missed == [:find(:degree)]
  expect verdict_with(thesis, "PhD", "Masters of Philosophy").missed == [:avoid(:earlier_degree)]
}

test "a wrong subtitle that ends in Masters isn't part of the degree" {
  expect on_sample(:thesis, "An Exploratory Survey", "Old Masters").tally == [1, 0, 0, 0]
}
