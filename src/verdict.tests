import ./helpers { span }

const page = Evidence { known: span(10, 20), possible: span(5, 30) }

test "one shared second is enough" {
  part = Evidence { known: span(20, 40), possible: span(20, 50) }
  expect judge([page, part]) == :consistent(span(20, 20))
}

test "it isn't enough for each part to overlap the page" {
  early = Evidence { known: span(10, 12), possible: span(0, 16) }
  late = Evidence { known: span(18, 20), possible: span(14, 40) }
  later = Evidence { known: span(18, 20), possible: span(17, 40) }
  expect judge([page, early, late]) == :possible(span(14, 16))
  expect judge([page, early, later]) == :mismatched
}

test "a missing part outweighs a mismatch" {
  expect judge([page, Evidence { known: span(90, 90), possible: span(80, 99) }, none])
    == :incomplete
}
