import ./helpers { name, rows, second }

// Writes each spell as its fingerprint, its possible span in parentheses, and its known spans.
fn outline(script: Str) -> Text {
  spells(rows(script))
    .map(spell => {
      "{name(spell.version)} ({show(spell.possible)}) {spell.known.map(known => show(known)).join(" ")}"
    })
    .join(", ")
}

fn show(span: Span) -> Text {
  from = if span.from == far_past { "" } else { "{span.from - second(0)}" }
  to = if span.to == far_future { "" } else { "{span.to - second(0)}" }
  "{from}..{to}"
}

test "a version is known from its date, or its first fetch, until its last fetch" {
  expect outline("x 10 200 A") == "A (..) 10..10"
  expect outline("x 10 200 A, x 20 200 A") == "A (..) 10..20"
  expect outline("x 10 200 A ~5, x 20 200 A ~5") == "A (5..) 5..20"
}

test "between two versions either is possible, unless a date says when it changed" {
  expect outline("x 10 200 A, x 20 200 B") == "A (..19) 10..10, B (11..) 20..20"
  expect outline("x 10 200 A, x 20 200 B ~15") == "A (..14) 10..10, B (15..) 15..20"
}

test "a version that comes back has two spells, even with its old date" {
  expect outline("x 10 200 A ~5, x 20 200 B, x 30 200 A ~5")
    == "A (5..19) 5..10, B (11..29) 20..20, A (21..) 30..30"
  expect outline("x 10 200 A ~5, x 20 {each(301, 308, 404, 410)} A, x 30 200 A ~5")
    == "A (5..19) 5..10, A (21..) 30..30"
}

test "a failed fetch leaves a gap in the evidence, but rules nothing out" {
  status = each(0, 206, 302, 403, 500)
  expect outline("x 10 200 A, x 20 {status} A, x 30 200 A") == "A (..) 10..10 30..30"
  expect outline("x 20 {status} A, x 30 200 A ~5") == "A (5..) 30..30"
  expect outline("x 20 {status} A") == ""
}

test "a file that was written again has a gap in its evidence" {
  expect outline("x 10 200 A ~5, x 30 200 A ~20") == "A (5..) 5..10 20..30"
}

test "not modified confirms a version that was downloaded, and no other" {
  expect outline("x 10 200 A, x 20 304 A") == "A (..) 10..20"
  expect outline("x 10 200 A, x 20 304") == "A (..) 10..10"
  expect outline("x 10 200 A, x 20 304 B") == "A (..19) 10..10"
}

test "versions that were seen in the same second are known only for that second" {
  expect outline("x 10 200 A, x 20 200 B ~15, x 20 200 A, x 30 200 B")
    == "A (..19) 10..10, A (11..29) 20..20, B (11..29) 20..20, B (21..) 30..30"
}

test "a redirect is an undated version, and is told apart by its target alone" {
  status = each(301, 302, 303, 307, 308)
  expect outline(
    "x 10 200 A, x 20 {status} A ~15 >y, x 30 301 B ~5 >y, x 40 {status} >z, x 50 200 A"
  ) == "A (..19) 10..10, >y (11..39) 20..30, >z (31..49) 40..40, A (41..) 50..50"
  expect outline("x 10 200 y, x 20 {status} y >y") == "y (..19) 10..10, >y (11..) 20..20"
}

test "other statuses ignore a location" {
  script = "x 10 200 A, x 20 {each("200 A", "300", "304 A", "304", "305", "404", "-")}"
  expect outline("{script} >y") == outline(script)
}
