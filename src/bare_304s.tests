import ./helpers

// The fingerprints of the script's 304s once they're trusted, with - for one that stays bare.
fn trusted(script: Str) -> Text {
  var rows = helpers.rows(script)
  trust(edit rows)
  rows.filter(row => row.status == 304).map(row => row.fingerprint else "-").join(" ")
}

test "a bare 304 takes the last download in its second or earlier, in any order of rows" {
  expect trusted("x 9 304, x 5 304, x 5 203 A, x 4 304, x 1 200 B, x 0 304") == "A A B -"
}

test "a bare 304 takes nothing from another address" {
  expect trusted("a 1 200 A, b 1 302 >a, b 2 304 <a, c 1 200 C") == "-"
  expect trusted("a 2 200 A, b 1 200 B, b 2 304, c 1 200 C") == "B"
}

test "only a 200 or a 203 is a download" {
  other = "x {each(1, 2, 3)} {each("204", "206", "301", "302", "404", "503", "-")} B"
  expect trusted("x 1 200 A, {other}, x 3 304") == "A"
  expect trusted("{other}, x 3 304") == "-"
}

test "a redirect leaves a 304 bare, from the second of the last download to its own" {
  expect trusted("x 1 200 A, x {each(1, 2, 3)} 302 {each("A", "B")} >y, x 3 304") == "-"
  expect trusted("x 1 200 A, x {each(0, 4)} 302 >y, x 3 304") == "A"
  expect trusted("x 1 302 B >y, x 3 304") == "-"
}

test "so does a 304 with another fingerprint, until the next download" {
  script = "x 1 200 A, x {each(1, 2, 3)} 304 B, x 3 304"
  expect trusted("{script}, x 4 304 A, x 5 304, x 6 200 A, x 6 304") == "B - A - A"
}

test "a 304 with the same fingerprint, or a date, doesn't leave a 304 bare" {
  expect trusted("x 1 200 A, x 3 304 A ~2, x 5 304 ~4") == "A A"
}

test "a 304 with a fingerprint keeps it, and doesn't pass it on" {
  expect trusted("x 0 200 B, x 1 200 A, x 2 304 B, x 3 304") == "B -"
}

test "two versions in the second of the last download leave a 304 bare" {
  expect trusted("x 0 200 A, x 1 200 A, x 1 203 B, x 1 200 A, x 1 304, x 2 304") == "- -"
  expect trusted("x 1 200 A, x 1 200 B, x 2 200 B, x 3 304") == "B"
  expect trusted("x 1 200 A, x 1 203 A, x 2 304") == "A"
}
