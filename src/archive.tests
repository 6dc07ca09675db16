import ./helpers { rows, span }

test "rows are gathered by address and put in order of time" {
  archive = Archive.of(rows("y 9 200 A, x 7 404, y 2 200 A, x 8 -, x 3 500"))
  expect archive.find("x") == 0 and archive.find("y") == 1
  expect archive.find(each("w", "xx", "z")) is none
  expect archive.resources[0].spells.is_empty() and archive.resources[0].last_status == 404
  expect archive.resources[1].spells[0].known == [span(2, 9)]
}
