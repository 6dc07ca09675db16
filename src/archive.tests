import ./helpers { rows, span }

test "rows are gathered by address and put in order of time" {
  archive = Archive.of(rows("y 9 200 A, x 7 404, y 2 200 A, x 8 -, x 3 500"), :last_fetched)
  expect archive.find("x") == 0 and archive.find("y") == 1
  expect archive.find(each("w", "xx", "z")) is none
  expect archive.resources[0].spells.is_empty() and archive.resources[0].last_status == 404
  expect archive.resources[1].spells[0].known == [span(2, 9)]
}

test "a parent that the logs don't hold is reported once" {
  archive =
    Archive.of(rows("p 1 200 A, x 2 - <q, y 2 - <q, x 2 - <p =B, y 2 - <p =A"), :last_fetched)
  expect archive.unknown_parents.sorted_by(parent => parent.address[..])
    == [UnknownParent { address: "p", fingerprint: "B" }, UnknownParent { address: "q" }]
}

test "of a page's failures in one second, the same one is kept in either order" {
  archive = Archive.of(rows(each("p 1 0, p 1 -", "p 1 -, p 1 0")), :last_fetched)
  expect archive.resources[0].captures.map(capture => capture.status) == [none]
}

test "a target without rows has a resource, but isn't a parent that the logs hold" {
  archive = Archive.of(rows("a 1 301 >b, c 2 - <b, d 2 - <b =B"), :last_fetched)
  expect archive.resources.map(resource => resource.has_rows) == [true, false, true, true]
  expect archive.target_of(archive.resources[0].spells[0]) == 1
  expect archive.unknown_parents == [UnknownParent { address: "b" }]
}
