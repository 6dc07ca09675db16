import ./helpers { rows, second }

// The moments closest to these seconds at which the first spell of p is known to have been whole.
fn closest(script: Str, seconds: [Int]) -> List<Int>? {
  archive = Archive.of(rows(script), :last_fetched)
  page = archive.resources[archive.find("p") else panic("every script has p")]
  known = Availability.of(archive, spell => spell.known)
  fetches: List<Time> = seconds.map(count => second(count))
  moments =
    try known.closest_moments([page.spells[0].known[..]], page.parts_of(page.spells[0]), fetches)
  moments.map(moment => moment - second(0))
}

test "each fetch gets the closest moment at which its parts were live" {
  script = "p 50 200 A ~0, x 12 200 X ~10 <p, x 32 200 Y ~30"
  expect closest(script, [0, 11, 21, 22, 31, 50]) == [10, 11, 12, 30, 31, 32]
}

test "parts that take turns are searched until they meet" {
  turns = "p 50 200 A ~0, x 1 200 X <p, y 2 200 X <p, x 3 200 Y, y 4 200 Y"
  expect closest(turns, [0, 50]) is none
  expect closest("{turns}, x 5 200 Y", [0, 50]) == [4, 4]
}

test "a style sheet is whole only while its own parts are" {
  script = "p 50 200 A ~0, css 40 200 C ~0 <p, font 45 200 F ~30 <css"
  expect closest(script, [0, 50]) == [30, 40]
  expect closest("{script}, lost 45 404 <font", [0]) is none
}

test "parts that embed each other can be whole" {
  script = "p 50 200 A ~0, a 40 200 X ~0 <p, b 45 200 X ~30 <a, a 40 - <b, p 50 - <b"
  expect closest(script, [0, 50]) == [30, 40]
}
