import ./helpers { rows, second }

fn dates(script: Str) -> List<Int?> {
  of_rows(rows(script)).map(reading => reading.sightings[0].modified.map(date => date - second(0)))
}

test "an error's fingerprint is never a sighting" {
  status = each(-2, 0, 100, 204, 206, 301, 302, 308, 403, 404, 410, 429, 500, 503)
  expect of_rows(rows("x 1 {status} A")).all(reading => reading.sightings.is_empty())
}

test "a failure is remembered by the next reading" {
  [first, last] = of_rows(rows("x 1 404, x 2 503, x 3 304, x 4 -, x 5 304 A")) else panic("two")
  expect first.is_gone and first.previous_fetch == far_past
  expect last.previous_answer == second(1) and last.previous_fetch == second(2)
}

test "answers in one second may disagree" {
  expect of_rows(rows("x 1 200 A, x 1 {each("200 B", "404")}"))[0].sole_sighting() is none
  expect of_rows(rows("x 1 200 A, x 1 {each("200 A", "503")}"))[0].sole_sighting() is not none
}

test "of several dates in one second, the latest is kept" {
  expect dates("x 9 200 A ~2, x 9 200 A ~5, x 9 200 A, x 9 200 A ~3") == [5]
}

test "a date after the fetch or before the web is ignored" {
  expect dates("x 9 200 A ~{each(10, -second(0))}") == [none]
}

test "the first second of 1990 is the earliest date that's believed" {
  earliest = (times.parse("1990-01-01T00:00:00Z") else panic("it's a time")) - second(0)
  expect dates("x 9 200 A ~{earliest}") == [earliest]
  expect dates("x 9 200 A ~{earliest - 1}") == [none]
}

test "a missing date is filled in from later sightings of the same version" {
  expect dates("x 4 200 A, x 5 200 A, x 6 200 A ~2") == [2, 2, 2]
  expect dates("x 4 200 A, x 6 200 A ~5") == [none, 5]
  expect dates("x 4 200 B, x 6 200 A ~2") == [none, 2]
}
