import ./helpers

// The addresses from 0 to 7 that `start` leads to, when every pair is asked about at once.
fn reached(rows: List<Row>, start: Str) -> Set<Text> {
  all = List.filled_by(8, index => "{index}")
  found = connected(rows, proof_only(rows), all.flat_map(from => all.map(to => (from[..], to[..]))))
  Set.of(all.filter(to => found.has((start, to))))
}

test "an address leads to itself, and on through redirects of any time" {
  rows = helpers.rows("0 5 301 >1, 1 2 302 >2, 1 9 307 >3, 3 9 308 >1, 4 1 301 >0")
  expect reached(rows, "0") == Set<Text>.of(["0", "1", "2", "3"])
  expect reached(rows, "2") == Set<Text>.of(["2"])
}

test "a location leads nowhere unless its row is a redirect" {
  expect reached(helpers.rows("0 1 {each("200 A", "304", "404", "-")} >1"), "0")
    == Set<Text>.of(["0"])
}

type Address = Int where 0 <= it < 8

test "searching from both ends finds what a plain search does" (
  edges: List<(Address, Address)>,
  start: Address,
) {
  rows = edges.flat_map(((from, to)) => helpers.rows("{from} 0 302 >{to}"))
  var expected = Set.of(["{start}"])
  for _ in edges {
    for (from, to) in edges {
      if expected.has("{from}") { expected.add("{to}") }
    }
  }

  expect reached(rows, "{start}") == expected
}
