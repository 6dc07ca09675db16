type Small = Int where 0 <= it <= 20
type Length = Int where 0 <= it <= 3

fn spans_of(drawn: [(Small, Length)]) -> List<Span> {
  drawn.map(((from, length)) => Span { from, to: from + length })
}

// The set as a plain list of moments. A span that's out of order or overlaps shows up here.
fn moments(spans: [Span]) -> List<Int> {
  spans.flat_map(span => List.filled_by(span.to - span.from + 1, offset => span.from + offset))
}

expect Span { from: 3, to: 5 }.distance(each(1, 7)) == 2
expect Span { from: 3, to: 5 }.distance(each(3, 4, 5)) == 0

fn covers(spans: [Span], at: Time) -> Bool { first_from(spans, at, :later) == at }

test "a union has each moment once" (drawn: List<(Small, Length)>) {
  expect moments(union(spans_of(drawn))) == Set.of(moments(spans_of(drawn))).keys().sorted()
}

test "an intersection has the moments of both" (
  a: List<(Small, Length)>,
  b: List<(Small, Length)>,
) {
  left = union(spans_of(a))
  right = union(spans_of(b))
  expect moments(intersection(left, right)) == moments(left).filter(at => moments(right).has(at))
}

test "the gaps have every other moment" (drawn: List<(Small, Length)>, at: Small) {
  set = union(spans_of(drawn))
  expect union(set + gaps(set)) == [all_time] and covers(gaps(set), at) != covers(set, at)
  expect gaps(gaps(set)) == set
}

test "searches agree with a plain list" (drawn: List<(Small, Length)>, at: Small) {
  set = union(spans_of(drawn))
  expect first_from(set, at, :earlier) == moments(set).filter(moment => moment <= at).last()
  expect first_from(set, at, :later) == moments(set).filter(moment => moment >= at).first()
  expect covers(set, at) == moments(set).has(at)
  if not set.is_empty() {
    expect closest(set, at).nearest(at) == moments(set).min_by(moment => (moment - at).abs())
  }
}
