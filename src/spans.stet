// Stretches of time.
import ./times { Dated, Time }

// Both ends are included.
pub data Span { from: Time, to: Time } where from <= to

// These stand for an open end. They lie beyond every date that a log can hold.
pub const far_past = -1_000_000_000_000
pub const far_future = 1_000_000_000_000

pub const all_time = Span { from: far_past, to: far_future }

// None stands for an open end.
pub fn Span.start(self) -> Dated? { Dated.of(@from) }

pub fn Span.end(self) -> Dated? { Dated.of(@to) }

pub fn Span.has(self, at: Time) -> Bool { @from <= at <= @to }

pub fn Span.seconds(self) -> Int { @to - @from + 1 }

pub fn Span.overlap(self, other: Span) -> Span? {
  from = max(@from, other.from)
  to = min(@to, other.to)
  if from <= to { Span { from, to } } else { none }
}

// The moment in this span that's closest to `at`.
pub fn Span.nearest(self, at: Time) -> Time { at.clamp(@from, @to) }

pub fn Span.distance(self, at: Time) -> Int { (@nearest(at) - at).abs() }

// The functions below treat a list of spans as a set of moments. Such a list is in order, and its
// spans don't overlap.

pub fn union(take spans: List<Span>) -> List<Span> {
  spans.sort_by(span => span.from)
  var joined = List<Span>()
  for span in spans {
    if edit joined.last() is some(last) and span.from <= last.to + 1 {
      last = Span { from: last.from, to: max(last.to, span.to) }
    } else {
      joined.push(span)
    }
  }

  joined
}

// This is quickest when `few` is the shorter list.
pub fn intersection(few: [Span], many: [Span]) -> List<Span> {
  var common = List<Span>()
  for span in few {
    for other in many[count_before(many, span.from)..] {
      common.push(span.overlap(other) else break)
    }
  }

  common
}

// The moments that aren't in the set.
pub fn gaps(spans: [Span]) -> List<Span> {
  var between = List<Span>(), from = far_past
  for span in spans {
    if from < span.from { between.push(Span { from, to: span.from - 1 }) }
    from = span.to + 1
  }

  if from <= far_future { between.push(Span { from, to: far_future }) }
  between
}

// How many of the spans are over by `at`.
fn count_before(spans: [Span], at: Time) -> Size { spans.partition_point(span => span.to < at) }

pub type Direction = earlier | later

// The first moment of the set that's met on going from `at`, which may be `at` itself.
pub fn first_from(spans: [Span], at: Time, direction: Direction) -> Time? {
  index = match direction {
    :earlier => spans.partition_point(span => span.from <= at) - 1
    :later => count_before(spans, at)
  }

  spans.get(index)?.nearest(at)
}

// Of two spans that are equally close, this gives the earlier.
pub fn closest(spans: [Span], at: Time) -> Span {
  require spans.size > 0
  claim spans.has(result)

  next = count_before(spans, at)
  if next == 0 { return spans[0] }
  if next < spans.size and spans[next].distance(at) < spans[next - 1].distance(at) {
    spans[next]
  } else {
    spans[next - 1]
  }
}
