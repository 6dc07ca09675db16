// Stretches of time.
import ./times { Dated, Time }

// Both ends are included.
pub data Span { from: Time, to: Time } where from <= to

// These stand for an open end. They lie beyond every date that a log can hold.
pub const far_past = -1_000_000_000_000
pub const far_future = 1_000_000_000_000

pub const all_time = Span { from: far_past, to: far_future }

// None stands for an open end.
pub fn Span.start(self) -> Dated? { Dated.of(@from) }

pub fn Span.end(self) -> Dated? { Dated.of(@to) }

pub fn Span.has(self, at: Time) -> Bool { @from <= at <= @to }

pub fn Span.overlap(self, other: Span) -> Span? {
  from = max(@from, other.from)
  to = min(@to, other.to)
  if from <= to { Span { from, to } } else { none }
}

// The moment in this span that's closest to `at`.
pub fn Span.nearest(self, at: Time) -> Time { at.clamp(@from, @to) }

pub fn Span.distance(self, at: Time) -> Int { (@nearest(at) - at).abs() }

expect Span { from: 3, to: 5 }.distance(each(1, 7)) == 2
expect Span { from: 3, to: 5 }.distance(each(3, 4, 5)) == 0
