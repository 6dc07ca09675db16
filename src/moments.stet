// Sets of moments that can share their spans. A redirect is whole whenever its target is, for as
// long as it's live, so thousands of them may have nearly the same long list.
import ./spans { Direction, Span }
import ./times { Time }

const block_size = 8

data Shared {
  spans: List<Span>,
  totals: List<Int>,  // How many moments come before each block of spans, and then in all.
}

fn Shared.of(take all: List<Span>) -> Shared {
  var totals: List<Int> = [0]
  for block in all.chunks(block_size) {
    totals.push(totals[totals.size - 1] + block.sum(span => span.seconds()))
  }

  Shared { spans: all, totals }
}

// How many moments come before the span at this position.
fn Shared.seconds_before(self, index: Size) -> Int {
  block = index / block_size
  @totals[block] + @spans[block * block_size..index].sum(span => span.seconds())
}

// The positions of the first span that meets the window, and of the one after the last.
fn Shared.meeting(self, window: Span) -> (Size, Size) {
  (
    @spans.partition_point(span => span.to < window.from),
    @spans.partition_point(span => span.from <= window.to),
  )
}

// The moments of `span` that are in the shared list, which include both its ends. With no list,
// it's all of them.
data Piece { span: Span, within: Frozen<Shared>? = none }

// The pieces are in order, and their spans don't overlap.
pub type Moments { pieces: List<Piece> }

pub fn Moments.of(set: [Span]) -> Moments { Moments { pieces: set.map(span => Piece { span }) } }

// How many moments there are.
pub fn Moments.seconds(self) -> Int { @pieces.sum(piece => piece.seconds()) }

// The first moment that's met on going from `at`, which may be `at` itself.
pub fn Moments.first_from(self, at: Time, direction: Direction) -> Time? {
  piece = try @pieces.get(match direction {
    :earlier => @pieces.partition_point(piece => piece.span.from <= at) - 1
    :later => @pieces.partition_point(piece => piece.span.to < at)
  })

  nearest = piece.span.nearest(at)
  shared = piece.within else return nearest
  spans.first_from(shared.spans, nearest, direction)
}

pub fn Moments.has(self, at: Time) -> Bool { @first_from(at, :later) == at }

// This is quickest when `self` has the fewer pieces.
pub fn Moments.intersection(self, other: Moments) -> Moments {
  var pieces = List<Piece>()
  for piece in @pieces {
    first = other.pieces.partition_point(next => next.span.to < piece.span.from)
    for next in other.pieces[first..] {
      add_common(edit pieces, piece, next, piece.span.overlap(next.span) else break)
    }
  }

  Moments { pieces }
}

// Adds the moments in the window that are in both pieces.
fn add_common(edit pieces: List<Piece>, a: Piece, b: Piece, window: Span) {
  left = a.clip(window) else return
  right = b.clip(left.span) else return
  if left.within is none or left.within == right.within { return pieces.push(right) }
  shared = right.within else {
    if left.clip(right.span) is some(piece) { pieces.push(piece) }
    return
  }

  // One list may hold all of the other, as the end of a chain does for each hop.
  common = Moments.of(spans.intersection(left.listed(), shared.spans))
  if common.seconds() == left.seconds() { return pieces.push(left) }
  if common.seconds() == right.seconds() { return pieces.push(right) }
  pieces.append(take common.pieces)
}

pub fn union(sets: [Moments]) -> Moments {
  var plain = List<Span>(), sharing = List<Piece>()
  for set in sets {
    for piece in set.pieces {
      if piece.within is none { plain.push(piece.span) } else { sharing.push(piece) }
    }
  }

  // Where pieces of two lists overlap, the later one is spelled out.
  sharing.sort_by(piece => piece.span.from)
  var apart = List<Piece>()
  for piece in sharing {
    if edit apart.last() is some(last) and piece.span.from <= last.span.to {
      if last.within == piece.within {
        last.span = Span { from: last.span.from, to: max(last.span.to, piece.span.to) }
      } else {
        plain += piece.listed()
      }
    } else {
      apart.push(piece)
    }
  }

  joined = spans.union(plain)
  var all = Moments.of(joined)
  if apart.is_empty() { return all }
  all.pieces += Moments { pieces: apart }.intersection(Moments.of(spans.gaps(joined))).pieces
  all.pieces.sort_by(piece => piece.span.from)
  all
}

// Puts the moments in a list of their own, if that takes less room than for this set and each of
// those that are made from it to have all its pieces.
pub fn Moments.share(edit self, user_count: Size) {
  if @pieces.size < 2 { return }
  if @pieces.sum(piece => piece.span_count()) >= @pieces.size * (1 + user_count) { return }
  all = @pieces.flat_map(piece => piece.listed())
  span = Span { from: all[0].from, to: all[all.size - 1].to }
  @pieces = [Piece { span, within: Frozen.of(Shared.of(all)) }]
}

fn Piece.clip(self, window: Span) -> Piece? {
  span = try @span.overlap(window)
  shared = @within else return Piece { span }
  (first, end) = shared.meeting(span)
  if first == end { return none }
  from = max(span.from, shared.spans[first].from)
  to = min(span.to, shared.spans[end - 1].to)
  Piece { span: Span { from, to }, within: if end - first > 1 { shared } else { none } }
}

fn Piece.listed(self) -> List<Span> {
  if @within is some(shared) { spans.intersection([@span], shared.spans) } else { [@span] }
}

fn Piece.span_count(self) -> Int {
  (first, end) = (@within else return 1).meeting(@span)
  end - first
}

fn Piece.seconds(self) -> Int {
  shared = @within else return @span.seconds()
  (first, end) = shared.meeting(@span)
  outside = (@span.from - shared.spans[first].from) + (shared.spans[end - 1].to - @span.to)
  shared.seconds_before(end) - shared.seconds_before(first) - outside
}
