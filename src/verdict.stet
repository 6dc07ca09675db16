// Labels a capture, given the evidence for the versions that were picked for it.
import ./spans { Span }
import ./times { Time }

pub data Evidence { known: Span, possible: Span }

pub type Verdict =
  | consistent(Span)  // All were known to be live throughout this span.
  | possible(Span)    // All may have been live in this span.
  | mismatched
  | incomplete

pub type Label = consistent | possible | mismatched | incomplete

pub table label(verdict: Verdict) -> Label {
  :consistent(_) => :consistent
  :possible(_)   => :possible
  :mismatched    => :mismatched
  :incomplete    => :incomplete
}

// There's an item for the page and one for each part, which is none if it has no content.
pub fn judge(items: [Evidence?]) -> Verdict {
  claim (result is :incomplete) == any item in items { item is none }
  claim every at: Time {
    (result is :consistent(span) and span.has(at)) == all_known(items, at)
  }

  claim if result is :possible(span) {
    every at: Time { span.has(at) == all_possible(items, at) }
  }

  claim if result is :mismatched {
    every at: Time { not all_possible(items, at) }
  }

  var known: Span? = spans.all_time, possible: Span? = spans.all_time
  for done, item in items {
    invariant every at: Time {
      (known is some(span) and span.has(at)) == all_known(items[..done], at)
    }

    invariant every at: Time {
      (possible is some(span) and span.has(at)) == all_possible(items[..done], at)
    }

    evidence = item else return :incomplete
    known = known?.overlap(evidence.known)
    possible = possible?.overlap(evidence.possible)
  }

  if known is some(span) { return :consistent(span) }
  if possible is some(span) { :possible(span) } else { :mismatched }
}

spec fn all_known(items: [Evidence?], at: Int) -> Bool {
  every item in items {
    item is some(evidence) and evidence.known.from <= at <= evidence.known.to
  }
}

spec fn all_possible(items: [Evidence?], at: Int) -> Bool {
  every item in items {
    item is some(evidence) and evidence.possible.from <= at <= evidence.possible.to
  }
}
