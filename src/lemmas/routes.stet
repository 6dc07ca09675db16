// Why a search from either end finds just the addresses that redirects lead to.
part of routes

proof fn is_reached(log: [Row], from: Text, to: Text, steps: Steps) {
  require reaches_within(log, from, to, steps.count)
  claim reaches(log, from, to)
}

proof fn reaches_by_step(log: [Row], from: Text, next: Text, to: Text) {
  require redirects(log, from, next), reaches(log, next, to)
  claim reaches(log, from, to)

  prove every steps: Steps {
    if reaches_within(log, next, to, steps.count) { reaches(log, from, to) }
  } by {
    within_more(log, next, to, steps.count, max(steps.count, 0))
    is_reached(log, from, to, Steps { count: max(steps.count, 0) + 1 })
  }
}

proof fn within_more(log: [Row], from: Text, to: Text, hops: Int, more: Int) {
  require reaches_within(log, from, to, hops), more == max(hops, 0)
  claim reaches_within(log, from, to, more)
}

proof fn joins_within(log: [Row], from: Text, middle: Text, to: Text, hops: Int) {
  require reaches_within(log, from, middle, hops), reaches(log, middle, to)
  claim reaches(log, from, to)
  decreases max(hops, 0)

  if from != middle {
    prove every next: Text {
      if redirects(log, from, next) and reaches_within(log, next, middle, hops - 1) {
        reaches(log, from, to)
      }
    } by {
      joins_within(log, next, middle, to, hops - 1)
      reaches_by_step(log, from, next, to)
    }
  }
}

proof fn paths_join(log: [Row], from: Text, middle: Text, to: Text) {
  require reaches(log, from, middle), reaches(log, middle, to)
  claim reaches(log, from, to)

  prove every steps: Steps {
    if reaches_within(log, from, middle, steps.count) { reaches(log, from, to) }
  } by {
    joins_within(log, from, middle, to, steps.count)
  }
}

proof fn path_goes_on(log: [Row], way: Way, origin: Text, last: Text) {
  require is_path(log, way, origin, last)
  claim every next: Text {
    if is_step(log, way, last, next) { is_path(log, way, origin, next) }
  }

  prove every next: Text {
    if is_step(log, way, last, next) { is_path(log, way, origin, next) }
  } by {
    if way is :forward {
      reaches_by_step(log, last, next, next)
      paths_join(log, origin, last, next)
    }
  }
}

spec fn is_closed(log: [Row], way: Way, found: Set<Str>) -> Bool {
  every from: Text {
    every to: Text {
      if found.has(from) and is_step(log, way, from, to) { found.has(to) }
    }
  }
}

proof fn stays_within(log: [Row], way: Way, found: Set<Str>, from: Text, to: Text, hops: Int) {
  require is_closed(log, way, found), reaches_within(log, from, to, hops)
  claim if way is :forward {
    not found.has(from) or found.has(to)
  } else {
    not found.has(to) or found.has(from)
  }

  decreases max(hops, 0)

  if from != to {
    prove every next: Text {
      if redirects(log, from, next) and reaches_within(log, next, to, hops - 1) {
        if way is :forward {
          not found.has(from) or found.has(to)
        } else {
          not found.has(to) or found.has(from)
        }
      }
    } by {
      stays_within(log, way, found, next, to, hops - 1)
    }
  }
}

// A search with nothing pending has found all that it can reach.
proof fn has_found_all(log: [Row], search: Search, address: Text) {
  require is_under_way(log, search)
  claim if search.pending.is_empty() and is_path(log, search.way, search.origin, address) {
    search.found.has(address)
  }

  if search.pending.is_empty() {
    from: Text = if search.way is :forward { search.origin } else { address }
    to: Text = if search.way is :forward { address } else { search.origin }
    prove every steps: Steps {
      if reaches_within(log, from, to, steps.count) { search.found.has(address) }
    } by {
      stays_within(log, search.way, search.found, from, to, steps.count)
    }
  }
}

proof fn searches_meet(log: [Row], ahead: Search, back: Search) {
  require is_under_way(log, ahead), is_under_way(log, back)
  require ahead.way is :forward, back.way is :backward
  require any address: Text { ahead.found.has(address) and back.found.has(address) }
  claim reaches(log, ahead.origin, back.origin)

  prove every address: Text {
    if ahead.found.has(address) and back.found.has(address) {
      reaches(log, ahead.origin, back.origin)
    }
  } by {
    paths_join(log, ahead.origin, address, back.origin)
  }
}
