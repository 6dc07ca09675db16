// Says which addresses lead to which, through any redirects in the logs, whenever they were
// fetched.
part lemmas/routes

import ./crawl_log { Row }
import ./terms { Steps, reaches, reaches_within, redirects }

// Whether a search goes from each redirect to its target, or the other way.
type Way = forward | backward

data Edge { from: Str, to: Str }

// Each redirect is once in each list, and those are in order.
type Routes { forward: List<Edge>, backward: List<Edge>, log: ProofOnly<List<Row>> }
  claim has_steps(@log, :forward, @forward) and are_in_order(@forward)
  claim has_steps(@log, :backward, @backward) and are_in_order(@backward)

spec fn is_step(log: [Row], way: Way, from: Text, to: Text) -> Bool {
  opaque
  if way is :forward { redirects(log, from, to) } else { redirects(log, to, from) }
}

spec fn is_path(log: [Row], way: Way, from: Text, to: Text) -> Bool {
  if way is :forward { reaches(log, from, to) } else { reaches(log, to, from) }
}

spec fn are_in_order(edges: [Edge]) -> Bool {
  every j in 0..edges.size {
    every i in 0..j { edges[i].from <= edges[j].from }
  }
}

spec fn has_steps(log: [Row], way: Way, edges: [Edge]) -> Bool {
  opaque
  (every edge in edges { is_step(log, way, edge.from, edge.to) }) and every from: Text {
    every to: Text {
      if is_step(log, way, from, to) {
        any edge in edges { edge.from == from and edge.to == to }
      }
    }
  }
}

fn Routes.of(rows: [Row], log: ProofOnly<List<Row>>) -> Routes {
  proved require (every row in rows { log.has(row) }) and every row in log { rows.has(row) }
  claim identical(result.log, log)

  var forward = rows.filter_map(row => Edge { from: row.address, to: try row.target() })
  prove has_steps(log, :forward, forward)
  forward.sort_by(edge => (edge.from, edge.to))
  prove has_steps(log, :forward, forward) and are_in_order(forward)
  forward.dedup()
  prove has_steps(log, :forward, forward) and are_in_order(forward)
  var backward = forward.map(edge => Edge { from: edge.to, to: edge.from })
  prove has_steps(log, :backward, backward)
  backward.sort_by(edge => edge.from)
  prove has_steps(log, :backward, backward) and are_in_order(backward)
  Routes { forward, backward, log }
}

fn Routes.edges_from(self, way: Way, address: Str) -> [Edge] {
  claim every to: Text {
    is_step(@log, way, address, to) == any edge in result { edge.to == to }
  }

  edges = if way is :forward { @forward[..] } else { @backward[..] }
  later = edges[edges.partition_point(edge => edge.from < address)..]
  later[..later.partition_point(edge => edge.from <= address)]
}

// A depth-first search that's taken one redirect at a time.
data Search { way: Way, origin: Str, found: Set<Str>, pending: List<[Edge]> }

spec fn is_pending(search: Search, address: Text) -> Bool {
  any edges in search.pending {
    any edge in edges { edge.to == address }
  }
}

// All that's found or pending can be reached, and no step from what's found is overlooked.
spec fn is_under_way(log: [Row], search: Search) -> Bool {
  opaque
  search.found.has(search.origin)
    and (every address: Text {
      if search.found.has(address) or is_pending(search, address) {
        is_path(log, search.way, search.origin, address)
      }
    })
    and every from: Text {
      every to: Text {
        if search.found.has(from) and is_step(log, search.way, from, to) {
          search.found.has(to) or is_pending(search, to)
        }
      }
    }
}

fn Routes.search(self, way: Way, origin: Str) -> Search {
  claim is_under_way(@log, result) and result.way == way and result.origin == origin
  claim every address: Text { result.found.has(address) == (address == origin) }

  proof path_goes_on(@log, way, origin, origin)
  Search { way, origin, found: Set.of([origin]), pending: [@edges_from(way, origin)] }
}

// Tries one more redirect, and returns whether it leads to an address that the other search has.
fn Routes.advance(self, edit search: Search, other: Search) -> Bool {
  from self
  proved require is_under_way(@log, search)
  claim is_under_way(@log, search)
  claim search.way == old search.way and search.origin == old search.origin
  claim if result {
    any address: Text { search.found.has(address) and other.found.has(address) }
  } else {
    every address: Text {
      if other.found.has(address) { search.found.has(address) == (old search).found.has(address) }
    }
  }

  edges = search.pending.pop() else return false
  next = edges.first()?.to else return false
  search.pending.push(edges[1..])
  if search.found.has(next) { return false }
  proof path_goes_on(@log, search.way, search.origin, next)
  search.found.add(next)
  search.pending.push(@edges_from(search.way, next))
  other.found.has(next)
}

// Searching from both ends stops as soon as either has nowhere to go. So an address that leads to
// thousands, as a sign-in page may, isn't searched in full for each page that leads to it.
fn Routes.joins(self, edit ahead: Search, edit back: Search) -> Bool {
  from self
  proved require is_under_way(@log, ahead) and ahead.way is :forward
  proved require is_under_way(@log, back) and back.way is :backward
  claim is_under_way(@log, ahead) and ahead.way is :forward and ahead.origin == old ahead.origin
  claim is_under_way(@log, back) and back.way is :backward and back.origin == old back.origin
  claim result == reaches(@log, ahead.origin, back.origin)

  if ahead.found.has(back.origin) or back.found.has(ahead.origin) { return true }
  while not ahead.pending.is_empty() and not back.pending.is_empty() {
    invariant not ahead.found.has(back.origin) and not back.found.has(ahead.origin)

    if @advance(edit ahead, back) or @advance(edit back, ahead) {
      proof searches_meet(@log, ahead, back)
      return true
    }
  }

  proof has_found_all(@log, ahead, back.origin)
  proof has_found_all(@log, back, ahead.origin)
  false
}

// The pairs in which the first address is the second, or leads to it. The rows are those of `log`.
pub fn connected(
  rows: [Row],
  log: ProofOnly<List<Row>>,
  take pairs: List<(Str, Str)>,
) -> Set<(Text, Text)> {
  proved require (every row in rows { log.has(row) }) and every row in log { rows.has(row) }
  claim every pair in old pairs { result.has((pair.0, pair.1)) == reaches(log, pair.0, pair.1) }

  var found = Set<(Text, Text)>()
  if pairs.is_empty() { return found }
  routes = Routes.of(rows, log)
  group_by_busier_end(edit pairs)
  var ahead = routes.search(:forward, pairs[0].0), back = routes.search(:backward, pairs[0].1)
  for done, (start, goal) in pairs {
    invariant every pair in found { reaches(log, pair.0, pair.1) }
    invariant every pair in pairs[..done] {
      found.has((pair.0, pair.1)) or not reaches(log, pair.0, pair.1)
    }

    if start != ahead.origin { ahead = routes.search(:forward, start) }
    if goal != back.origin { back = routes.search(:backward, goal) }
    if routes.joins(edit ahead, edit back) { found.add((start, goal)) }
  }

  found
}

// A search goes on from where it was if the next pair has the same end, so this puts those
// together.
fn group_by_busier_end(edit pairs: List<(Str, Str)>) {
  claim pairs.size == old pairs.size and every pair in old pairs { pairs.has(pair) }

  var starts = Map<Str, Int>(), goals = Map<Str, Int>()
  for (start, goal) in pairs {
    starts.increment(start)
    goals.increment(goal)
  }

  pairs.sort_by(((start, goal)) => if starts[start] >= goals[goal] {
    (false, start)
  } else {
    (true, goal)
  })
}
