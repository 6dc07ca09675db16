// Follows redirects from one address to the next.
import ./archive { Archive, Fetch, Id, are_in_turn, is_first }
import ./terms { Steps }
import ./times { Time }

// An address in a page's chain, and the fetch that it's held to, if there's one late enough.
pub data Stop { id: Id, fetch: Fetch? }

// The address that the stop redirects to, if it does.
pub spec fn target_at(archive: Archive, stop: Stop) -> Text? {
  resource = try archive.resources.get(stop.id)
  spell = try resource.spells.get(try stop.fetch?.spell)
  if spell.version is :redirect(target) { target } else { none }
}

// It's one of the first fetches from `at` on, and is in a spell if any of those is.
pub spec fn is_best_first(fetches: [Fetch], at: Int, found: Fetch?) -> Bool {
  fetch = found else return every other in fetches { other.at < at }
  is_first(fetches, at, fetch) and every other in fetches {
    if other.at == fetch.at and fetch.spell is none { other.spell is none }
  }
}

pub spec fn leads_to(archive: Archive, stop: Stop, next: Stop) -> Bool {
  stop.fetch is some(fetch)
    and archive.resources.get(next.id) is some(resource)
    and target_at(archive, stop) == resource.address
    and if are_in_turn(resource.fetches) { is_best_first(resource.fetches, fetch.at, next.fetch) }
}

// Each stop leads to the next, and none is passed twice. The last leads nowhere new.
pub spec fn is_chain(archive: Archive, page: Id, capture: Fetch, chain: [Stop]) -> Bool {
  chain.size > 0
    and chain[0] == Stop { id: page, fetch: capture }
    and (every i in 1..chain.size { leads_to(archive, chain[i - 1], chain[i]) })
    and (every j in 0..chain.size {
      every i in 0..j { chain[i].id != chain[j].id }
    })
    and if target_at(archive, chain[chain.size - 1]) is some(target) {
      any stop in chain { archive.resources.get(stop.id)?.address == target }
    }
}

// Goes from a page's capture to each target's first fetch in that second or later. It ends at a
// fetch that isn't a redirect, or before it would return to an address. Of several fetches in one
// second, it takes that of the `preferred` spell, or else the first that's in any.
pub fn follow(archive: Archive, page: Id, capture: Fetch, preferred: Map<Id, Size>) -> List<Stop> {
  claim is_chain(archive, page, capture, result)

  var chain: List<Stop> = [Stop { id: page, fetch: capture }], passed = Set<Id>()
  loop {
    invariant chain.size > 0 and chain[0] == Stop { id: page, fetch: capture }
    invariant every i in 1..chain.size { leads_to(archive, chain[i - 1], chain[i]) }
    invariant every j in 0..chain.size {
      every i in 0..j { chain[i].id != chain[j].id }
    }

    invariant every id: Id {
      passed.has(id) == any i in 0..chain.size - 1 { chain[i].id == id }
    }

    last = chain[chain.size - 1]
    fetch = last.fetch else return chain
    spell = archive.resources[last.id].spells[fetch.spell else return chain]
    target = archive.target_of(spell) else return chain
    passed.add(last.id)
    if passed.has(target) { return chain }
    next = archive.resources[target].first_fetches(fetch.at)
      .min_by(first => (first.spell is none, first.spell != preferred.get(target)))
    prove leads_to(archive, last, Stop { id: target, fetch: next })
    chain.push(Stop { id: target, fetch: next })
  }
}

// Whether a target in the chain gave several versions in the second that it's held to.
pub fn has_tie(archive: Archive, chain: [Stop]) -> Bool {
  chain[1..].any(stop => {
    fetch = stop.fetch else return false
    archive.resources[stop.id].first_fetches(fetch.at).count(tied => tied.spell is not none) > 1
  })
}

// An address in a chain, the spell that it's held to, and when the chain gets there.
pub data Hop { id: Id, spell: Size, at: Time }

// A hop of the chain that's being tried.
data Visit {
  tried_count: Size,            // How many hops had been tried once this one had.
  is_in_the_way: Bool = false,  // A chain has come back to its address at a later time.
}

// The first chain that begins with one of `firsts`, passes no address twice, and `is_done` with the
// target of its last hop, if any. `choices` gives the hops for a target, with the best first.
pub fn search(
  archive: Archive,
  firsts: [Hop],
  is_done: fn([Hop], Id?) -> Bool,
  choices: fn(Id, Time) -> List<Hop>,
) -> List<Hop>? {
  var chain = List<Hop>(), visits = List<Visit>(), positions = Map<Id, Size>()
  var tried = Set<Hop>(), tried_in_order = List<Hop>()
  var pending = firsts.reversed().map(hop => (0, hop))
  while pending.pop() is some((depth, hop)) {
    while chain.size > depth and chain.pop() is some(last) and visits.pop() is some(visit) {
      _ = positions.swap_remove(last.id)

      // A hop is only tried once, unless it may have failed because of the way that led to it.
      if not visit.is_in_the_way { continue }
      for later in tried_in_order.split_off(visit.tried_count) { _ = tried.swap_remove(later) }
    }

    if positions.get(hop.id) is some(position) {
      if chain[position].at != hop.at { visits[position].is_in_the_way = true }
      continue
    }

    if tried.has(hop) { continue }
    tried.add(hop)
    tried_in_order.push(hop)
    positions[hop.id] = chain.size
    chain.push(hop)
    visits.push(Visit { tried_count: tried.size })
    target = archive.target_of(archive.resources[hop.id].spells[hop.spell])
    if is_done(chain, target) { return chain }
    for next in reverse choices(target else continue, hop.at) { pending.push((chain.size, next)) }
  }

  none
}

// Within so many hops, the targets lead from this address to one that doesn't redirect.
pub spec fn gets_out(targets: Map<Id, Id>, id: Id, hops: Int) -> Bool {
  next = targets.get(id) else return true
  hops > 0 and gets_out(targets, next, hops - 1)
}

pub spec fn has_way_out(targets: Map<Id, Id>, id: Id) -> Bool {
  any steps: Steps { gets_out(targets, id, steps.count) }
}

// Each address in the walk redirects to the next, and the last to `end`.
spec fn is_walk(targets: Map<Id, Id>, walk: [Id], end: Id) -> Bool {
  every i, id in walk { targets.get(id) == (walk.get(i + 1) else end) }
}

proof fn is_way_out(targets: Map<Id, Id>, id: Id, steps: Steps) {
  require gets_out(targets, id, steps.count)
  claim has_way_out(targets, id)
}

proof fn walk_gets_out(targets: Map<Id, Id>, walk: [Id], end: Id) {
  require is_walk(targets, walk, end), has_way_out(targets, end) or not targets.has(end)
  claim every id in walk { has_way_out(targets, id) }
  decreases walk.size

  if not targets.has(end) { is_way_out(targets, end, Steps { count: 0 }) }
  if walk.last() is some(last) {
    prove every steps: Steps {
      if gets_out(targets, end, steps.count) { has_way_out(targets, last) }
    } by {
      is_way_out(targets, last, Steps { count: max(steps.count, 0) + 1 })
    }

    walk_gets_out(targets, walk[..walk.size - 1], last)
  }
}

// The addresses that lead back to themselves, given the target of each one that redirects.
pub fn in_loops(targets: Map<Id, Id>) -> Set<Id> {
  claim every id in result { targets.get(id) is some(next) and result.has(next) }
  claim if result.is_empty() {
    every id, _ in targets { has_way_out(targets, id) }
  }

  var looped = Set<Id>(), seen = Set<Id>()
  for start, _ in targets {
    invariant every id in looped { targets.get(id) is some(next) and looped.has(next) }
    invariant every id, _ in targets { _rest.has(id) or seen.has(id) }
    invariant if looped.is_empty() {
      every id in seen { has_way_out(targets, id) }
    }

    spec before = seen
    var walk = List<Id>(), at = start
    while not seen.has(at) and targets.get(at) is some(next) {
      invariant is_walk(targets, walk, at) and (walk.first() else at) == start
      invariant every id: Id { seen.has(id) == (before.has(id) or walk.has(id)) }

      seen.add(at)
      walk.push(at)
      at = next
    }

    if walk.find(at) is some(first) {
      looped.extend(walk[first..])
      prove every i in first..walk.size {
        looped.has(walk[i]) and looped.has(walk.get(i + 1) else at)
      }

      prove looped.has(at)
    } else {
      proof {
        if looped.is_empty() { walk_gets_out(targets, walk, at) }
      }
    }
  }

  looped
}

test "a loop doesn't take in the addresses that lead to it" {
  targets = Map<Id, Id>.of_pairs([(0, 1), (1, 2), (2, 1), (3, 2), (4, 4), (5, 6), (7, 5)])
  expect in_loops(targets) == Set<Id>.of([1, 2, 4])
}
