// Follows redirects from one address to the next.
import ./archive { Archive, Fetch, Id, Pick, are_in_turn, is_first }
import ./terms { Steps }
import ./times { Dated }

// A pick in a chain. In a page's chain it's held to one fetch, and has that fetch's time and
// status. Those are none if the address wasn't fetched late enough, and in a part's chain.
pub data Hop { pick: Pick, at: Dated? = none, status: Int? = none }

pub fn Hop.held_to(id: Id, fetch: Fetch?) -> Hop {
  Hop { pick: Pick { id, spell: fetch?.spell }, at: fetch?.at, status: fetch?.status }
}

// The address that the pick redirects to, if it does.
pub spec fn target_in(archive: Archive, pick: Pick) -> Text? {
  resource = try archive.resources.get(pick.id)
  if (try resource.spells.get(try pick.spell)).version is :redirect(target) { target } else { none }
}

pub spec fn is_held_to(hop: Hop, fetch: Fetch) -> Bool {
  hop.at == fetch.at and hop.status == fetch.status and hop.pick.spell == fetch.spell
}

// It's held to one of the first fetches from `from` on, and is in a spell if any of those is.
pub spec fn is_best_first(fetches: [Fetch], from: Int, hop: Hop) -> Bool {
  at = hop.at else return hop.pick.spell is none and every other in fetches { other.at < from }
  (any fetch in fetches { is_held_to(hop, fetch) and is_first(fetches, from, fetch) })
    and every other in fetches {
      if other.at == at and hop.pick.spell is none { other.spell is none }
    }
}

pub spec fn leads_to(archive: Archive, hop: Hop, next: Hop) -> Bool {
  hop.at is some(from)
    and archive.resources.get(next.pick.id) is some(resource)
    and target_in(archive, hop.pick) == resource.address
    and if are_in_turn(resource.fetches) { is_best_first(resource.fetches, from, next) }
}

// Each hop leads to the next, and no address is passed twice. The last leads nowhere new.
pub spec fn is_chain(archive: Archive, page: Id, capture: Fetch, chain: [Hop]) -> Bool {
  chain.size > 0
    and chain[0].pick.id == page
    and is_held_to(chain[0], capture)
    and (every i in 1..chain.size { leads_to(archive, chain[i - 1], chain[i]) })
    and passes_each_once(chain)
    and if target_in(archive, chain[chain.size - 1].pick) is some(target) {
      any hop in chain { archive.resources.get(hop.pick.id)?.address == target }
    }
}

pub spec fn passes_each_once(chain: [Hop]) -> Bool {
  every j in 0..chain.size {
    every i in 0..j { chain[i].pick.id != chain[j].pick.id }
  }
}

// Goes from a page's capture to each target's first fetch in that second or later. It ends at a
// fetch that isn't a redirect, or before it would return to an address. Of several fetches in one
// second, it takes the one that the `preferred` chain does, or else the first that's in any spell.
pub fn follow(archive: Archive, page: Id, capture: Fetch, preferred: [Hop]) -> List<Hop> {
  claim is_chain(archive, page, capture, result)

  var chain: List<Hop> = [Hop.held_to(page, capture)], passed = Set<Id>()
  loop {
    invariant chain.size > 0 and chain[0].pick.id == page and is_held_to(chain[0], capture)
    invariant every i in 1..chain.size { leads_to(archive, chain[i - 1], chain[i]) }
    invariant passes_each_once(chain)
      and every hop in chain { hop.at is not none or hop.pick.spell is none }
    invariant every id: Id {
      passed.has(id) == any i in 0..chain.size - 1 { chain[i].pick.id == id }
    }

    last = chain[chain.size - 1]
    at = last.at else return chain
    target = archive.target_of(archive.spell_of(last.pick) else return chain) else return chain
    passed.add(last.pick.id)
    if passed.has(target) { return chain }
    wanted = preferred.get(chain.size)?.pick.spell
    fetch = archive.resources[target].first_fetches(at)
      .min_by(first => (first.spell is none, first.spell != wanted))
    next = Hop.held_to(target, fetch)
    prove leads_to(archive, last, next)
    chain.push(next)
  }
}

// Whether a target in the chain gave several versions in the second that it's held to.
pub fn has_tie(archive: Archive, chain: [Hop]) -> Bool {
  chain[1..].any(hop => {
    at = hop.at else return false
    archive.resources[hop.pick.id].first_fetches(at).count(tied => tied.spell is not none) > 1
  })
}

// A hop of the chain that's being tried.
data Visit {
  tried_count: Size,            // How many hops had been tried once this one had.
  is_in_the_way: Bool = false,  // A chain has come back to its address at a later time.
}

// The first chain that begins with one of `firsts`, passes no address twice, and `is_done` with the
// target of its last hop, if any. `choices` gives the hops for the target of a hop, with the best
// first. Those without a spell are passed over.
pub fn search(
  archive: Archive,
  firsts: [Hop],
  is_done: fn([Hop], Id?) -> Bool,
  choices: fn(Id, Hop) -> List<Hop>,
) -> List<Hop>? {
  claim if result is some(found) {
    every hop in found { hop.pick.spell is not none }
  }

  var chain = List<Hop>(), visits = List<Visit>(), positions = Map<Id, Size>()
  var tried = Set<Hop>()  // These are in the order that they were tried.
  var pending = List<(Int, Hop)>()
  for first in reverse firsts { pending.push((0, first)) }
  while pending.pop() is some((depth, hop)) {
    while chain.size > depth and chain.pop() is some(last) and visits.pop() is some(visit) {
      _ = positions.swap_remove(last.pick.id)

      // A hop is only tried once, unless it may have failed because of the way that led to it.
      if not visit.is_in_the_way { continue }
      while tried.size > visit.tried_count { tried.swap_remove(tried.key_at(tried.size - 1)) }
    }

    spell = archive.spell_of(hop.pick) else continue
    if positions.get(hop.pick.id) is some(position) {
      if chain[position].at != hop.at { visits[position].is_in_the_way = true }
      continue
    }

    if not tried.add(hop) { continue }
    positions[hop.pick.id] = chain.size
    chain.push(hop)
    visits.push(Visit { tried_count: tried.size })
    target = archive.target_of(spell)
    if is_done(chain, target) { return chain }
    for next in reverse choices(target else continue, hop) { pending.push((chain.size, next)) }
  }

  none
}

// Within so many hops, the targets lead from this address to one that doesn't redirect.
pub spec fn gets_out(targets: Map<Id, Id>, id: Id, hops: Int) -> Bool {
  next = targets.get(id) else return true
  hops > 0 and gets_out(targets, next, hops - 1)
}

pub spec fn has_way_out(targets: Map<Id, Id>, id: Id) -> Bool {
  any steps: Steps { gets_out(targets, id, steps.count) }
}

// Each address in the walk redirects to the next, and the last to `end`.
spec fn is_walk(targets: Map<Id, Id>, walk: [Id], end: Id) -> Bool {
  every i, id in walk { targets.get(id) == (walk.get(i + 1) else end) }
}

proof fn is_way_out(targets: Map<Id, Id>, id: Id, steps: Steps) {
  require gets_out(targets, id, steps.count)
  claim has_way_out(targets, id)
}

proof fn walk_gets_out(targets: Map<Id, Id>, walk: [Id], end: Id) {
  require is_walk(targets, walk, end), has_way_out(targets, end) or not targets.has(end)
  claim every id in walk { has_way_out(targets, id) }
  decreases walk.size

  if not targets.has(end) { is_way_out(targets, end, Steps { count: 0 }) }
  if walk.last() is some(last) {
    prove every steps: Steps {
      if gets_out(targets, end, steps.count) { has_way_out(targets, last) }
    } by {
      is_way_out(targets, last, Steps { count: max(steps.count, 0) + 1 })
    }

    walk_gets_out(targets, walk[..walk.size - 1], last)
  }
}

// The addresses that lead back to themselves, given the target of each one that redirects.
pub fn in_loops(targets: Map<Id, Id>) -> Set<Id> {
  claim every id in result { targets.get(id) is some(next) and result.has(next) }
  claim if result.is_empty() {
    every id, _ in targets { has_way_out(targets, id) }
  }

  var looped = Set<Id>(), seen = Set<Id>()
  for start, _ in targets {
    invariant every id in looped { targets.get(id) is some(next) and looped.has(next) }
    invariant every id, _ in targets { _rest.has(id) or seen.has(id) }
    invariant if looped.is_empty() {
      every id in seen { has_way_out(targets, id) }
    }

    spec before = seen
    var walk = List<Id>(), at = start
    while not seen.has(at) and targets.get(at) is some(next) {
      invariant is_walk(targets, walk, at) and (walk.first() else at) == start
      invariant every id: Id { seen.has(id) == (before.has(id) or walk.has(id)) }

      seen.add(at)
      walk.push(at)
      at = next
    }

    if walk.find(at) is some(first) {
      looped.extend(walk[first..])
      prove every i in first..walk.size {
        looped.has(walk[i]) and looped.has(walk.get(i + 1) else at)
      }

      prove looped.has(at)
    } else {
      proof {
        if looped.is_empty() { walk_gets_out(targets, walk, at) }
      }
    }
  }

  looped
}

test "a loop doesn't take in the addresses that lead to it" {
  targets = Map<Id, Id>.of_pairs([(0, 1), (1, 2), (2, 1), (3, 2), (4, 4), (5, 6), (7, 5)])
  expect in_loops(targets) == Set<Id>.of([1, 2, 4])
}
