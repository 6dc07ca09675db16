// Follows redirects from one address to the next.
import ./archive { Archive, Capture, Id }

// An address in a page's chain, and the fetch that it's held to, if there's one late enough.
pub data Stop { id: Id, fetch: Capture? }

// Goes from a page's capture to each target's first fetch in that second or later. It ends at a
// fetch that isn't a redirect, or before it would return to an address.
pub fn follow(archive: Archive, page: Id, capture: Capture) -> List<Stop> {
  var chain: List<Stop> = [Stop { id: page, fetch: capture }], passed = Set<Id>()
  loop {
    last = chain[chain.size - 1]
    fetch = last.fetch else return chain
    spell = archive.resources[last.id].spells[fetch.spell else return chain]
    target = archive.target_of(spell) else return chain
    passed.add(last.id)
    if passed.has(target) { return chain }
    next = archive.resources[target].first_fetches(fetch.at).min_by(first => first.spell is none)
    chain.push(Stop { id: target, fetch: next })
  }
}

// An address in a chain, and the spell that it's held to.
pub data Hop { id: Id, spell: Size }

// The first chain that begins with one of `firsts`, passes no address twice, and ends in a download
// or leads to an address that's settled. `choices` gives the hops for a target, with the best
// first.
pub fn search(
  archive: Archive,
  firsts: [Hop],
  is_settled: fn(Id) -> Bool,
  choices: fn(Id) -> List<Hop>,
) -> List<Hop>? {
  var chain = List<Hop>(), passed = Set<Id>(), tried = Set<Hop>()
  var pending = firsts.reversed().map(hop => (0, hop))
  while pending.pop() is some((depth, hop)) {
    while chain.size > depth and chain.pop() is some(last) { _ = passed.swap_remove(last.id) }
    if passed.has(hop.id) or tried.has(hop) { continue }
    tried.add(hop)
    passed.add(hop.id)
    chain.push(hop)
    target = archive.target_of(archive.resources[hop.id].spells[hop.spell]) else return chain
    if is_settled(target) { return chain }
    for next in reverse choices(target) { pending.push((chain.size, next)) }
  }

  none
}

// The addresses that lead back to themselves, given the target of each one that redirects.
pub fn in_loops(targets: Map<Id, Id>) -> Set<Id> {
  var looped = Set<Id>(), seen = Set<Id>()
  for start, _ in targets {
    var walk = List<Id>(), at = start
    while not seen.has(at) and targets.get(at) is some(next) {
      seen.add(at)
      walk.push(at)
      at = next
    }

    if walk.find(at) is some(first) { looped.extend(walk[first..]) }
  }

  looped
}

test "a loop doesn't take in the addresses that lead to it" {
  targets = Map<Id, Id>.of_pairs([(0, 1), (1, 2), (2, 1), (3, 2), (4, 4), (5, 6), (7, 5)])
  expect in_loops(targets) == Set<Id>.of([1, 2, 4])
}
