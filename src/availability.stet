// Finds the moments at which something was whole: it was live, and so were its parts, and theirs.
// A redirect is whole only while it leads to a download that is.
import graph { Graph }
import ./archive { Archive, Id }
import ./moments { Moments }
import ./spans { Direction, Span }
import ./timeline { Spell }
import ./times { Time }

// When a spell counts as live: while it's known to have been, or while it may have been. The
// stricter comes first.
pub type Standard = known | possible

fn Standard.live_moments(self, spell: Spell) -> Moments {
  match self {
    :known => Moments.of(spell.known)
    :possible => Moments.of([spell.possible])
  }
}

// The first of those moments that's met on going from `at`.
fn Standard.first_live(self, spell: Spell, at: Time, direction: Direction) -> Time? {
  match self {
    :known => spans.first_from(spell.known, at, direction)
    :possible => spans.first_from([spell.possible], at, direction)
  }
}

// When each part was whole, by one standard. It's indexed by Id.
pub type Availability { pub readonly standard: Standard, whole: List<Moments> }

pub fn Availability.of(archive: Archive, standard: Standard) -> Availability {
  needs = graph_of_needs(archive)
  needed_by = needs.reversed()
  stored = ids_to_store(archive, needs)
  redirecting = stored.filter(id => archive.resources[id].has_redirected())

  always = Moments.of([spans.all_time])
  var availability = Availability { standard, whole: List.filled(archive.resources.size, always) }
  loop {
    availability.narrow(archive, needed_by, stored)
    widened = availability.widen_from_never(archive, needed_by, redirecting)
    if widened.all((id, whole) => whole.seconds() == availability.whole[id].seconds()) {
      return availability
    }

    // What the loops of redirects have lost may narrow the rest again.
    for id, whole in widened { availability.whole[id] = whole }
  }
}

// Each address has an edge to the parts and the targets of all its versions.
fn graph_of_needs(archive: Archive) -> Graph {
  Graph.of(archive.resources, (edges, resource) => {
    for _, parts in resource.parts { edges.add_all(parts.ids) }
    edges.add_all(resource.spells.filter_map(spell => archive.target_of(spell)))
  })
}

// The parts and all that they need, with each after what it needs, where there's no cycle.
//
// Pages that nothing embeds are searched on demand, since storing every moment of each would take
// pages times fetches of memory when they share a part that changes at each fetch. So are the
// targets that only such pages lead to.
fn ids_to_store(archive: Archive, needs: Graph) -> List<u32> {
  var is_part = List.filled(archive.resources.size, false)
  for resource in archive.resources {
    for _, parts in resource.parts {
      for part in parts.ids { is_part[part] = true }
    }
  }

  // allow(slow-guard): the search goes through these ids anyway.
  needs.postorder(List.filled_by(is_part.size, id => id).filter(id => is_part[id]))
}

// Takes away the moments at which something that an address needs wasn't whole, until there are no
// more. Working down like this lets style sheets that import each other be whole.
fn Availability.narrow(edit self, archive: Archive, needed_by: Graph, ids: [u32]) {
  // allow(slow-guard): the fixed point goes through these ids anyway.
  needed_by.iterate_to_fixed_point(ids, List.filled(@whole.size, true), id => {
    whole = @moments_of(archive, id, Map())
    update(edit @whole[id], whole, needed_by.successors(id).size)
  })
}

// When each of the addresses that redirect was whole. These start as never whole and are widened,
// since redirects that only lead to each other mustn't be whole.
fn Availability.widen_from_never(
  self,
  archive: Archive,
  needed_by: Graph,
  redirecting: [u32],
) -> Map<Id, Moments> {
  var widened = Map.of(redirecting, id => (Id(id), Moments.of([])))

  // allow(slow-guard): the fixed point goes through these ids anyway.
  needed_by.iterate_to_fixed_point(redirecting, List.filled(@whole.size, true), id => {
    whole = @moments_of(archive, id, widened)
    update(edit widened[id], whole, needed_by.successors(id).size)
  })

  widened
}

// Returns whether the moments changed. They're only ever narrowed or only widened, so their count
// tells.
fn update(edit stored: Moments, take found: Moments, user_count: Size) -> Bool {
  if found.seconds() == stored.seconds() { return false }
  found.share(user_count)
  stored = found
  true
}

// When an address was whole, going by its parts and targets. A target that's being `widened` is
// taken to be whole only at the moments that it has there.
fn Availability.moments_of(self, archive: Archive, id: Id, widened: Map<Id, Moments>) -> Moments {
  resource = archive.resources[id]
  moments.union(resource.spells.map(spell => {
    var own = @standard.live_moments(spell)
    for part in resource.parts_of(spell) { own = own.intersection(@whole[part]) }
    target = archive.target_of(spell) else return own
    own.intersection(widened.get(target) else @whole[target])
  }))
}

// Whether the spell was whole at `at`, if it needs these addresses.
pub fn Availability.is_whole(self, spell: Spell, needs: [Id], at: Time) -> Bool {
  @standard.first_live(spell, at, :later) == at and needs.all(id => @whole[id].has(at))
}

// The first moment from `from` at which all the spells were live and all the parts were whole. Each
// in turn moves `at` on to its next one, until none has to.
pub fn Availability.first_whole(
  self,
  spells: [read Spell],
  parts: [Id],
  from: Time,
  direction: Direction,
) -> Time? {
  var at = from
  loop {
    start = at
    for spell in spells { at = try @standard.first_live(spell, at, direction) }
    for part in parts { at = try @whole[part].first_from(at, direction) }
    if at == start { return at }
  }
}

// For each of the times `fetches`, which are in order, the closest moment at which the spells were
// live and the parts were whole, or the earlier of two. It's none if they never were.
pub fn Availability.closest_moments(
  self,
  spells: [read Spell],
  parts: [Id],
  fetches: [Time],
) -> List<Time>? {
  var closest = List<Time>(), earlier: Time? = none, later: Time? = none
  for index, at in fetches {
    // The last search still holds until its later moment is passed, so no time is searched over
    // again.
    if index == 0 or (later is some(moment) and moment < at) {
      earlier = @first_whole(spells, parts, at, :earlier)
      later = @first_whole(spells, parts, at, :later)
    }

    closest.push(match (earlier, later) {
      (some(before), some(after)) => if at - before <= after - at { before } else { after }
      (some(only), none) | (none, some(only)) => only
      (none, none) => return none
    })
  }

  closest
}
