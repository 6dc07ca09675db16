// Finds the moments at which something was whole: it was live, and so were its parts, and theirs.
// A redirect is whole only while it leads to a download that is.
import graph
import ./archive { Archive, Id }
import ./moments { Moments }
import ./spans { Direction, Span }
import ./timeline { Spell }
import ./times { Time }

// When each part was whole, by one standard of what counts as live. It's indexed by Id.
pub type Availability { whole: List<Moments> }

// `live` gives the moments at which a spell counts as live.
pub fn Availability.of(archive: Archive, live: fn(Spell) -> List<Span>) -> Availability {
  embeds = graph.Graph.of(archive.resources, (edges, resource) => {
    for _, parts in resource.parts { edges.add_all(parts.ids) }
    edges.add_all(resource.spells.filter_map(spell => archive.target_of(spell)))
  })

  embedded_in = embeds.reversed()

  // Pages that nothing embeds are searched on demand, since storing every moment of each would take
  // pages times fetches of memory when they share a part that changes at each fetch. So are the
  // targets that only such pages lead to.
  var is_part = List.filled(archive.resources.size, false)
  for resource in archive.resources {
    for _, parts in resource.parts {
      for part in parts.ids { is_part[part] = true }
    }
  }

  ids = List.filled_by(archive.resources.size, id => id)
  order = embeds.postorder(ids.filter(id => is_part[id]))

  redirecting =
    order.filter(id => archive.resources[id].spells.any(spell => spell.version is :redirect(_)))

  // Everything starts as whole and is narrowed, so style sheets that import each other can be
  // whole.
  var availability = Availability { whole: List.filled(ids.size, Moments.of([spans.all_time])) }
  loop {
    embedded_in.iterate_to_fixed_point(order, List.filled(ids.size, true), id => {
      whole = availability.moments_of(archive, id, live, Map())
      update(edit availability.whole[id], whole, embedded_in.successors(id).size)
    })

    // But redirects that lead to each other mustn't be, so these start as never whole and are
    // widened. What that takes away may narrow the rest again.
    var widened = Map.of(redirecting, id => (Id(id), Moments.of([])))
    embedded_in.iterate_to_fixed_point(redirecting, List.filled(ids.size, true), id => {
      whole = availability.moments_of(archive, id, live, widened)
      update(edit widened[id], whole, embedded_in.successors(id).size)
    })

    if widened.all((id, whole) => whole.seconds() == availability.whole[id].seconds()) {
      return availability
    }

    for id, whole in widened { availability.whole[id] = whole }
  }
}

// Returns whether the moments changed. They're only ever narrowed or only widened, so their count
// tells.
fn update(edit stored: Moments, take found: Moments, user_count: Size) -> Bool {
  if found.seconds() == stored.seconds() { return false }
  found.share(user_count)
  stored = found
  true
}

// When an address was whole, going by its parts and targets. Those in `targets` are looked up
// there.
fn Availability.moments_of(
  self,
  archive: Archive,
  id: Id,
  live: fn(Spell) -> List<Span>,
  targets: Map<Id, Moments>,
) -> Moments {
  resource = archive.resources[id]
  moments.union(resource.spells.map(spell => {
    own = @narrow(Moments.of(live(spell)), resource.parts_of(spell))
    target = archive.target_of(spell) else return own
    own.intersection(targets.get(target) else @whole[target])
  }))
}

fn Availability.narrow(self, take own: Moments, parts: [Id]) -> Moments {
  for part in parts { own = own.intersection(@whole[part]) }
  own
}

// Whether something that's live at the moments `own`, and has these parts, was whole at `at`.
pub fn Availability.is_whole(self, own: [Span], parts: [Id], at: Time) -> Bool {
  spans.covers(own, at) and parts.all(part => @whole[part].has(at))
}

// Each set of moments in turn moves `at` on to its next one, until none has to.
pub fn Availability.first_whole(
  self,
  own: [[Span]],
  parts: [Id],
  from: Time,
  direction: Direction,
) -> Time? {
  var at = from
  loop {
    start = at
    for live in own { at = try spans.first_from(live, at, direction) }
    for part in parts { at = try @whole[part].first_from(at, direction) }
    if at == start { return at }
  }
}

// For each of the times `fetches`, which are in order, the closest moment at which something was
// whole, or the earlier of two. It's none if it never was. `own` says when each of its hops was
// live.
pub fn Availability.closest_moments(
  self,
  own: [[Span]],
  parts: [Id],
  fetches: [Time],
) -> List<Time>? {
  var closest = List<Time>(), earlier: Time? = none, later: Time? = none
  for index, at in fetches {
    // The last search still holds until its later moment is passed, so no time is searched over
    // again.
    if index == 0 or (later is some(moment) and moment < at) {
      earlier = @first_whole(own, parts, at, :earlier)
      later = @first_whole(own, parts, at, :later)
    }

    closest.push(match (earlier, later) {
      (some(before), some(after)) => if at - before <= after - at { before } else { after }
      (some(only), none) | (none, some(only)) => only
      (none, none) => return none
    })
  }

  closest
}
