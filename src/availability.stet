// Finds the moments at which something was whole: it was live, and so were its parts, and theirs.
// A redirect is whole only while it leads to a download that is.
import graph
import ./archive { Archive, Id }
import ./spans { Direction, Span }
import ./timeline { Spell }
import ./times { Time }

// When each part was whole, by one standard of what counts as live. It's indexed by Id.
pub type Availability { whole: List<List<Span>> }

// `live` gives the moments at which a spell counts as live.
pub fn Availability.of(archive: Archive, live: fn(Spell) -> List<Span>) -> Availability {
  embeds = graph.Graph.of(archive.resources, (edges, resource) => {
    for _, parts in resource.parts { edges.add_all(parts.ids) }
    edges.add_all(resource.spells.filter_map(spell => archive.target_of(spell)))
  })

  embedded_in = embeds.reversed()

  // Pages that nothing embeds are searched on demand, since storing every moment of each would take
  // pages times fetches of memory when they share a part that changes at each fetch. So are the
  // targets that only such pages lead to.
  var is_part = List.filled(archive.resources.size, false)
  for resource in archive.resources {
    for _, parts in resource.parts {
      for part in parts.ids { is_part[part] = true }
    }
  }

  ids = List.filled_by(archive.resources.size, id => id)
  order = embeds.postorder(ids.filter(id => is_part[id]))

  redirecting =
    order.filter(id => archive.resources[id].spells.any(spell => spell.version is :redirect(_)))

  // Everything starts as whole and is narrowed, so style sheets that import each other can be
  // whole.
  var availability = Availability { whole: List.filled(ids.size, [spans.all_time]) }
  loop {
    embedded_in.iterate_to_fixed_point(order, List.filled(ids.size, true), id => {
      whole = availability.moments_of(archive, id, live, Map())
      has_changed = whole != availability.whole[id]
      availability.whole[id] = whole
      has_changed
    })

    // But redirects that lead to each other mustn't be, so these start as never whole and are
    // widened. What that takes away may narrow the rest again.
    var widened = Map.of(redirecting, id => (Id(id), List<Span>()))
    embedded_in.iterate_to_fixed_point(redirecting, List.filled(ids.size, true), id => {
      whole = availability.moments_of(archive, id, live, widened)
      has_changed = whole != widened[id]
      widened[id] = whole
      has_changed
    })

    if widened.all((id, whole) => whole == availability.whole[id]) { return availability }
    for id, whole in widened { availability.whole[id] = whole }
  }
}

// When an address was whole, going by its parts and targets. Those in `targets` are looked up
// there.
fn Availability.moments_of(
  self,
  archive: Archive,
  id: Id,
  live: fn(Spell) -> List<Span>,
  targets: Map<Id, List<Span>>,
) -> List<Span> {
  resource = archive.resources[id]
  spans.union(resource.spells.flat_map(spell => {
    moments = @narrow(live(spell), resource.parts_of(spell))
    target = archive.target_of(spell) else return moments
    spans.intersection(moments, targets.get(target) else @whole[target])
  }))
}

fn Availability.narrow(self, take moments: List<Span>, parts: [Id]) -> List<Span> {
  for part in parts { moments = spans.intersection(moments, @whole[part]) }
  moments
}

// Whether something that's live at the moments `own`, and has these parts, was whole at `at`.
pub fn Availability.is_whole(self, own: [Span], parts: [Id], at: Time) -> Bool {
  spans.covers(own, at) and parts.all(part => spans.covers(@whole[part], at))
}

// Each set of moments in turn moves `at` on to its next one, until none has to.
pub fn Availability.first_whole(
  self,
  own: [[Span]],
  parts: [Id],
  from: Time,
  direction: Direction,
) -> Time? {
  var at = from
  loop {
    start = at
    for live in own { at = try spans.first_from(live, at, direction) }
    for part in parts { at = try spans.first_from(@whole[part], at, direction) }
    if at == start { return at }
  }
}

// For each of the times `fetches`, which are in order, the closest moment at which something was
// whole, or the earlier of two. It's none if it never was. `own` says when each of its hops was
// live.
pub fn Availability.closest_moments(
  self,
  own: [[Span]],
  parts: [Id],
  fetches: [Time],
) -> List<Time>? {
  var moments = List<Time>(), earlier: Time? = none, later: Time? = none
  for index, at in fetches {
    // The last search still holds until its later moment is passed, so no time is searched over
    // again.
    if index == 0 or (later is some(moment) and moment < at) {
      earlier = @first_whole(own, parts, at, :earlier)
      later = @first_whole(own, parts, at, :later)
    }

    moments.push(match (earlier, later) {
      (some(before), some(after)) => if at - before <= after - at { before } else { after }
      (some(only), none) | (none, some(only)) => only
      (none, none) => return none
    })
  }

  moments
}
