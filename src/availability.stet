// Finds the moments at which something was whole: it was live, and so were its parts, and theirs.
import graph
import ./archive { Archive, Id }
import ./spans { Direction, Span }
import ./timeline { Spell }
import ./times { Time }

// When each part was whole, by one standard of what counts as live. It's indexed by Id.
pub type Availability { whole: List<List<Span>> }

// `live` gives the moments at which a spell counts as live.
pub fn Availability.of(archive: Archive, live: fn(Spell) -> List<Span>) -> Availability {
  embeds = graph.Graph.of(archive.resources, (edges, resource) => {
    for _, parts in resource.parts { edges.add_all(parts.ids) }
    edges.add_all(resource.spells.filter_map(spell => archive.target_of(spell)))
  })

  embedded_in = embeds.reversed()

  // Pages that nothing embeds are searched on demand, since storing every moment of each would take
  // pages times fetches of memory when they share a part that changes at each fetch.
  ids = List.filled_by(archive.resources.size, id => id)
  order = embeds.postorder(ids.filter(id => not embedded_in.successors(id).is_empty()))

  // Everything starts as whole and is narrowed, so style sheets that import each other can be
  // whole.
  var availability = Availability { whole: List.filled(ids.size, [spans.all_time]) }
  embedded_in.iterate_to_fixed_point(order, List.filled(ids.size, true), id => {
    resource = archive.resources[id]
    whole = spans.union(resource.spells.flat_map(spell => {
      availability.narrow(live(spell), archive.needs_of(resource, spell))
    }))

    has_changed = whole != availability.whole[id]
    availability.whole[id] = whole
    has_changed
  })

  availability
}

fn Availability.narrow(self, take moments: List<Span>, parts: [Id]) -> List<Span> {
  for part in parts { moments = spans.intersection(moments, @whole[part]) }
  moments
}

// Whether something that's live at the moments `own`, and has these parts, was whole at `at`.
pub fn Availability.is_whole(self, own: [Span], parts: [Id], at: Time) -> Bool {
  spans.covers(own, at) and parts.all(part => spans.covers(@whole[part], at))
}

// Each set of moments in turn moves `at` on to its next one, until none has to.
fn Availability.first_whole(
  self,
  own: [Span],
  parts: [Id],
  from: Time,
  direction: Direction,
) -> Time? {
  var at = from
  loop {
    start = at
    at = try spans.first_from(own, at, direction)
    for part in parts { at = try spans.first_from(@whole[part], at, direction) }
    if at == start { return at }
  }
}

// For each of the times `fetches`, which are in order, the closest moment at which something was
// whole, or the earlier of two. It's none if it never was.
pub fn Availability.closest_moments(
  self,
  own: [Span],
  parts: [Id],
  fetches: [Time],
) -> List<Time>? {
  var moments = List<Time>(), earlier: Time? = none, later: Time? = none
  for index, at in fetches {
    // The last search still holds until its later moment is passed, so no time is searched over
    // again.
    if index == 0 or (later is some(moment) and moment < at) {
      earlier = @first_whole(own, parts, at, :earlier)
      later = @first_whole(own, parts, at, :later)
    }

    moments.push(match (earlier, later) {
      (some(before), some(after)) => if at - before <= after - at { before } else { after }
      (some(only), none) | (none, some(only)) => only
      (none, none) => return none
    })
  }

  moments
}
