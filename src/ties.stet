// Finds the best chain for a page, where a target gave several versions in one second.
import ./archive { Archive, Fetch, Id, Resource }
import ./availability { Availability }
import ./chains { Hop }
import ./spans { Direction }
import ./timeline { Spell }
import ./times { Time }

// The first of the capture's chains that ends in a download, has only usable spells, and is
// accepted.
pub fn first_chain(
  archive: Archive,
  page: Id,
  capture: Fetch,
  is_usable: fn(Resource, Spell) -> Bool,
  is_accepted: fn([Hop]) -> Bool,
) -> List<Hop>? {
  chains.search(
    archive,
    usable_hops(archive, page, [capture], is_usable),
    (chain, target) => target is none and is_accepted(chain),
    (target, previous) => {
      from = previous.at else panic("it's held to a fetch")
      usable_hops(archive, target, archive.resources[target].first_fetches(from), is_usable)
    },
  )
}

fn usable_hops(
  archive: Archive,
  id: Id,
  fetches: [Fetch],
  is_usable: fn(Resource, Spell) -> Bool,
) -> List<Hop> {
  resource = archive.resources[id]
  fetches.filter_map(fetch => {
    if is_usable(resource, resource.spells[try fetch.spell]) {
      Hop.held_to(id, fetch)
    } else {
      none
    }
  })
}

// The chain that was whole closest to the capture, or the earlier of two.
pub fn closest_chain(
  archive: Archive,
  availability: Availability,
  page: Id,
  capture: Fetch,
) -> List<Hop>? {
  found =
    Direction.all.filter_map(way => first_whole_chain(archive, availability, page, capture, way))
  found.min_by(((at, _)) => (at - capture.at).abs())?.1
}

// A chain that isn't whole at one moment can't be until the hop that it stopped at is.
fn first_whole_chain(
  archive: Archive,
  availability: Availability,
  page: Id,
  capture: Fetch,
  direction: Direction,
) -> (Time, List<Hop>)? {
  var at: Time = capture.at
  loop {
    var moments = List<Time>()
    found = first_chain(
      archive,
      page,
      capture,
      (resource, spell) => {
        moment = availability.first_whole([spell], resource.parts_of(spell), at, direction)
          else return false
        if moment != at { moments.push(moment) }
        moment == at
      },
      _ => true,
    )

    if found is some(chain) { return (at, chain) }
    at = try moments.min_by(moment => (moment - at).abs())
  }
}
