// Finds the best chain for a page, where a target gave several versions in one second.
import ./archive { Archive }
import ./availability { Availability }
import ./chains { Hop }
import ./spans { Direction, Span }
import ./timeline { Spell }
import ./times { Time }

// The first of the page's chains that ends in a download, has only usable hops, and is accepted.
pub fn first_chain(
  archive: Archive,
  page: Hop,
  is_usable: fn(Hop) -> Bool,
  is_accepted: fn([Hop]) -> Bool,
) -> List<Hop>? {
  if not is_usable(page) { return none }
  chains.search(
    archive,
    [page],
    (chain, target) => target is none and is_accepted(chain),
    (target, after) => archive.resources[target].first_fetches(after)
      .filter_map(fetch => fetch.spell.map(spell => Hop { id: target, spell, at: fetch.at }))
      .filter(is_usable),
  )
}

// The chain that was whole closest to the page's fetch, or the earlier of two.
pub fn closest_chain(archive: Archive, availability: Availability, page: Hop) -> List<Hop>? {
  found = Direction.all.filter_map(way => first_whole_chain(archive, availability, page, way))
  found.min_by(((at, _)) => (at - page.at).abs())?.1
}

// A chain that isn't whole at one moment can't be until the hop that it stopped at is.
fn first_whole_chain(
  archive: Archive,
  availability: Availability,
  page: Hop,
  direction: Direction,
) -> (Time, List<Hop>)? {
  var at: Time = page.at
  loop {
    var moments = List<Time>()
    found = first_chain(
      archive,
      page,
      hop => {
        resource = archive.resources[hop.id]
        spell = resource.spells[hop.spell]
        moment = availability.first_whole([spell], resource.parts_of(spell), at, direction)
          else return false
        if moment != at { moments.push(moment) }
        moment == at
      },
      _ => true,
    )

    if found is some(chain) { return (at, chain) }
    at = try moments.min_by(moment => (moment - at).abs())
  }
}
