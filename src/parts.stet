// Decides which parts belong to each version of a page or a style sheet. A log names a part's
// parent by its address, which may have held many versions.
import ./archive { Id }
import ./timeline { Spell }
import ./times { Dated }

// A row that names this address as its parent.
pub data Link { part: Id, at: Dated, parent_fingerprint: Text? }

// Which versions a link counts for, if it doesn't give the parent's fingerprint.
pub type Credit = last_fetched | every_version

pub data Parts {
  ids: List<Id>,      // These are in order, with no repeats.
  is_borrowed: Bool,  // No link counts for this version, so it has its neighbors' parts.
  left_out: Size,     // How many more parts it would have if links counted for every version.
}

// Returns the parts for each fingerprint that has any. The same bytes always embed the same
// addresses, so the spells of a version that came back share their parts.
pub fn by_version(spells: [Spell], links: [Link], credit: Credit) -> Map<Text, Parts> {
  unpinned = Set.of(links.filter(link => link.parent_fingerprint is none).map(link => link.part))
  var own = Map<Text, Set<Id>>()
  for link in links {
    if link.parent_fingerprint is some(fingerprint) {
      own.get_or_insert(fingerprint, Set()).add(link.part)
    } else {
      for spell in last_fetched(spells, link.at) {
        own.get_or_insert(spell.fingerprint, Set()).add(link.part)
      }
    }
  }

  if credit is :every_version and not unpinned.is_empty() {
    for spell in spells {
      own.get_or_insert(spell.fingerprint, Set()).add_all(unpinned)
    }
  }

  // Without this, a version whose parts weren't crawled would be consistent for lack of parts.
  var borrowed = Map<Text, Set<Id>>()
  fingerprints = spells.map(spell => spell.fingerprint)
  borrow_from_previous(fingerprints, own, edit borrowed)
  borrow_from_previous(fingerprints.reversed(), own, edit borrowed)

  var parts = Map<Text, Parts>()
  for fingerprint in fingerprints {
    if parts.has(fingerprint) { continue }
    ids = own.get(fingerprint) else borrowed.get(fingerprint) else continue
    parts[fingerprint] = Parts {
      ids: ids.keys().sorted(),
      is_borrowed: not own.has(fingerprint),
      left_out: unpinned.size - ids.count(id => unpinned.has(id)),
    }
  }

  parts
}

// The spell that a crawler had last seen by `at`, or the first one if it had seen none. There are
// several if they were seen in the same second.
fn last_fetched(spells: [Spell], at: Dated) -> [Spell] {
  first = spells.first() else return spells
  end = spells.partition_point(spell => spell.first_seen() <= max(at, first.first_seen()))
  start = spells.partition_point(spell => spell.first_seen() < spells[end - 1].first_seen())
  spells[start..end]
}

fn borrow_from_previous(
  fingerprints: [Text],
  own: Map<Text, Set<Id>>,
  edit borrowed: Map<Text, Set<Id>>,
) {
  var previous: read Set<Id>? = none
  for fingerprint in fingerprints {
    if own.get(fingerprint) is some(ids) {
      previous = ids
    } else if previous is some(ids) {
      borrowed.get_or_insert(fingerprint, Set()).add_all(ids)
    }
  }
}
