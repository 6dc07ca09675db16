// Decides which parts belong to each version of a page or a style sheet. A log names a part's
// parent by its address, which may have held many versions.
part specs/parts, lemmas/parts

import ./archive { Id }
import ./timeline { Spell, are_in_order }
import ./times { Dated }
import ./versions { Version }

// A row that names this address as its parent.
pub data Link {
  part: Id,
  address: Str,
  at: Dated,
  parent_fingerprint: Text?,
  is_hop: Bool = false,  // It's only a step of one of the parent's redirects. hops.stet decides.
}

// Which versions a link counts for, if it doesn't give the parent's fingerprint.
pub type Credit = last_fetched | every_version

pub data Parts {
  ids: List<Id>,      // These are in order, with no repeats.
  is_borrowed: Bool,  // It has a part only because its neighbors do.
  left_out: Size,     // How many more parts it would have if links counted for every version.
}

// Returns the parts for each version that has any. The same bytes always embed the same
// addresses, so the spells of a version that came back share their parts.
pub fn by_version(spells: [Spell], links: [Link], credit: Credit) -> Map<Version, Parts> {
  proved require are_in_order(spells)
  claim are_all_parts_of(spells, links, credit, result)
  claim are_all_parts_of(spells, links, :last_fetched, result)

  // Most addresses never redirect, and then nothing has to be sorted out.
  if spells.all(spell => spell.version is :content(_)) and links.all(link => not link.is_hop) {
    prove identical(downloads_in(spells), spells) and identical(download_links(links), links)
    return by_download(spells, links, credit)
  }

  // A redirect takes no parts from the downloads, and its hops are never theirs.
  downloads = spells.filter(spell => spell.version is :content(_))
  kept = links.filter(link => not link.is_hop)
  var parts = by_download(downloads, kept, credit)
  spec before = parts
  add_redirects(edit parts, by_redirect(spells, links))
  proof redirects_change_nothing(downloads, kept, credit, before, parts)
  parts
}

fn add_redirects(edit parts: Map<Version, Parts>, redirects: Map<Version, Set<Id>>) {
  proved require every version, _ in parts { version is :content(_) }
  proved require every version, _ in redirects { version is :redirect(_) }
  claim differ_only_in_redirects(old parts, parts)
  claim every target: Text {
    every id: Id {
      has_part(parts, :redirect(target), id) == holds(redirects, :redirect(target), id)
    }
  }

  for version, ids in redirects {
    invariant differ_only_in_redirects(old parts, parts)
    invariant every target: Text {
      every id: Id {
        has_part(parts, :redirect(target), id)
          == (holds(redirects, :redirect(target), id) and not _rest.has(:redirect(target)))
      }
    }

    parts[version] = Parts { ids: ids.keys().sorted(), is_borrowed: false, left_out: 0 }
    prove every id: Id { has_part(parts, version, id) == ids.has(id) }
  }
}

// The targets of the redirects that this link is a part of.
pub fn targets_above(spells: [Spell], link: Link) -> List<Str> {
  proved require are_in_order(spells)
  claim every target: Text {
    result.has(target) == is_under_redirect(spells, target, link.at, link.parent_fingerprint)
  }

  if link.parent_fingerprint is not none { return [] }
  last_fetched(spells, link.at).filter_map(spell => spell.version.target())
}

// The parts of each redirect, other than its target.
fn by_redirect(spells: [Spell], links: [Link]) -> Map<Version, Set<Id>> {
  proved require are_in_order(spells)
  claim every version, _ in result { version is :redirect(_) }
  claim are_under_redirects(spells, links, result)

  var parts = Map<Version, Set<Id>>()
  for done, link in links {
    invariant every version, _ in parts { version is :redirect(_) }
    invariant are_under_redirects(spells, links[..done], parts)

    spec before = parts
    targets = targets_above(spells, link).filter(target => target != link.address)
    for index, target in targets {
      invariant every version, _ in parts { version is :redirect(_) }
      invariant every other: Text {
        every id: Id {
          holds(parts, :redirect(other), id)
            == (holds(before, :redirect(other), id)
              or (id == link.part and targets[..index].has(other)))
        }
      }

      parts.get_or_insert(:redirect(target), Set()).add(link.part)
    }

    prove every target: Text {
      targets.has(target) == is_redirect_part(spells, target, link)
    }
  }

  parts
}

// The spells are only those of downloads.
fn by_download(spells: [Spell], links: [Link], credit: Credit) -> Map<Version, Parts> {
  proved require are_in_order(spells)
  claim are_parts_of(spells, links, credit, result)
  claim every version, _ in result { has_version(spells, version) }

  // Counting links for every version is the stricter test, so it takes no part away.
  claim are_parts_of(spells, links, :last_fetched, result)

  unpinned = Set.of(links.filter(link => link.parent_fingerprint is none).map(link => link.part))
  own = own_parts(spells, links)

  // Without this, a version whose parts weren't crawled would be consistent for lack of parts.
  versions = spells.map(spell => spell.version)
  borrowed = borrowed_parts(versions, own)
  common = if credit is :every_version { copy unpinned } else { Set<Id>() }
  parts = combine_parts(versions, own, borrowed, common, unpinned)
  proof parts_are_credited(spells, links, credit, versions, own, borrowed, common, parts)
  parts
}

// The parts of the version that each link gives, or that was last fetched.
fn own_parts(spells: [Spell], links: [Link]) -> Map<Version, Set<Id>> {
  proved require are_in_order(spells)
  claim are_own_parts(spells, links, result)

  var own = Map<Version, Set<Id>>()
  for link in links { add_link(edit own, spells, link) }

  own
}

// Adds the part to the version that the link gives, or else to those that were last fetched.
fn add_link(edit own: Map<Version, Set<Id>>, spells: [Spell], link: Link) {
  proved require are_in_order(spells)
  claim has_gained(
    old own,
    own,
    version => counts_for(spells, version, link.at, link.parent_fingerprint, :last_fetched),
    id => id == link.part,
  )

  if link.parent_fingerprint is some(fingerprint) {
    own.get_or_insert(:content(fingerprint), Set()).add(link.part)
  } else {
    latest = last_fetched(spells, link.at)
    for done, spell in latest {
      invariant has_gained(
        old own,
        own,
        version => has_version(latest[..done], version),
        id => id == link.part,
      )

      own.get_or_insert(spell.version, Set()).add(link.part)
    }
  }
}

fn borrowed_parts(versions: [Version], own: Map<Version, Set<Id>>) -> Map<Version, Set<Id>> {
  claim has_borrowed_both_ways(versions, own, result)
  claim is_drawn_from(own, result)

  var borrowed = Map<Version, Set<Id>>()
  borrow_from_previous(versions, own, edit borrowed)
  borrow_from_previous(versions.reversed(), own, edit borrowed)
  borrowed
}

// Every version gets the `common` parts, besides those that it has or borrows.
fn combine_parts(
  versions: [Version],
  own: Map<Version, Set<Id>>,
  borrowed: Map<Version, Set<Id>>,
  common: Set<Id>,
  unpinned: Set<Id>,
) -> Map<Version, Parts> {
  claim every version in versions { has_combined(version, own, borrowed, common, result) }
  claim every version, _ in result { versions.has(version) }

  var parts = Map<Version, Parts>()
  for done, version in versions {
    invariant every version, _ in parts { versions[..done].has(version) }
    invariant every earlier in versions[..done] {
      has_combined(earlier, own, borrowed, common, parts)
    }

    if parts.has(version) { continue }
    var ids = copy common
    if (own.get(version) else borrowed.get(version)) is some(more) { ids.add_all(more) }
    prove every id: Id {
      ids.has(id)
        == (holds(if own.has(version) { own } else { borrowed }, version, id) or common.has(id))
    }

    if ids.is_empty() { continue }
    parts[version] = Parts {
      ids: ids.keys().sorted(),
      is_borrowed: not own.has(version) and ids.size > common.size,
      left_out: unpinned.size - ids.count(id => unpinned.has(id)),
    }

    prove every id: Id { has_part(parts, version, id) == ids.has(id) }
  }

  parts
}

// The spell that a crawler had last seen by `at`, or the first one if it had seen none. There are
// several if they were seen in the same second.
fn last_fetched(spells: [Spell], at: Dated) -> [Spell] {
  proved require are_in_order(spells)
  claim every spell in spells {
    if is_latest(spells, spell, at) { result.has(spell) }
  }

  claim every spell in result { spells.has(spell) and is_latest(spells, spell, at) }

  first = spells.first() else return spells
  end = spells.partition_point(spell => spell.first_seen() <= max(at, first.first_seen()))
  start = spells.partition_point(spell => spell.first_seen() < spells[end - 1].first_seen())
  spells[start..end]
}

fn borrow_from_previous(
  versions: [Version],
  own: Map<Version, Set<Id>>,
  edit borrowed: Map<Version, Set<Id>>,
) {
  claim has_borrowed_from_previous(versions, versions.size, own, borrowed)
  claim every version: Version {
    every id: Id {
      if holds(old borrowed, version, id) { holds(borrowed, version, id) }
    }
  }

  claim if is_drawn_from(own, old borrowed) { is_drawn_from(own, borrowed) }

  var previous: read Set<Id>? = none
  for done, version in versions {
    invariant has_borrowed_from_previous(versions, done, own, borrowed)
    invariant every j in 0..done {
      if every k in j + 1..done { not own.has(versions[k]) } {
        every id: Id {
          if holds(own, versions[j], id) { previous is some(ids) and ids.has(id) }
        }
      }
    }

    invariant if previous is some(ids) {
      every id in ids {
        any _, lent in own { lent.has(id) }
      }
    }

    if own.get(version) is some(ids) {
      previous = ids
    } else if previous is some(ids) {
      borrowed.get_or_insert(version, Set()).add_all(ids)
    }
  }
}
