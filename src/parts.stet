// Decides which parts belong to each version of a page or a style sheet. A log names a part's
// parent by its address, which may have held many versions.
import ./archive { Id }
import ./crawl_log { Row }
import ./terms { reaches }
import ./timeline { Spell, are_in_order }
import ./times { Dated }
import ./versions { Version }

// A row that names this address as its parent.
pub data Link { part: Id, address: Str, at: Dated, parent_fingerprint: Text? }

// Which versions a link counts for, if it doesn't give the parent's fingerprint.
pub type Credit = last_fetched | every_version

pub data Parts {
  ids: List<Id>,      // These are in order, with no repeats.
  is_borrowed: Bool,  // It has a part only because its neighbors do.
  left_out: Size,     // How many more parts it would have if links counted for every version.
}

// No spell began after this one and by `at`. If none had begun by then, this one is the first.
pub spec fn is_latest(spells: [Spell], spell: Spell, at: Int) -> Bool {
  every other in spells {
    not spell.seen[0] < other.seen[0] <= at
      and (spell.seen[0] <= at or spell.seen[0] <= other.seen[0])
  }
}

// Whether a part that was fetched at `at` counts for this version of its parent.
pub spec fn counts_for(
  spells: [Spell],
  version: Version,
  at: Int,
  parent_fingerprint: Text?,
  credit: Credit,
) -> Bool {
  opaque
  if parent_fingerprint is some(given) { return version == :content(given) }
  any spell in spells {
    spell.version == version and (credit is :every_version or is_latest(spells, spell, at))
  }
}

pub spec fn has_part(parts: Map<Version, Parts>, version: Version, part: Int) -> Bool {
  parts.get(version) is some(found) and any id in found.ids { id == part }
}

// `at` is on the way from `from` to `to`, and short of `to`.
pub spec fn is_on_the_way(at: Int, from: Int, to: Int) -> Bool {
  from <= at < to or to < at <= from
}

pub spec fn is_linked(spells: [Spell], version: Version, links: [Link], credit: Credit) -> Bool {
  any link in links {
    counts_for(spells, version, link.at, link.parent_fingerprint, credit)
  }
}

// Each version has the parts that count for it (i == j), or failing any, those of the nearest
// version on each side that has some. Every part of a download comes from a link.
pub spec fn are_parts_of(
  spells: [Spell],
  links: [Link],
  credit: Credit,
  parts: Map<Version, Parts>,
) -> Bool {
  opaque
  (every i in 0..spells.size {
    every j in 0..spells.size {
      if every k in 0..spells.size {
        not (is_on_the_way(k, i, j) and is_linked(spells, spells[k].version, links, credit))
      } {
        every link in links {
          if counts_for(spells, spells[j].version, link.at, link.parent_fingerprint, credit) {
            has_part(parts, spells[i].version, link.part)
          }
        }
      }
    }
  })
    and every version, found in parts {
      every id in found.ids {
        version is :redirect(_) or any link in links { link.part == id }
      }
    }
}

pub spec fn downloads_in(spells: [Spell]) -> [Spell] {
  spells.filter(spell => spell.version is :content(_))
}

// A row without a parent's fingerprint, fetched at `at`, is under this redirect.
pub spec fn is_under_redirect(
  spells: [Spell],
  target: Str,
  at: Int,
  parent_fingerprint: Text?,
) -> Bool {
  opaque
  parent_fingerprint is none and any spell in spells {
    spell.version is :redirect(own) and own == target and is_latest(spells, spell, at)
  }
}

// Such a row is under a redirect, and is for its target or for an address that this leads to.
pub spec fn is_hop(
  log: [Row],
  spells: [Spell],
  address: Str,
  at: Int,
  parent_fingerprint: Text?,
) -> Bool {
  opaque
  any target: Text {
    is_under_redirect(spells, target, at, parent_fingerprint) and reaches(log, target, address)
  }
}

// The links that count for the parent's downloads: all but those for the hops of its redirects.
pub spec fn download_links(log: [Row], spells: [Spell], links: [Link]) -> [Link] {
  links.filter(link => not is_hop(log, spells, link.address, link.at, link.parent_fingerprint))
}

// The downloads have their parts, as if there were no redirects. A redirect has just the parts that
// are under it, apart from its target.
pub spec fn are_all_parts_of(
  log: [Row],
  spells: [Spell],
  links: [Link],
  credit: Credit,
  parts: Map<Version, Parts>,
) -> Bool {
  are_parts_of(downloads_in(spells), download_links(log, spells, links), credit, parts)
    and every target: Text {
      every id: Id {
        has_part(parts, :redirect(target), id)
          == any link in links { link.part == id and is_redirect_part(spells, target, link) }
      }
    }
}

pub spec fn is_redirect_part(spells: [Spell], target: Text, link: Link) -> Bool {
  link.address != target and is_under_redirect(spells, target, link.at, link.parent_fingerprint)
}

// Returns the parts for each version that has any. The same bytes always embed the same
// addresses, so the spells of a version that came back share their parts.
pub fn by_version(
  spells: [Spell],
  links: [Link],
  credit: Credit,
  connected: Set<(Text, Text)>,
  log: ProofOnly<List<Row>>,
) -> Map<Version, Parts> {
  proved require are_in_order(spells) and are_answered(log, spells, links, connected)
  claim are_all_parts_of(log, spells, links, credit, result)
  claim are_all_parts_of(log, spells, links, :last_fetched, result)

  if spells.all(spell => spell.version is :content(_)) {
    prove identical(downloads_in(spells), spells)
      and identical(download_links(log, spells, links), links)
    return by_download(spells, links, credit)
  }

  // A redirect takes no parts from the downloads, and its hops are never theirs.
  downloads = spells.filter(spell => spell.version is :content(_))
  kept = without_hops(spells, links, connected, log)
  var parts = by_download(downloads, kept, credit)
  spec before = parts
  add_redirects(edit parts, by_redirect(spells, links))
  proof redirects_change_nothing(downloads, kept, credit, before, parts)
  parts
}

spec fn differ_only_in_redirects(a: Map<Version, Parts>, b: Map<Version, Parts>) -> Bool {
  every version: Version { version is :redirect(_) or a.get(version) == b.get(version) }
}

proof fn redirects_change_nothing(
  downloads: [Spell],
  links: [Link],
  credit: Credit,
  before: Map<Version, Parts>,
  after: Map<Version, Parts>,
) {
  require every spell in downloads { spell.version is :content(_) }
  require are_parts_of(downloads, links, credit, before), differ_only_in_redirects(before, after)
  claim are_parts_of(downloads, links, credit, after)
}

fn add_redirects(edit parts: Map<Version, Parts>, redirects: Map<Version, Set<Id>>) {
  proved require every version, _ in parts { version is :content(_) }
  proved require every version, _ in redirects { version is :redirect(_) }
  claim differ_only_in_redirects(old parts, parts)
  claim every target: Text {
    every id: Id {
      has_part(parts, :redirect(target), id) == holds(redirects, :redirect(target), id)
    }
  }

  for version, ids in redirects {
    invariant differ_only_in_redirects(old parts, parts)
    invariant every target: Text {
      every id: Id {
        has_part(parts, :redirect(target), id)
          == (holds(redirects, :redirect(target), id) and not _rest.has(:redirect(target)))
      }
    }

    parts[version] = Parts { ids: ids.keys().sorted(), is_borrowed: false, left_out: 0 }
    prove every id: Id { has_part(parts, version, id) == ids.has(id) }
  }
}

// The targets of the redirects that this link is a part of.
fn targets_above(spells: [Spell], link: Link) -> List<Str> {
  proved require are_in_order(spells)
  claim every target: Text {
    result.has(target) == is_under_redirect(spells, target, link.at, link.parent_fingerprint)
  }

  if link.parent_fingerprint is not none { return [] }
  last_fetched(spells, link.at).filter_map(spell => spell.version.target())
}

// What has to be asked of the logs' redirects to tell which links are hops: whether each target
// leads to the other addresses that are under its redirect.
pub fn questions(spells: [Spell], links: [Link]) -> List<(Str, Str)> {
  proved require are_in_order(spells)
  claim are_asked(spells, links, result)

  if spells.all(spell => spell.version is :content(_)) { return [] }
  var pairs = Set<(Str, Str)>()
  for done, link in links {
    invariant every earlier in links[..done] {
      every target: Text {
        if is_redirect_part(spells, target, earlier) { pairs.has((target, earlier.address)) }
      }
    }

    spec before = pairs
    targets = targets_above(spells, link)
    for index, target in targets {
      invariant every pair in before { pairs.has(pair) }
      invariant every earlier in targets[..index] {
        earlier == link.address or pairs.has((earlier, link.address))
      }

      if target != link.address { pairs.add((target, link.address)) }
    }
  }

  pairs.keys()
}

pub spec fn are_asked(spells: [Spell], links: [Link], pairs: [(Str, Str)]) -> Bool {
  every link in links {
    every target: Text {
      if is_redirect_part(spells, target, link) {
        any pair in pairs { pair.0 == target and pair.1 == link.address }
      }
    }
  }
}

// Of those questions, `connected` has just the ones where the target does.
pub spec fn are_answered(
  log: [Row],
  spells: [Spell],
  links: [Link],
  connected: Set<(Text, Text)>,
) -> Bool {
  opaque
  every link in links {
    every target: Text {
      if is_redirect_part(spells, target, link) {
        connected.has((target, link.address)) == reaches(log, target, link.address)
      }
    }
  }
}

fn without_hops(
  spells: [Spell],
  links: [Link],
  connected: Set<(Text, Text)>,
  log: ProofOnly<List<Row>>,
) -> List<Link> {
  proved require are_in_order(spells) and are_answered(log, spells, links, connected)
  claim identical(result[..], download_links(log, spells, links))

  prove every link in links { reaches(log, link.address, link.address) }

  prove every link in links {
    is_led_to(spells, link, connected)
      == is_hop(log, spells, link.address, link.at, link.parent_fingerprint)
  }

  links.filter(link => not is_led_to(spells, link, connected))
}

fn is_led_to(spells: [Spell], link: Link, connected: Set<(Text, Text)>) -> Bool {
  proved require are_in_order(spells)

  targets_above(spells, link)
    .any(target => target == link.address or connected.has((target, link.address)))
}

// The parts of each redirect, other than its target.
fn by_redirect(spells: [Spell], links: [Link]) -> Map<Version, Set<Id>> {
  proved require are_in_order(spells)
  claim every version, _ in result { version is :redirect(_) }
  claim are_under_redirects(spells, links, result)

  var parts = Map<Version, Set<Id>>()
  for done, link in links {
    invariant every version, _ in parts { version is :redirect(_) }
    invariant are_under_redirects(spells, links[..done], parts)

    spec before = parts
    targets = targets_above(spells, link).filter(target => target != link.address)
    for index, target in targets {
      invariant every version, _ in parts { version is :redirect(_) }
      invariant every other: Text {
        every id: Id {
          holds(parts, :redirect(other), id)
            == (holds(before, :redirect(other), id)
              or (id == link.part and targets[..index].has(other)))
        }
      }

      parts.get_or_insert(:redirect(target), Set()).add(link.part)
    }

    prove every target: Text {
      targets.has(target) == is_redirect_part(spells, target, link)
    }
  }

  parts
}

spec fn are_under_redirects(spells: [Spell], links: [Link], parts: Map<Version, Set<Id>>) -> Bool {
  every target: Text {
    every id: Id {
      holds(parts, :redirect(target), id)
        == any link in links { link.part == id and is_redirect_part(spells, target, link) }
    }
  }
}

// The spells are only those of downloads.
fn by_download(spells: [Spell], links: [Link], credit: Credit) -> Map<Version, Parts> {
  proved require are_in_order(spells)
  claim are_parts_of(spells, links, credit, result)
  claim every version, _ in result { has_version(spells, version) }

  // Counting links for every version is the stricter test, so it takes no part away.
  claim are_parts_of(spells, links, :last_fetched, result)

  unpinned = Set.of(links.filter(link => link.parent_fingerprint is none).map(link => link.part))
  own = own_parts(spells, links)

  // Without this, a version whose parts weren't crawled would be consistent for lack of parts.
  versions = spells.map(spell => spell.version)
  borrowed = borrowed_parts(versions, own)
  common = if credit is :every_version { copy unpinned } else { Set<Id>() }
  parts = listed(versions, own, borrowed, common, unpinned)
  prove every k in 0..spells.size {
    own.has(versions[k]) == is_linked(spells, spells[k].version, links, :last_fetched)
  }

  prove every version: Version {
    every id: Id {
      if holds(own, version, id) or holds(borrowed, version, id) or common.has(id) {
        any link in links { link.part == id }
      }
    }
  }

  // This splits the claim in two, which keeps its proof quick.
  prove every version, found in parts {
    every id in found.ids { has_part(parts, version, id) }
  }

  prove every _, found in parts {
    every id in found.ids {
      any link in links { link.part == id }
    }
  }

  prove every i in 0..spells.size {
    every j in 0..spells.size {
      if every k in 0..spells.size { not (is_on_the_way(k, i, j) and own.has(versions[k])) } {
        every id: Id {
          if holds(own, versions[j], id) { has_part(parts, versions[i], id) }
        }
      }
    }
  }

  prove are_parts_of(spells, links, :last_fetched, parts)
  prove every spell in spells {
    every link in links {
      if credit is :every_version and link.parent_fingerprint is none {
        has_part(parts, spell.version, link.part)
      }
    }
  }

  proof {
    if credit is :every_version { holds_for_every_version(spells, links, parts) }
  }

  parts
}

// If any link counts for every version then each has parts of its own, and otherwise the two ways
// of crediting are the same.
proof fn holds_for_every_version(spells: [Spell], links: [Link], parts: Map<Version, Parts>) {
  require are_parts_of(spells, links, :last_fetched, parts)
  require every spell in spells {
    every link in links {
      if link.parent_fingerprint is none { has_part(parts, spell.version, link.part) }
    }
  }

  claim are_parts_of(spells, links, :every_version, parts)

  prove every spell in spells {
    if is_linked(spells, spell.version, links, :last_fetched) {
      is_linked(spells, spell.version, links, :every_version)
    }
  }
}

spec fn holds(sets: Map<Version, Set<Id>>, version: Version, part: Id) -> Bool {
  sets.get(version) is some(ids) and ids.has(part)
}

// The parts of the version that each link gives, or that was last fetched.
fn own_parts(spells: [Spell], links: [Link]) -> Map<Version, Set<Id>> {
  proved require are_in_order(spells)
  claim every link in links {
    every version: Version {
      if counts_for(spells, version, link.at, link.parent_fingerprint, :last_fetched) {
        holds(result, version, link.part)
      }
    }
  }

  claim every version, _ in result { is_linked(spells, version, links, :last_fetched) }
  claim every version: Version {
    every id: Id {
      if holds(result, version, id) {
        any link in links { link.part == id }
      }
    }
  }

  var own = Map<Version, Set<Id>>()
  for link in links { add_link(edit own, spells, link) }

  own
}

// The sets for the chosen versions have gained the added parts, and nothing else has changed.
spec fn has_gained(
  before: Map<Version, Set<Id>>,
  after: Map<Version, Set<Id>>,
  is_chosen: fn(Version) -> Bool,
  is_added: fn(Id) -> Bool,
) -> Bool {
  every version: Version {
    after.has(version) == (before.has(version) or is_chosen(version)) and every id: Id {
      holds(after, version, id)
        == (holds(before, version, id) or (is_chosen(version) and is_added(id)))
    }
  }
}

spec fn has_version(spells: [Spell], version: Version) -> Bool {
  any spell in spells { spell.version == version }
}

// Adds the part to the version that the link gives, or else to those that were last fetched.
fn add_link(edit own: Map<Version, Set<Id>>, spells: [Spell], link: Link) {
  proved require are_in_order(spells)
  claim has_gained(
    old own,
    own,
    version => counts_for(spells, version, link.at, link.parent_fingerprint, :last_fetched),
    id => id == link.part,
  )

  if link.parent_fingerprint is some(fingerprint) {
    own.get_or_insert(:content(fingerprint), Set()).add(link.part)
  } else {
    latest = last_fetched(spells, link.at)
    for done, spell in latest {
      invariant has_gained(
        old own,
        own,
        version => has_version(latest[..done], version),
        id => id == link.part,
      )

      own.get_or_insert(spell.version, Set()).add(link.part)
    }
  }
}

fn borrowed_parts(versions: [Version], own: Map<Version, Set<Id>>) -> Map<Version, Set<Id>> {
  claim every i in 0..versions.size {
    every j in 0..versions.size {
      if i != j and every k in 0..versions.size {
        not (is_on_the_way(k, i, j) and own.has(versions[k]))
      } {
        every id: Id {
          if holds(own, versions[j], id) { holds(result, versions[i], id) }
        }
      }
    }
  }

  claim is_drawn_from(own, result)

  var borrowed = Map<Version, Set<Id>>()
  borrow_from_previous(versions, own, edit borrowed)
  borrow_from_previous(versions.reversed(), own, edit borrowed)
  borrowed
}

spec fn is_drawn_from(own: Map<Version, Set<Id>>, borrowed: Map<Version, Set<Id>>) -> Bool {
  every _, ids in borrowed {
    every id in ids {
      any _, lent in own { lent.has(id) }
    }
  }
}

// Every version gets the `common` parts, besides those that it has or borrows.
fn listed(
  versions: [Version],
  own: Map<Version, Set<Id>>,
  borrowed: Map<Version, Set<Id>>,
  common: Set<Id>,
  unpinned: Set<Id>,
) -> Map<Version, Parts> {
  claim every version in versions {
    every id: Id {
      has_part(result, version, id)
        == (holds(if own.has(version) { own } else { borrowed }, version, id) or common.has(id))
    }
  }

  claim every version, _ in result { versions.has(version) }

  var parts = Map<Version, Parts>()
  for done, version in versions {
    invariant every version, _ in parts { versions[..done].has(version) }
    invariant every earlier in versions[..done] {
      every id: Id {
        has_part(parts, earlier, id)
          == (holds(if own.has(earlier) { own } else { borrowed }, earlier, id) or common.has(id))
      }
    }

    if parts.has(version) { continue }
    var ids = copy common
    if (own.get(version) else borrowed.get(version)) is some(more) { ids.add_all(more) }
    prove every id: Id {
      ids.has(id)
        == (holds(if own.has(version) { own } else { borrowed }, version, id) or common.has(id))
    }

    if ids.is_empty() { continue }
    parts[version] = Parts {
      ids: ids.keys().sorted(),
      is_borrowed: not own.has(version) and ids.size > common.size,
      left_out: unpinned.size - ids.count(id => unpinned.has(id)),
    }

    prove every id: Id { has_part(parts, version, id) == ids.has(id) }
  }

  parts
}

// The spell that a crawler had last seen by `at`, or the first one if it had seen none. There are
// several if they were seen in the same second.
fn last_fetched(spells: [Spell], at: Dated) -> [Spell] {
  proved require are_in_order(spells)
  claim every spell in spells {
    if is_latest(spells, spell, at) { result.has(spell) }
  }

  claim every spell in result { spells.has(spell) and is_latest(spells, spell, at) }

  first = spells.first() else return spells
  end = spells.partition_point(spell => spell.first_seen() <= max(at, first.first_seen()))
  start = spells.partition_point(spell => spell.first_seen() < spells[end - 1].first_seen())
  spells[start..end]
}

fn borrow_from_previous(
  versions: [Version],
  own: Map<Version, Set<Id>>,
  edit borrowed: Map<Version, Set<Id>>,
) {
  claim every i in 0..versions.size {
    every j in 0..i {
      if every k in j + 1..i + 1 { not own.has(versions[k]) } {
        every id: Id {
          if holds(own, versions[j], id) { holds(borrowed, versions[i], id) }
        }
      }
    }
  }

  claim every version: Version {
    every id: Id {
      if holds(old borrowed, version, id) { holds(borrowed, version, id) }
    }
  }

  claim if is_drawn_from(own, old borrowed) { is_drawn_from(own, borrowed) }

  var previous: read Set<Id>? = none
  for done, version in versions {
    invariant every i in 0..done {
      every j in 0..i {
        if every k in j + 1..i + 1 { not own.has(versions[k]) } {
          every id: Id {
            if holds(own, versions[j], id) { holds(borrowed, versions[i], id) }
          }
        }
      }
    }

    invariant every j in 0..done {
      if every k in j + 1..done { not own.has(versions[k]) } {
        every id: Id {
          if holds(own, versions[j], id) { previous is some(ids) and ids.has(id) }
        }
      }
    }

    invariant if previous is some(ids) {
      every id in ids {
        any _, lent in own { lent.has(id) }
      }
    }

    if own.get(version) is some(ids) {
      previous = ids
    } else if previous is some(ids) {
      borrowed.get_or_insert(version, Set()).add_all(ids)
    }
  }
}

pub proof fn downloads_are_in_order(spells: [Spell]) {
  require are_in_order(spells)
  claim are_in_order(downloads_in(spells))
}
