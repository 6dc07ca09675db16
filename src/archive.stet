// All that the logs say, arranged by address.
part lemmas/archive

import ./crawl_log { Row }
import ./hops { are_marked, are_same_but_for_marks, has_its_hops_marked, is_hop }
import ./parts {
  Credit, Link, Parts, are_all_parts_of, are_parts_of, counts_for, download_links, downloads_in,
  has_part, is_linked, is_on_the_way, is_redirect_part, is_under_redirect,
}
import ./terms { are_same_rows, is_redirect, is_under, rows_for, shows_usable }
import ./timeline { Spell, are_in_order, are_spells_of, is_fetch_of }
import ./times { Dated, Time }
import ./versions { Version }

// A position in Archive.resources.
pub type Id = Size

// `spell` is a position in the address's spells, or none if the fetch brought neither content nor a
// redirect.
pub data Fetch { at: Dated, status: Int?, spell: Size? }

// The spell and the status settle ties, so that the order of the log makes no difference.
pub fn Fetch.order(self) -> (Int, Int, Int) { (@at, @spell else -1, @status else Int.min_value()) }

pub data Resource {
  address: Text,
  has_rows: Bool,  // It has none if it's only known as a redirect's target.
  spells: List<Spell>,
  last_status: Int?,  // This explains why there are no spells. It's none if it was never fetched.
  captures: List<Fetch>,  // Its fetches as a page, which are the rows with no parent.
  fetches: List<Fetch>,  // All its fetches, in order. They're only kept for a redirect's target.
  parts: Map<Version, Parts> = Map(),
}

// The fetch is in the spell that this row fetched, and has none just if the row is in none.
pub spec fn stands_for(rows: [Row], spells: [Spell], fetch: Fetch, row: Row) -> Bool {
  fetch.at == row.at
    and if fetch.spell is some(index) {
      index < spells.size and is_fetch_of(spells[index], row)
    } else {
      not shows_usable(rows, row)
    }
}

// The spells are those of these rows. Each fetch of a page is a capture, and there are no others.
pub spec fn is_history_of(rows: [Row], spells: [Spell], captures: [Fetch]) -> Bool {
  opaque
  are_spells_of(rows, spells)
    and stand_for_chosen_rows(rows, spells, captures, row => row.parent is none)
}

// Each of the chosen rows has a fetch, and there are no others.
pub spec fn stand_for_chosen_rows(
  rows: [Row],
  spells: [Spell],
  fetches: [Fetch],
  is_chosen: fn(Row) -> Bool,
) -> Bool {
  (every fetch in fetches {
    any row in rows {
      is_chosen(row) and stands_for(rows, spells, fetch, row) and fetch.status == row.status
    }
  })
    and every row in rows {
      if is_chosen(row) {
        any fetch in fetches { stands_for(rows, spells, fetch, row) }
      }
    }
}

pub spec fn are_in_turn(fetches: [Fetch]) -> Bool {
  every j in 0..fetches.size {
    every i in 0..j { fetches[i].at <= fetches[j].at }
  }
}

// Each row with a status is one of the fetches, and there are no others.
pub spec fn are_fetches_of(rows: [Row], spells: [Spell], fetches: [Fetch]) -> Bool {
  opaque
  are_in_turn(fetches)
    and stand_for_chosen_rows(rows, spells, fetches, row => row.status is not none)
}

pub spec fn is_a_target(log: [Row], address: Text) -> Bool {
  any row in log { is_redirect(row) and row.location == address }
}

// The rows for one address, in order of time.
data History { address: Str, rows: [Row] }

fn Resource.of(history: History, is_target: Bool) -> Resource {
  claim result.address == history.address and result.parts.is_empty()
  claim is_history_of(history.rows, result.spells, result.captures)
  claim if is_target { are_fetches_of(history.rows, result.spells, result.fetches) }

  History { address, rows } = history
  spells = timeline.spells(rows)
  captures = fetches_in(rows, spells, row => row.parent is none)
  fetches = fetches_in(rows, spells, row => is_target and row.status is not none)
  last_status = rows.last_where(row => row.status is not none)?.status
  Resource { address, has_rows: not rows.is_empty(), spells, last_status, captures, fetches }
}

fn fetches_in(history: [Row], spells: [Spell], is_chosen: fn(Row) -> Bool) -> List<Fetch> {
  proved require are_spells_of(history, spells)
  claim stand_for_chosen_rows(history, spells, result, is_chosen) and are_in_turn(result)

  var fetches = history.filter(is_chosen)
    .map(row => Fetch { at: row.at, status: row.status, spell: timeline.spell_of(spells, row) })

  fetches.sort_by(fetch => fetch.order())
  prove stand_for_chosen_rows(history, spells, fetches, is_chosen)
  prove are_in_turn(fetches)
  spec sorted = fetches
  fetches.dedup_by(fetch => (fetch.at, fetch.spell))
  prove every fetch in sorted {
    any kept in fetches { kept.at == fetch.at and kept.spell == fetch.spell }
  }

  fetches
}

// No fetch is from `at` on and before this one.
pub spec fn is_first(fetches: [Fetch], at: Int, fetch: Fetch) -> Bool {
  fetches.has(fetch) and at <= fetch.at and every other in fetches { not at <= other.at < fetch.at }
}

// The fetches of a target in the first second that has any, from `at` on.
pub fn Resource.first_fetches(self, at: Time) -> [Fetch] {
  claim if are_in_turn(@fetches) {
    (every fetch in result { is_first(@fetches, at, fetch) }) and every fetch in @fetches {
      if at <= fetch.at {
        result.size > 0 and (result.has(fetch) or result[0].at < fetch.at)
      }
    }
  }

  later = @fetches[@fetches.partition_point(fetch => fetch.at < at)..]
  later[..later.partition_point(fetch => fetch.at <= later[0].at)]
}

pub fn Resource.has_redirected(self) -> Bool { @spells.any(spell => spell.version is :redirect(_)) }

// A redirect's target isn't among these.
pub fn Resource.parts_of(self, spell: Spell) -> [Id] {
  if @parts.get(spell.version) is some(found) { found.ids } else { [] }
}

// A parent that rows name but the logs don't hold. If it has a fingerprint, only that version is
// unknown.
pub data UnknownParent { address: Text, fingerprint: Text? = none }

pub data Archive {
  resources: List<Resource>,                  // These are in order of their addresses.
  unknown_parents: List<UnknownParent> = [],  // The parts that name these are in no capture.
}

// An address, and the position of one of its spells. That's none if it has no content.
pub data Pick { id: Id, spell: Size? }

pub spec fn are_sorted(resources: [Resource]) -> Bool {
  every j in 0..resources.size {
    every i in 0..j { resources[i].address < resources[j].address }
  }
}

// Each address in the log has one resource, with the spells and captures of just its own rows.
pub spec fn are_resources_of(log: [Row], resources: [Resource]) -> Bool {
  are_sorted(resources)
    and (every row in log {
      any resource in resources { resource.address == row.address }
    })
    and every resource in resources {
      is_history_of(rows_for(log, resource.address), resource.spells, resource.captures)
        and if is_a_target(log, resource.address) {
          are_fetches_of(rows_for(log, resource.address), resource.spells, resource.fetches)
        }
    }
}

// The row names a part of this download of the resource.
pub spec fn is_part_of(
  log: [Row],
  row: Row,
  resource: Resource,
  version: Version,
  credit: Credit,
) -> Bool {
  is_under(row, resource.address)
    and not is_hop(log, resource.spells, row.address, row.at, row.parent_fingerprint)
    and counts_for(downloads_in(resource.spells), version, row.at, row.parent_fingerprint, credit)
}

// The row names a part of this redirect, other than its target.
pub spec fn is_part_of_redirect(row: Row, resource: Resource, target: Text) -> Bool {
  is_under(row, resource.address)
    and row.address != target
    and is_under_redirect(resource.spells, target, row.at, row.parent_fingerprint)
}

// Download `i` gets the parts that the log gives download `j`. Either they're the same, or the log
// gives none to `i` or to any download between them.
pub spec fn gets_parts(log: [Row], resource: Resource, i: Int, j: Int, credit: Credit) -> Bool {
  every k, spell in downloads_in(resource.spells) {
    not (is_on_the_way(k, i, j)
      and any row in log { is_part_of(log, row, resource, spell.version, credit) })
  }
}

// No version lacks a part that the log gives it, or has one that no row names for its address. No
// download has a part that's only named as a hop of a redirect.
pub spec fn has_its_parts(
  log: [Row],
  credit: Credit,
  resources: [Resource],
  resource: Resource,
) -> Bool {
  opaque
  (every i, spell in downloads_in(resource.spells) {
    every j, lender in downloads_in(resource.spells) {
      if gets_parts(log, resource, i, j, credit) {
        every row in log {
          if is_part_of(log, row, resource, lender.version, credit) {
            any id, part in resources {
              part.address == row.address and has_part(resource.parts, spell.version, id)
            }
          }
        }
      }
    }
  })
    and (every target: Text {
      every row in log {
        if is_part_of_redirect(row, resource, target) {
          any id, part in resources {
            part.address == row.address and has_part(resource.parts, :redirect(target), id)
          }
        }
      }
    })
    and every version, found in resource.parts {
      every id in found.ids {
        id < resources.size and any row in log {
          row.address == resources[id].address
            and is_under(row, resource.address)
            and (version is :redirect(_)
              or not is_hop(log, resource.spells, row.address, row.at, row.parent_fingerprint))
        }
      }
    }
}

pub fn Archive.of(take rows: List<Row>, credit: Credit) -> Archive {
  claim are_resources_of(old rows, result.resources)
  claim every resource in result.resources {
    has_its_parts(old rows, credit, result.resources, resource)
  }

  // The status settles ties, so that the order of the log makes no difference.
  rows.sort_by(row => (row.address[..], row.at, row.status else 0))
  targets = Set.of(rows.filter_map(row => row.target()))
  histories = histories_in(rows, targets)
  var archive = Archive { resources: resources_of(histories, targets, proof_only(old rows)) }
  var links = links_by_parent(histories)
  spec unmarked = links
  spec bare = archive.resources
  hops.mark(edit links, archive.resources, rows, proof_only(old rows))
  proof marks_keep_links(histories, unmarked, links)
  add_parts(edit archive.resources, links, credit)
  proof parts_are_from_log(old rows, credit, histories, links, bare, archive.resources)
  archive.unknown_parents = archive.unknown_parents_in(links)
  archive
}

// A target gets a history even if it has no rows, since a capture has to list it as missing.
fn histories_in(rows: [Row], targets: Set<Str>) -> List<History> {
  proved require every j in 0..rows.size {
    every i in 0..j { rows[i].address <= rows[j].address }
  }

  claim are_histories_in(rows, result)

  runs = rows.chunks_by(address_of)
  proof sorted_runs(rows)
  var histories = runs.map(run => History { address: run[0].address, rows: run })
  prove are_histories_in(rows, histories)
  if targets.is_empty() { return histories }
  logged = Set.of(histories.map(history => history.address))
  unlogged = targets.difference(logged).keys()
  histories += unlogged.map(address => History { address, rows: [] })
  prove every j in 0..histories.size {
    every i in 0..j { histories[i].address != histories[j].address }
  }

  histories.sort_by(history => history.address)
  prove every j in 0..histories.size {
    every i in 0..j { histories[i].address != histories[j].address }
  }

  histories
}

fn resources_of(
  histories: [History],
  targets: Set<Str>,
  log: ProofOnly<List<Row>>,
) -> List<Resource> {
  proved require are_histories_in(log, histories)
  proved require every row in log {
    if row.target() is some(target) { targets.has(target) }
  }

  claim are_resources_of(log, result)
  claim result.size == histories.size
  claim every id, resource in result {
    resource.address == histories[id].address and resource.parts.is_empty()
  }

  resources = histories.map(history => Resource.of(history, targets.has(history.address)))

  prove every id, resource in resources {
    is_history_of(rows_for(log, resource.address), resource.spells, resource.captures)
  } by {
    has_own_rows(log, histories, id)
    history_fits_same_rows(
      histories[id].rows,
      rows_for(log, resource.address),
      resource.spells,
      resource.captures,
    )
  }

  prove every id, resource in resources {
    if is_a_target(log, resource.address) {
      are_fetches_of(rows_for(log, resource.address), resource.spells, resource.fetches)
    }
  } by {
    has_own_rows(log, histories, id)
    fetches_fit_same_rows(
      histories[id].rows,
      rows_for(log, resource.address),
      resource.spells,
      resource.fetches,
    )
  }

  resources
}

fn address_of(row: Row) -> Str { row.address }

fn links_by_parent(histories: [History]) -> Map<Text, List<Link>> {
  claim are_links_in(histories, result)
  claim every _, own in result {
    every link in own { not link.is_hop }
  }

  var links = Map<Text, List<Link>>()
  for part, history in histories {
    invariant come_from(histories, links)

    for row in history.rows {
      parent = row.parent else continue

      // A page may refer to itself, as with href="#icon", but that doesn't give it a part.
      if parent == row.address { continue }
      link = Link {
        part,
        address: row.address,
        at: row.at,
        parent_fingerprint: row.parent_fingerprint,
      }

      links.get_or_insert(parent, []).push(link)
    }
  }

  links
}

fn add_parts(edit resources: [Resource], links: Map<Text, List<Link>>, credit: Credit) {
  proved require every resource in resources {
    are_in_order(resource.spells) and resource.parts.is_empty()
  }

  claim differ_only_in_parts(resources, old resources)
  claim every resource in resources { has_linked_parts(resource, links, credit) }

  for edit resource in resources {
    own = links.get(resource.address) else continue
    resource.parts = parts.by_version(resource.spells, own, credit)
  }
}

// The resources have to have their parts.
fn Archive.unknown_parents_in(self, links: Map<Text, List<Link>>) -> List<UnknownParent> {
  var unknown = List<UnknownParent>()
  for address, own in links {
    if @find(address) is some(id) and @resources[id].has_rows {
      for link in own {
        fingerprint = link.parent_fingerprint else continue
        if not @resources[id].parts.has(:content(fingerprint)) {
          unknown.push(UnknownParent { address, fingerprint })
        }
      }
    } else {
      unknown.push(UnknownParent { address })
    }
  }

  unknown
}

pub fn Archive.find(self, address: Str) -> Id? {
  claim if result is some(id) { id < @resources.size and @resources[id].address == address }
  claim if result is none and are_sorted(@resources) {
    every resource in @resources { resource.address != address }
  }

  id = @resources.partition_point(resource => resource.address < address)
  if (try @resources.get(id)).address == address { id } else { none }
}

pub fn Archive.spell_of(self, pick: Pick) -> read Spell? {
  @resources[pick.id].spells[try pick.spell]
}

// Where the spell redirects to, if it's a redirect.
pub fn Archive.target_of(self, spell: Spell) -> Id? {
  @find(try spell.version.target()) else panic("every target has a resource")
}

// The spell's parts and its target, in order.
pub fn Archive.needs_of(self, resource: Resource, spell: Spell) -> List<Id> {
  var ids = copy resource.parts_of(spell)
  if @target_of(spell) is some(target) {
    ids.insert(ids.partition_point(id => id < target), target)
  }

  ids
}
