// All that the logs say, arranged by address.
import ./crawl_log { Row }
import ./parts { Credit, Link, Parts }
import ./timeline { Spell }
import ./times { Dated }

// A position in Archive.resources.
pub type Id = Size

// A fetch of a page, which is a row with no parent. `spell` is none if it brought no content.
pub data Capture { at: Dated, status: Int?, spell: Size? }

// The spell and the status settle ties, so that the order of the log makes no difference.
pub fn Capture.order(self) -> (Int, Int, Int) {
  (@at, @spell else -1, @status else Int.min_value())
}

pub data Resource {
  address: Text,
  spells: List<Spell>,
  last_status: Int?,  // This explains why there are no spells. It's none if it was never fetched.
  captures: List<Capture>,
  parts: Map<Text, Parts> = Map(),  // The key is a version's fingerprint.
}

// The history has the rows for one address, in order of time.
fn Resource.of(history: [Row]) -> Resource {
  spells = timeline.spells(history)
  var captures = history
    .filter(row => row.parent is none)
    .map(row => Capture { at: row.at, status: row.status, spell: timeline.spell_of(spells, row) })
  captures.sort_by(capture => capture.order())
  captures.dedup_by(capture => (capture.at, capture.spell))
  last_status = history.last_where(row => row.status is not none)?.status
  Resource { address: history[0].address, spells, last_status, captures }
}

pub fn Resource.parts_of(self, spell: Spell) -> [Id] {
  if @parts.get(spell.fingerprint) is some(found) { found.ids } else { [] }
}

pub data Archive {
  resources: List<Resource>,         // These are in order of their addresses.
  unknown_parents: List<Text> = [],  // The parts that name these are in no capture.
}

pub fn Archive.of(take rows: List<Row>, credit: Credit) -> Archive {
  // The status settles ties, so that the order of the log makes no difference.
  rows.sort_by(row => (row.address[..], row.at, row.status else 0))
  histories = rows.chunks_by(row => row.address[..])
  var archive = Archive { resources: histories.map(history => Resource.of(history)) }
  for parent, links in links_by_parent(histories) { archive.add_parts(parent, links, credit) }
  archive.unknown_parents.sort()
  archive.unknown_parents.dedup()
  archive
}

fn links_by_parent(histories: [[Row]]) -> Map<Text, List<Link>> {
  var links = Map<Text, List<Link>>()
  for part, history in histories {
    for row in history {
      parent = row.parent else continue
      link = Link { part, at: row.at, parent_fingerprint: row.parent_fingerprint }
      links.get_or_insert(parent, []).push(link)
    }
  }

  links
}

fn Archive.add_parts(edit self, parent: Str, links: [Link], credit: Credit) {
  id = @find(parent) else {
    @unknown_parents.push(parent)
    return
  }

  edit resource = @resources[id]
  resource.parts = parts.by_version(resource.spells, links, credit)
  for link in links {
    if link.parent_fingerprint is some(fingerprint) and not resource.parts.has(fingerprint) {
      @unknown_parents.push("{parent} with fingerprint {fingerprint}")
    }
  }
}

pub fn Archive.find(self, address: Str) -> Id? {
  id = @resources.partition_point(resource => resource.address < address)
  if (try @resources.get(id)).address == address { id } else { none }
}
