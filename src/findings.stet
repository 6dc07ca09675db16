// What there is to say about a capture, whichever way it's printed.
import ./archive { Archive, Pick, Resource }
import ./assembly { Assembly, evidence_for }
import ./spans { Span }
import ./times { Dated, Time }
import ./verdict { Evidence, Verdict }
import ./versions { Version }

// How a version stands at the moment that it was picked for.
pub table Standing | words: Str {
  live             | "live"
  unconfirmed      | "unconfirmed"
  too_new          | "too new"
  too_old          | "too old"
  missing          | "missing"
}

pub data Picked {
  version: Version,
  fetched: Dated,  // The fetch of this spell that's closest to the moment.
  evidence: Evidence,
  has_borrowed_parts: Bool,
  parts_left_out: Size,
}

// Why a chain of redirects brings no content from here, where no status tells.
pub table DeadEnd | words: Str {
  in_loop         | "no content (redirect loop)"
  no_later_fetch  | "not fetched after the redirect"
}

pub data Item {
  address: Text,
  standing: Standing,
  picked: Picked?,
  status: Int?,
  dead_end: DeadEnd? = none,
}

// What's reported for the item. A redirect in a loop is reported as missing.
pub fn Item.shown(self) -> read Picked? {
  if @dead_end is none { @picked } else { none }
}

pub data Finding { fetched: Dated, moment: Dated, verdict: Verdict, page: Item, parts: List<Item> }

// The item has the address and the version that were picked.
pub spec fn is_item_for(archive: Archive, pick: Pick, item: Item) -> Bool {
  archive.resources.get(pick.id) is some(resource)
    and item.address == resource.address
    and if pick.spell is some(index) {
      resource.spells.get(index) is some(spell)
        and item.picked is some(picked)
        and picked.version == spell.version
    } else {
      item.picked is none
    }
}

pub spec fn is_looped(item: Item) -> Bool { item.dead_end is some(:in_loop) }

// The page and then its parts.
pub spec fn items_in(finding: Finding) -> [Item] { [finding.page] + finding.parts }

pub spec fn is_finding_for(archive: Archive, assembly: Assembly, finding: Finding) -> Bool {
  finding.fetched == assembly.capture.at
    and finding.verdict == assembly.verdict
    and items_in(finding).size == assembly.picks.size
    and every index, pick in assembly.picks {
      is_item_for(archive, pick, items_in(finding)[index])
        and is_looped(items_in(finding)[index])
          == (pick.spell is not none and assembly.looped.has(pick.id))
    }
}

pub fn Finding.of(archive: Archive, assembly: Assembly) -> Finding {
  claim is_finding_for(archive, assembly, result)

  var page = item(archive, assembly, assembly.picks[0])
  if page.dead_end is none { page.status = assembly.capture.status }
  if edit page.picked is some(picked) { picked.fetched = assembly.capture.at }

  Finding {
    fetched: assembly.capture.at,
    moment: Dated.of(assembly.moment)
      else panic("the closest moment lies between times in the log"),
    verdict: assembly.verdict,
    page,
    parts: assembly.picks[1..].map(pick => item(archive, assembly, pick)),
  }
}

fn item(archive: Archive, assembly: Assembly, pick: Pick) -> Item {
  claim is_item_for(archive, pick, result)
  claim is_looped(result) == (pick.spell is not none and assembly.looped.has(pick.id))

  moment = assembly.moment
  resource = archive.resources[pick.id]
  (some(index), some(evidence)) = (pick.spell, evidence_for(archive, pick, moment))
    else return missing_item(resource, assembly, pick)

  spell = resource.spells[index]
  parts = resource.parts.get(spell.version)
  picked = Picked {
    version: spell.version,
    fetched: closest_fetch(spell.seen, moment),
    evidence,
    has_borrowed_parts: parts?.is_borrowed else false,
    parts_left_out: parts?.left_out else 0,
  }

  dead_end: DeadEnd? = if assembly.looped.has(pick.id) { :in_loop } else { none }
  Item {
    address: resource.address,
    standing: if dead_end is none { standing(evidence, moment) } else { :missing },
    picked,
    status: none,
    dead_end,
  }
}

// The end of the page's chain goes by the fetch that it's held to, and a part by its last one.
fn missing_item(resource: Resource, assembly: Assembly, pick: Pick) -> Item {
  end = assembly.chain[assembly.chain.size - 1]
  is_end = pick.id == end.pick.id
  Item {
    address: resource.address,
    standing: :missing,
    picked: none,
    status: if is_end { end.status } else { resource.last_status },
    dead_end: if is_end and end.at is none { :no_later_fetch } else { none },
  }
}

fn closest_fetch(seen: [Dated], moment: Time) -> Dated {
  before = max(seen.partition_point(at => at < moment) - 1, 0)
  seen[before..].first_items(2).min_by(at => (at - moment).abs()) else panic("a spell has a fetch")
}

fn standing(evidence: Evidence, moment: Time) -> Standing {
  if evidence.known.has(moment) { return :live }
  if evidence.possible.has(moment) { return :unconfirmed }
  if moment < evidence.possible.from { :too_new } else { :too_old }
}

expect closest_fetch([10, 20, 30], each(16, 20, 25)) == 20
expect closest_fetch([10, 20, 30], 0) == 10 and closest_fetch([10, 20, 30], 99) == 30

test "a version's standing goes by its evidence" {
  evidence = Evidence { known: Span { from: 3, to: 3 }, possible: Span { from: 2, to: 4 } }
  expect List.filled_by(5, index => standing(evidence, index + 1))
    == [:too_new, :unconfirmed, :live, :unconfirmed, :too_old]
}
