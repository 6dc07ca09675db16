// What there is to say about a capture, whichever way it's printed.
import ./archive { Archive, Pick, Resource }
import ./assembly { Assembly, evidence_for }
import ./spans { Span }
import ./times { Dated, Time }
import ./verdict { Evidence, Verdict }
import ./versions { Version }

// How a version stands at the moment that it was picked for.
pub table Standing | words: Str {
  live             | "live"
  unconfirmed      | "unconfirmed"
  too_new          | "too new"
  too_old          | "too old"
  missing          | "missing"
}

pub data Picked {
  version: Version,
  standing: Standing,
  fetched: Dated,  // The page's own fetch, or else the spell's closest to the moment.
  evidence: Evidence,
  has_borrowed_parts: Bool,
  parts_left_out: Size,
}

// What a capture has for one address. It's missing in all but the first case.
pub type Outcome =
  | picked(Picked)
  | in_loop(target: Text)     // It redirects, and that leads back to it.
  | no_later_fetch            // The page redirects to it, and it wasn't fetched after that.
  | no_content(status: Int?)  // The status is none if it was never fetched.

pub data Item { address: Text, outcome: Outcome }

pub fn Item.standing(self) -> Standing {
  if @outcome is :picked(picked) { picked.standing } else { :missing }
}

pub data Finding { fetched: Dated, moment: Dated, verdict: Verdict, page: Item, parts: List<Item> }

// The version that was picked for the item, even if that's a redirect in a loop.
pub spec fn version_of(item: Item) -> Version? {
  match item.outcome {
    :picked(picked) => picked.version
    :in_loop(target) => :redirect(target)
    :no_later_fetch | :no_content(_) => none
  }
}

// The item has the address and the version that were picked.
pub spec fn is_item_for(archive: Archive, pick: Pick, item: Item) -> Bool {
  archive.resources.get(pick.id) is some(resource)
    and item.address == resource.address
    and if pick.spell is some(index) {
      resource.spells.get(index) is some(spell) and version_of(item) == spell.version
    } else {
      version_of(item) is none
    }
}

pub spec fn is_looped(item: Item) -> Bool { item.outcome is :in_loop(_) }

// The page and then its parts.
pub spec fn items_in(finding: Finding) -> [Item] { [finding.page] + finding.parts }

pub spec fn is_finding_for(archive: Archive, assembly: Assembly, finding: Finding) -> Bool {
  finding.fetched == assembly.capture.at
    and finding.verdict == assembly.verdict
    and items_in(finding).size == assembly.picks.size
    and every index, pick in assembly.picks {
      is_item_for(archive, pick, items_in(finding)[index])
        and is_looped(items_in(finding)[index])
          == (pick.spell is not none and assembly.looped.has(pick.id))
    }
}

pub fn Finding.of(archive: Archive, assembly: Assembly) -> Finding {
  claim is_finding_for(archive, assembly, result)

  Finding {
    fetched: assembly.capture.at,
    moment: Dated.of(assembly.moment)
      else panic("the closest moment lies between times in the log"),
    verdict: assembly.verdict,
    page: item(archive, assembly, assembly.picks[0]),
    parts: assembly.picks[1..].map(pick => item(archive, assembly, pick)),
  }
}

fn item(archive: Archive, assembly: Assembly, pick: Pick) -> Item {
  claim is_item_for(archive, pick, result)
  claim is_looped(result) == (pick.spell is not none and assembly.looped.has(pick.id))

  Item { address: archive.resources[pick.id].address, outcome: outcome(archive, assembly, pick) }
}

fn outcome(archive: Archive, assembly: Assembly, pick: Pick) -> Outcome {
  resource = archive.resources[pick.id]
  spell = archive.spell_of(pick) else return why_missing(resource, assembly, pick)
  if assembly.looped.has(pick.id) {
    return :in_loop(spell.version.target() else panic("only a redirect can be in a loop"))
  }

  moment = assembly.moment
  is_page = pick.id == assembly.picks[0].id
  evidence = evidence_for(spell, moment)
  parts = resource.parts.get(spell.version)
  :picked(Picked {
    version: spell.version,
    standing: standing(evidence, moment),
    fetched: if is_page { assembly.capture.at } else { closest_fetch(spell.seen, moment) },
    evidence,
    has_borrowed_parts: parts?.is_borrowed else false,
    parts_left_out: parts?.left_out else 0,
  })
}

// The end of the page's chain, which may be the page itself, goes by the fetch that it's held to.
// A part goes by its last one.
fn why_missing(resource: Resource, assembly: Assembly, pick: Pick) -> Outcome {
  end = assembly.chain[assembly.chain.size - 1]
  if pick.id != end.pick.id { return :no_content(resource.last_status) }
  if end.at is none { :no_later_fetch } else { :no_content(end.status) }
}

fn closest_fetch(seen: [Dated], moment: Time) -> Dated {
  before = max(seen.partition_point(at => at < moment) - 1, 0)
  seen[before..].first_items(2).min_by(at => (at - moment).abs()) else panic("a spell has a fetch")
}

fn standing(evidence: Evidence, moment: Time) -> Standing {
  if evidence.known.has(moment) { return :live }
  if evidence.possible.has(moment) { return :unconfirmed }
  if moment < evidence.possible.from { :too_new } else { :too_old }
}

expect closest_fetch([10, 20, 30], each(16, 20, 25)) == 20
expect closest_fetch([10, 20, 30], 0) == 10 and closest_fetch([10, 20, 30], 99) == 30

test "a version's standing goes by its evidence" {
  evidence = Evidence { known: Span { from: 3, to: 3 }, possible: Span { from: 2, to: 4 } }
  expect List.filled_by(5, index => standing(evidence, index + 1))
    == [:too_new, :unconfirmed, :live, :unconfirmed, :too_old]
}
