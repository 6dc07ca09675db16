// What a finding has to be, in terms of the log's rows. main can't report one that isn't.
part lemmas/rules

import ./archive {
  Archive, Id, Pick, Resource, Fetch, are_fetches_of, are_resources_of, are_sorted, is_a_target,
  gets_parts, has_its_parts, stands_for, is_history_of, is_part_of, is_part_of_redirect,
}
import ./assembly { Assembly, are_targets_of, has_its_loops, is_known_during, is_sound }
import ./chains { Hop, gets_out, has_way_out, is_best_first, is_chain, leads_to, target_in }
import ./crawl_log { Row }
import ./findings { Finding, Item, is_finding_for, is_item_for, is_looped, items_in, version_of }
import ./hops { is_hop }
import ./parts {
  Credit, counts_for, downloads_are_in_order, downloads_in, has_part, is_latest, is_on_the_way,
  is_under_redirect,
}
import ./picks { Picker, are_distinct, has_parts_of, has_target_of }
import ./plans { assemble, plan_page }
import ./spans { Span }
import ./terms {
  Steps, is_evidence, is_first_try, is_unbroken, is_under, reaches, rows_for, shows, shows_content,
  shows_usable, was_obtained, was_seen, was_downloaded, was_last_content, was_last_seen,
}
import ./timeline {
  Spell, are_in_order, are_possible_in_turn, are_spells_of, is_fetch_of, is_spell_of,
}
import ./times { Dated }
import ./versions { Version }

pub spec fn is_true_to(log: [Row], credit: Credit, finding: Finding) -> Bool {
  opaque
  (any row in log { is_finding_on(log, row, finding) })
    and has_only_real_content(log, finding)
    and (any chain: List<Leg> { is_page_chain(log, finding, chain) })
    and has_every_target(finding)
    and has_only_chains_that_end(finding)
    and has_every_part(log, credit, finding)
    and is_never_bare(log, credit, finding)
    and has_earned_its_label(log, finding)
}

// Each fetch of a page gets a finding.
pub proof fn every_fetch_is_judged(log: List<Row>, credit: Credit, row: Row) {
  require log.has(row), row.parent is none
  claim if Archive.of(log, credit) returns archive {
    archive.find(row.address) is some(page)
      and if plan_page(Picker(archive), page) returns plans {
        any plan in plans {
          if assemble(Picker(archive), page, plan) returns assembly {
            if Finding.of(archive, assembly) returns finding { is_finding_on(log, row, finding) }
          }
        }
      }
  }

  if Archive.of(log, credit) returns archive { fetch_is_captured(log, archive, row) }
}

// The row is a fetch of a page, and the finding has the version that it brought. If it brought
// none, no other copy stands in.
pub spec fn is_finding_on(log: [Row], row: Row, finding: Finding) -> Bool {
  row.parent is none
    and row.address == finding.page.address
    and row.at == finding.fetched
    and if version_of(finding.page) is some(version) {
      shows(row, version)
    } else {
      not shows_usable(rows_for(log, row.address), row)
    }
}

// An error never stands in for content: each version is a redirect that was seen, or a download.
spec fn has_only_real_content(log: [Row], finding: Finding) -> Bool {
  every item in items_in(finding) {
    if version_of(item) is some(version) { was_obtained(rows_for(log, item.address), version) }
  }
}

// An address in the page's chain, and the second of the fetch that it's held to.
data Leg { address: Text, at: Dated? }

// The chain goes from the page's fetch to each target's first fetch in that second or later, until
// it has no new target. Outside it, a part that was downloaded or redirected is never missing.
spec fn is_page_chain(log: [Row], finding: Finding, chain: [Leg]) -> Bool {
  opaque
  chain.size > 0
    and chain[0] == Leg { address: finding.page.address, at: finding.fetched }
    and (every i in 1..chain.size {
      chain[i - 1].at is some(from)
        and is_first_try(rows_for(log, chain[i].address), from, chain[i].at)
    })
    and (every item in items_in(finding) {
      every i, leg in chain {
        if item.address == leg.address { keeps_to(log, finding, chain, i, item) }
      }
    })
    and every item in items_in(finding) {
      if version_of(item) is none and not any leg in chain { leg.address == item.address } {
        every version: Version { not was_obtained(rows_for(log, item.address), version) }
      }
    }
}

// The item has what the fetch for this leg showed, and no other copy. Any evidence for it is from
// the spell of that fetch.
spec fn keeps_to(log: [Row], finding: Finding, chain: [Leg], index: Int, item: Item) -> Bool {
  opaque
  leg = chain.get(index) else return false
  rows = rows_for(log, item.address)
  version = version_of(item)
    else return index == chain.size - 1
      and (index == 0 or every row in rows { not (row.at == leg.at and shows_usable(rows, row)) })
  leg.at is some(at)
    and was_seen(rows, version, at)
    and (if chain.get(index + 1) is some(next) {
      version == :redirect(next.address)
    } else {
      version is :content(_) or any other in chain { version == :redirect(other.address) }
    })
    and if finding.verdict is :consistent(together) {
      any known: Span {
        vouches_for(log, item, known, together) and is_same_spell(rows, version, at, known.to)
      }
    }
}

spec fn has_every_target(finding: Finding) -> Bool {
  every item in items_in(finding) {
    if version_of(item) is some(:redirect(target)) {
      any next in items_in(finding) { next.address == target }
    }
  }
}

// A redirect never stands in for content: unless the capture is incomplete, each chain ends in a
// download. And what's said to be in a loop only leads to more of the same.
spec fn has_only_chains_that_end(finding: Finding) -> Bool {
  items = items_in(finding)
  every item in items {
    (finding.verdict is :incomplete
        or any steps: Steps { ends_in_download(items, item, steps.count) })
      and if is_looped(item) {
        any next in items { redirects_to(item, next) and is_looped(next) }
      }
  }
}

spec fn ends_in_download(items: [Item], item: Item, hops: Int) -> Bool {
  version_of(item) is some(:content(_))
    or (hops > 0 and any next in items {
      redirects_to(item, next) and ends_in_download(items, next, hops - 1)
    })
}

spec fn redirects_to(item: Item, next: Item) -> Bool {
  version_of(item) is some(:redirect(target)) and target == next.address
}

// The row names a part of this version of the parent.
spec fn embeds(log: [Row], credit: Credit, parent: Text, version: Version, row: Row) -> Bool {
  is_under(row, parent)
    and if row.parent_fingerprint is some(given) {
      version == :content(given)
    } else if version is :redirect(_) {
      was_last_seen(rows_for(log, parent), version, row.at)
    } else {
      not (any target: Text {
        was_last_seen(rows_for(log, parent), :redirect(target), row.at)
          and reaches(log, target, row.address)
      }) and (credit is :every_version or was_last_content(rows_for(log, parent), version, row.at))
    }
}

// This covers the parts of parts too, since each is an item.
spec fn has_every_part(log: [Row], credit: Credit, finding: Finding) -> Bool {
  every item in items_in(finding) {
    every row in log {
      if version_of(item) is some(version) and embeds(log, credit, item.address, version, row) {
        any part in items_in(finding) { part.address == row.address }
      }
    }
  }
}

// If any download of an address has a part, no other can be consistent for lack of parts.
spec fn is_never_bare(log: [Row], credit: Credit, finding: Finding) -> Bool {
  every item in items_in(finding) {
    if version_of(item) is some(:content(_)) and has_parts(log, credit, item.address) {
      any row in log {
        is_under(row, item.address)
          and any part in items_in(finding) { part.address == row.address }
      }
    }
  }
}

spec fn has_parts(log: [Row], credit: Credit, parent: Text) -> Bool {
  any version: Version {
    was_downloaded(rows_for(log, parent), version)
      and any row in log { embeds(log, credit, parent, version, row) }
  }
}

spec fn has_earned_its_label(log: [Row], finding: Finding) -> Bool {
  (finding.verdict is :incomplete)
      == (any item in items_in(finding) { version_of(item) is none or is_looped(item) })
    and if finding.verdict is :consistent(together) {
      every item in items_in(finding) {
        any known: Span { vouches_for(log, item, known, together) }
      }
    }
}

// The rows for the item's address are evidence for its version in `known`, which covers `together`.
spec fn vouches_for(log: [Row], item: Item, known: Span, together: Span) -> Bool {
  version_of(item) is some(version)
    and is_evidence(rows_for(log, item.address), version, known.from, known.to)
    and known.from <= together.from
    and together.to <= known.to
}

// The address wasn't seen to change or go between its fetch and `at`. So if it changed and changed
// back, one spell's evidence never counts for a capture in the other.
spec fn is_same_spell(rows: [Row], version: Version, fetched: Int, at: Int) -> Bool {
  at == fetched or is_unbroken(rows, version, min(at, fetched), max(at, fetched))
}
