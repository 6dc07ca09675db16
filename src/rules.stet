// What a finding has to be, in terms of the log's rows. main can't report one that isn't.
part lemmas/rules

import ./archive {
  Archive, Id, Resource, are_resources_of, gets_parts, has_its_parts, is_capture_of, is_history_of,
  is_part_of,
}
import ./assembly { Assembler, Assembly, Pick, has_parts_of, is_sound }
import ./crawl_log { Row }
import ./findings { Finding, Item, is_finding_for, is_item_for, items_in }
import ./parts { Credit, counts_for, has_part, is_latest, is_on_the_way }
import ./spans { Span }
import ./terms {
  is_evidence, is_unbroken, is_under, rows_for, shows, shows_content, was_downloaded,
  was_last_content, was_last_seen,
}
import ./timeline {
  Spell, are_in_order, are_possible_in_turn, are_spells_of, is_fetch_of, is_spell_of,
}
import ./versions { Version }

pub spec fn is_true_to(log: [Row], credit: Credit, finding: Finding) -> Bool {
  opaque
  (any row in log { is_finding_on(log, row, finding) })
    and has_only_real_content(log, finding)
    and has_every_part(log, credit, finding)
    and is_never_bare(log, credit, finding)
    and has_earned_its_label(log, finding)
}

// Each fetch of a page gets a finding.
pub proof fn every_fetch_is_judged(log: List<Row>, credit: Credit, row: Row) {
  require log.has(row), row.parent is none
  claim if Archive.of(log, credit) returns archive {
    archive.find(row.address) is some(page)
      and if Assembler(archive).plan_page(page) returns plans {
        any plan in plans {
          if Assembler(archive).assemble(page, plan) returns assembly {
            if Finding.of(archive, assembly) returns finding { is_finding_on(log, row, finding) }
          }
        }
      }
  }

  if Archive.of(log, credit) returns archive { fetch_is_captured(log, archive, row) }
}

// The row is a fetch of a page, and the finding has the version that it brought. If it brought
// none, no other copy stands in.
pub spec fn is_finding_on(log: [Row], row: Row, finding: Finding) -> Bool {
  row.parent is none
    and row.address == finding.page.address
    and row.at == finding.fetched
    and if finding.page.picked is some(picked) {
      shows(row, picked.version)
    } else {
      not shows_content(rows_for(log, row.address), row)
    }
}

// An error never stands in for content, and a part that was downloaded is never missing.
spec fn has_only_real_content(log: [Row], finding: Finding) -> Bool {
  (every item in items_in(finding) {
    if item.picked is some(picked) { was_downloaded(rows_for(log, item.address), picked.version) }
  })
    and every part in finding.parts {
      if part.picked is none {
        every version: Version { not was_downloaded(rows_for(log, part.address), version) }
      }
    }
}

// The row names a part of this version of the parent.
spec fn embeds(log: [Row], credit: Credit, parent: Text, version: Version, row: Row) -> Bool {
  is_under(row, parent)
    and if row.parent_fingerprint is some(given) {
      version == :content(given)
    } else if version is :redirect(_) {
      was_last_seen(rows_for(log, parent), version, row.at)
    } else {
      not was_last_seen(rows_for(log, parent), :redirect(row.address), row.at)
        and (credit is :every_version or was_last_content(rows_for(log, parent), version, row.at))
    }
}

// This covers the parts of parts too, since each is an item.
spec fn has_every_part(log: [Row], credit: Credit, finding: Finding) -> Bool {
  every item in items_in(finding) {
    every row in log {
      if item.picked is some(picked) and embeds(log, credit, item.address, picked.version, row) {
        any part in items_in(finding) { part.address == row.address }
      }
    }
  }
}

// If any version of an address has a part, no other can be consistent for lack of parts.
spec fn is_never_bare(log: [Row], credit: Credit, finding: Finding) -> Bool {
  every item in items_in(finding) {
    if item.picked is not none and has_parts(log, credit, item.address) {
      any row in log {
        is_under(row, item.address)
          and any part in items_in(finding) { part.address == row.address }
      }
    }
  }
}

spec fn has_parts(log: [Row], credit: Credit, parent: Text) -> Bool {
  any version: Version {
    was_downloaded(rows_for(log, parent), version)
      and any row in log { embeds(log, credit, parent, version, row) }
  }
}

spec fn has_earned_its_label(log: [Row], finding: Finding) -> Bool {
  (finding.verdict is :incomplete)
      == (any item in items_in(finding) { item.picked is none or item.dead_end is not none })
    and if finding.verdict is :consistent(together) {
      (every item in items_in(finding) {
        any known: Span { vouches_for(log, item, known, together) }
      })
        and any known: Span {
          vouches_for(log, finding.page, known, together) and is_same_spell(log, finding, known.to)
        }
    }
}

// The rows for the item's address are evidence for its version in `known`, which covers `together`.
spec fn vouches_for(log: [Row], item: Item, known: Span, together: Span) -> Bool {
  item.picked is some(picked)
    and is_evidence(rows_for(log, item.address), picked.version, known.from, known.to)
    and known.from <= together.from
    and together.to <= known.to
}

// The page wasn't seen to change or go between its capture and `at`. So if it changed and changed
// back, one spell's evidence never counts for a capture in the other.
spec fn is_same_spell(log: [Row], finding: Finding, at: Int) -> Bool {
  at == finding.fetched
    or (finding.page.picked is some(picked)
      and is_unbroken(
        rows_for(log, finding.page.address),
        picked.version,
        min(at, finding.fetched),
        max(at, finding.fetched),
      ))
}
