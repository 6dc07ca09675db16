// Joins the claims about the archive to those about assemblies, to get from the rows to a finding.
part of rules

pub spec fn is_archive_of(log: [Row], credit: Credit, archive: Archive) -> Bool {
  are_resources_of(log, archive.resources) and every resource in archive.resources {
    has_its_parts(log, credit, archive.resources, resource)
  }
}

pub proof fn finding_is_true(
  log: [Row],
  credit: Credit,
  archive: Archive,
  page: Id,
  assembly: Assembly,
  finding: Finding,
) {
  require is_archive_of(log, credit, archive), page < archive.resources.size
  require archive.resources[page].captures.has(assembly.capture)
  require is_sound(archive, page, assembly), is_finding_for(archive, assembly, finding)
  claim is_true_to(log, credit, finding)

  resource = archive.resources[page]
  rows = rows_for(log, resource.address)
  prove is_history_of(rows, resource.spells, resource.captures)
  content_is_real(log, archive, page, assembly, finding)
  parts_are_there(log, credit, archive, assembly, finding)
  some_part_is_there(log, credit, archive, assembly, finding)
  label_is_earned(log, archive, page, assembly, finding)
}

proof fn content_is_real(
  log: [Row],
  archive: Archive,
  page: Id,
  assembly: Assembly,
  finding: Finding,
) {
  require are_resources_of(log, archive.resources)
  require is_sound(archive, page, assembly), is_finding_for(archive, assembly, finding)
  claim has_only_real_content(log, finding)

  prove every resource in archive.resources {
    are_spells_of(rows_for(log, resource.address), resource.spells)
  }

  prove every resource in archive.resources { are_possible_in_turn(resource.spells) } by {
    spells_are_possible_in_turn(rows_for(log, resource.address), resource.spells)
  }

  prove every index, part in finding.parts {
    if part.picked is none {
      every version: Version { not was_downloaded(rows_for(log, part.address), version) }
    }
  } by {
    resource = archive.resources[assembly.picks[index + 1].id]
    prove resource.spells.is_empty()
  }
}

proof fn spells_are_possible_in_turn(rows: [Row], spells: [Spell]) {
  require are_spells_of(rows, spells)
  claim are_possible_in_turn(spells)
}

proof fn parts_are_there(
  log: [Row],
  credit: Credit,
  archive: Archive,
  assembly: Assembly,
  finding: Finding,
) {
  require is_archive_of(log, credit, archive), is_finding_for(archive, assembly, finding)
  require every pick in assembly.picks { has_parts_of(archive, assembly.picks, pick) }
  claim has_every_part(log, credit, finding)

  items = items_in(finding)
  prove every index, item in items {
    every row in log {
      if item.picked is some(picked) and embeds(log, credit, item.address, picked.version, row) {
        any part in items { part.address == row.address }
      }
    }
  } by {
    pick = assembly.picks[index]
    part_is_listed(log, credit, archive, archive.resources[pick.id], pick.spell else 0, row)
  }
}

proof fn part_is_listed(
  log: [Row],
  credit: Credit,
  archive: Archive,
  resource: Resource,
  index: Int,
  row: Row,
) {
  require are_spells_of(rows_for(log, resource.address), resource.spells)
  require has_its_parts(log, credit, archive.resources, resource)
  require 0 <= index < resource.spells.size, log.has(row)
  require embeds(log, credit, resource.address, resource.spells[index].version, row)
  claim any id, part in archive.resources {
    part.address == row.address and has_part(resource.parts, resource.spells[index].version, id)
  }

  embedded_is_part(log, credit, resource, index, row)
}

proof fn embedded_is_part(log: [Row], credit: Credit, resource: Resource, index: Int, row: Row) {
  require are_spells_of(rows_for(log, resource.address), resource.spells),
    0 <= index < resource.spells.size
  require embeds(log, credit, resource.address, resource.spells[index].version, row)
  claim is_part_of(row, resource, resource.spells[index].version, credit)

  if row.parent_fingerprint is none and credit is :last_fetched {
    last_seen_is_latest(
      rows_for(log, resource.address),
      resource.spells,
      resource.spells[index].version,
      row.at,
    )
  }
}

proof fn last_seen_is_latest(rows: [Row], spells: [Spell], version: Version, at: Int) {
  require are_spells_of(rows, spells),
    was_downloaded(rows, version),
    was_last_content(rows, version, at)
  claim any spell in spells { spell.version == version and is_latest(spells, spell, at) }

  prove every spell in spells {
    any row in rows { shows_content(rows, row) and row.at == spell.seen[0] }
  }

  prove are_in_order(spells)
  prove every row in rows {
    if shows(row, version) {
      any spell in spells { is_fetch_of(spell, row) }
    }
  }
}

proof fn some_part_is_there(
  log: [Row],
  credit: Credit,
  archive: Archive,
  assembly: Assembly,
  finding: Finding,
) {
  require is_archive_of(log, credit, archive), is_finding_for(archive, assembly, finding)
  require every pick in assembly.picks { has_parts_of(archive, assembly.picks, pick) }
  claim is_never_bare(log, credit, finding)

  items = items_in(finding)
  prove every index, item in items {
    if item.picked is not none and has_parts(log, credit, item.address) {
      any row in log {
        is_under(row, item.address) and any part in items { part.address == row.address }
      }
    }
  } by {
    pick = assembly.picks[index]
    resource = archive.resources[pick.id]
    some_spell_has_parts(log, credit, resource)
    lender =
      resource.spells.find_where(spell => is_given_parts(log, credit, resource, spell)) else 0
    parts_are_lent(log, credit, archive, resource, pick.spell else 0, lender)
    prove any other in assembly.picks { is_named_by(log, archive, resource.address, other.id) }
  }
}

spec fn is_given_parts(log: [Row], credit: Credit, resource: Resource, spell: Spell) -> Bool {
  any row in log { is_part_of(row, resource, spell.version, credit) }
}

spec fn is_named_by(log: [Row], archive: Archive, parent: Text, id: Id) -> Bool {
  id < archive.resources.size and any row in log {
    is_under(row, parent) and row.address == archive.resources[id].address
  }
}

proof fn some_spell_has_parts(log: [Row], credit: Credit, resource: Resource) {
  require are_spells_of(rows_for(log, resource.address), resource.spells)
  require has_parts(log, credit, resource.address)
  claim any spell in resource.spells { is_given_parts(log, credit, resource, spell) }

  prove every index, spell in resource.spells {
    every row in log {
      if embeds(log, credit, resource.address, spell.version, row) {
        is_part_of(row, resource, spell.version, credit)
      }
    }
  } by {
    embedded_is_part(log, credit, resource, index, row)
  }
}

// Spell `i` gets the parts of `j`, or else of one that's nearer.
proof fn parts_are_lent(
  log: [Row],
  credit: Credit,
  archive: Archive,
  resource: Resource,
  i: Int,
  j: Int,
) {
  require has_its_parts(log, credit, archive.resources, resource)
  require 0 <= i < resource.spells.size, 0 <= j < resource.spells.size
  require is_given_parts(log, credit, resource, resource.spells[j])
  claim resource.parts.get(resource.spells[i].version) is some(found)
    and any id in found.ids { is_named_by(log, archive, resource.address, id) }
  decreases (i - j).abs()

  prove every k, spell in resource.spells {
    if is_on_the_way(k, i, j) and is_given_parts(log, credit, resource, spell) {
      resource.parts.get(resource.spells[i].version) is some(found)
        and any id in found.ids { is_named_by(log, archive, resource.address, id) }
    }
  } by {
    parts_are_lent(log, credit, archive, resource, i, k)
  }
}

proof fn label_is_earned(
  log: [Row],
  archive: Archive,
  page: Id,
  assembly: Assembly,
  finding: Finding,
) {
  require are_resources_of(log, archive.resources), page < archive.resources.size
  require archive.resources[page].captures.has(assembly.capture)
  require is_sound(archive, page, assembly), is_finding_for(archive, assembly, finding)
  claim has_earned_its_label(log, finding)

  prove every resource in archive.resources {
    every spell in resource.spells { is_spell_of(rows_for(log, resource.address), spell) }
  }

  if finding.verdict is :consistent(together) {
    prove every index, item in items_in(finding) {
      any known: Span { vouches_for(log, item, known, together) }
    } by {
      pick = assembly.picks[index]
      spell = archive.resources[pick.id].spells[pick.spell else 0]
      prove any known in spell.known { vouches_for(log, item, known, together) }
    }

    resource = archive.resources[page]
    own = resource.spells[assembly.capture.spell else 0]
    prove is_item_for(archive, assembly.picks[0], finding.page)
    prove is_history_of(rows_for(log, resource.address), resource.spells, resource.captures)
    prove own.seen[0] <= finding.fetched <= own.seen[own.seen.size - 1]
    prove every known in own.known { is_same_spell(log, finding, known.to) }
  }
}

proof fn fetch_is_captured(log: [Row], archive: Archive, row: Row) {
  require are_resources_of(log, archive.resources), log.has(row), row.parent is none
  claim every resource in archive.resources {
    if resource.address == row.address {
      any capture in resource.captures {
        is_capture_of(rows_for(log, row.address), resource.spells, capture, row)
      }
    }
  }
}
