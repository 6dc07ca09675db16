// Joins the claims about the archive to those about assemblies, to get from the rows to a finding.
part of rules

pub spec fn is_archive_of(log: [Row], credit: Credit, archive: Archive) -> Bool {
  are_resources_of(log, archive.resources) and every resource in archive.resources {
    has_its_parts(log, credit, archive.resources, resource)
  }
}

pub proof fn finding_is_true(
  log: [Row],
  credit: Credit,
  archive: Archive,
  page: Id,
  assembly: Assembly,
  finding: Finding,
) {
  require is_archive_of(log, credit, archive), page < archive.resources.size
  require archive.resources[page].captures.has(assembly.capture)
  require is_sound(archive, page, assembly), is_finding_for(archive, assembly, finding)
  claim is_true_to(log, credit, finding)

  resource = archive.resources[page]
  rows = rows_for(log, resource.address)
  prove is_history_of(rows, resource.spells, resource.captures)
  content_is_real(log, archive, page, assembly, finding)
  chain_is_kept(log, archive, page, assembly, finding)
  targets_are_there(archive, assembly, finding)
  prove every targets: Map<Id, Id> {
    if has_its_loops(archive, assembly, targets) { has_only_chains_that_end(finding) }
  } by {
    chains_end(archive, assembly, finding, targets)
  }

  parts_are_there(log, credit, archive, assembly, finding)
  some_part_is_there(log, credit, archive, assembly, finding)
  label_is_earned(log, archive, page, assembly, finding)
}

proof fn content_is_real(
  log: [Row],
  archive: Archive,
  page: Id,
  assembly: Assembly,
  finding: Finding,
) {
  require are_resources_of(log, archive.resources)
  require is_sound(archive, page, assembly), is_finding_for(archive, assembly, finding)
  claim has_only_real_content(log, finding)

  prove every index, item in items_in(finding) {
    if version_of(item) is some(version) { was_obtained(rows_for(log, item.address), version) }
  } by {
    pick = assembly.picks[index]
    prove is_spell_of(
      rows_for(log, item.address),
      archive.resources[pick.id].spells[pick.spell else 0],
    )
  }
}

proof fn chain_is_kept(
  log: [Row],
  archive: Archive,
  page: Id,
  assembly: Assembly,
  finding: Finding,
) {
  require are_resources_of(log, archive.resources), page < archive.resources.size
  require archive.resources[page].captures.has(assembly.capture)
  require is_sound(archive, page, assembly), is_finding_for(archive, assembly, finding)
  claim any chain: List<Leg> { is_page_chain(log, finding, chain) }

  hops = assembly.chain
  items = items_in(finding)
  chain = hops.map(hop => Leg { address: archive.resources[hop.pick.id].address, at: hop.at })
  prove every i in 1..hops.size { is_next_hop(log, archive, hops[i - 1], hops[i]) } by {
    hop_is_next(log, archive, hops[i - 1], hops[i])
  }

  resource = archive.resources[page]
  prove is_history_of(rows_for(log, resource.address), resource.spells, resource.captures)
  prove is_fetched(log, archive, hops[0])
  prove every index, item in items {
    every i, leg in chain {
      if item.address == leg.address { keeps_to(log, finding, chain, i, item) }
    }
  } by {
    pick = assembly.picks[index]
    prove is_item_for(archive, pick, item)
    prove pick.id == hops[i].pick.id
    item_keeps_to(log, archive, hops, finding, chain, i, pick, item)
  }

  prove every index, item in items {
    if version_of(item) is none and not any leg in chain { leg.address == item.address } {
      every version: Version { not was_obtained(rows_for(log, item.address), version) }
    }
  } by {
    pick = assembly.picks[index]
    own = archive.resources[pick.id]
    spells_are_possible_in_turn(rows_for(log, own.address), own.spells)

    nothing_was_obtained(rows_for(log, own.address), own.spells)
  }

  prove is_page_chain(log, finding, chain)
}

proof fn nothing_was_obtained(rows: [Row], spells: [Spell]) {
  require are_spells_of(rows, spells), spells.is_empty()
  claim every version: Version { not was_obtained(rows, version) }
}

// If the hop has a spell, one of the rows fetched that in the hop's second.
spec fn is_fetched(log: [Row], archive: Archive, hop: Hop) -> Bool {
  archive.resources.get(hop.pick.id) is some(resource)
    and if hop.pick.spell is some(index) {
      resource.spells.get(index) is some(spell) and any row in rows_for(log, resource.address) {
        row.at == hop.at and is_fetch_of(spell, row)
      }
    }
}

spec fn is_next_hop(log: [Row], archive: Archive, hop: Hop, next: Hop) -> Bool {
  resource = archive.resources.get(next.pick.id) else return false
  rows = rows_for(log, resource.address)
  hop.at is some(from)
    and is_first_try(rows, from, next.at)
    and is_fetched(log, archive, next)
    and if next.pick.spell is none {
      every row in rows { not (row.at == next.at and shows_usable(rows, row)) }
    }
}

proof fn hop_is_next(log: [Row], archive: Archive, hop: Hop, next: Hop) {
  require are_resources_of(log, archive.resources), leads_to(archive, hop, next)
  claim is_next_hop(log, archive, hop, next)

  from = archive.resources[hop.pick.id]
  spell = from.spells[hop.pick.spell else 0]
  resource = archive.resources[next.pick.id]
  prove is_spell_of(rows_for(log, from.address), spell)
  prove are_fetches_of(rows_for(log, resource.address), resource.spells, resource.fetches)
}

proof fn item_keeps_to(
  log: [Row],
  archive: Archive,
  hops: [Hop],
  finding: Finding,
  chain: [Leg],
  i: Int,
  pick: Pick,
  item: Item,
) {
  require are_resources_of(log, archive.resources), 0 <= i < hops.size, chain.size == hops.size
  require every k, hop in hops {
    archive.resources.get(hop.pick.id)?.address == chain[k].address and hop.at == chain[k].at
  }

  require is_item_for(archive, pick, item), hops[i].pick == pick
  require is_fetched(log, archive, hops[i])
  require i == 0 or is_next_hop(log, archive, hops[i - 1], hops[i])
  require if i + 1 < hops.size {
    leads_to(archive, hops[i], hops[i + 1])
  } else if target_in(archive, hops[i].pick) is some(target) {
    any hop in hops { archive.resources.get(hop.pick.id)?.address == target }
  }

  require if finding.verdict is :consistent(together) { is_known_during(archive, pick, together) }
  claim keeps_to(log, finding, chain, i, item)

  resource = archive.resources[pick.id]
  rows = rows_for(log, resource.address)
  if pick.spell is some(index) {
    spell = resource.spells[index]
    prove is_spell_of(rows, spell)
  }
}

proof fn spells_are_possible_in_turn(rows: [Row], spells: [Spell]) {
  require are_spells_of(rows, spells)
  claim are_possible_in_turn(spells)
}

proof fn targets_are_there(archive: Archive, assembly: Assembly, finding: Finding) {
  require is_finding_for(archive, assembly, finding)
  require every pick in assembly.picks { has_target_of(archive, assembly.picks, pick) }
  claim has_every_target(finding)
}

// The finding's redirects are those that were searched for loops.
spec fn has_targets(
  archive: Archive,
  assembly: Assembly,
  finding: Finding,
  targets: Map<Id, Id>,
) -> Bool {
  is_finding_for(archive, assembly, finding) and every i, pick in assembly.picks {
    if targets.get(pick.id) is some(next) {
      any j, other in assembly.picks {
        other.id == next and redirects_to(items_in(finding)[i], items_in(finding)[j])
      }
    } else {
      version_of(items_in(finding)[i]) is not some(:redirect(_))
    }
  }
}

proof fn chains_end(archive: Archive, assembly: Assembly, finding: Finding, targets: Map<Id, Id>) {
  require are_sorted(archive.resources), is_finding_for(archive, assembly, finding)
  require are_distinct(assembly.picks), has_its_loops(archive, assembly, targets)
  require every pick in assembly.picks { has_target_of(archive, assembly.picks, pick) }
  require assembly.verdict is :incomplete
    or every pick in assembly.picks { pick.spell is not none and not assembly.looped.has(pick.id) }

  claim has_only_chains_that_end(finding)

  items = items_in(finding)
  prove has_targets(archive, assembly, finding, targets)

  if finding.verdict is not :incomplete {
    prove every id in assembly.looped { false }
    prove assembly.looped.is_empty()
    prove every i, item in items {
      every steps: Steps {
        if gets_out(targets, assembly.picks[i].id, steps.count) {
          ends_in_download(items, item, steps.count)
        }
      }
    } by {
      chain_ends(archive, assembly, finding, targets, i, steps.count)
    }
  }
}

proof fn chain_ends(
  archive: Archive,
  assembly: Assembly,
  finding: Finding,
  targets: Map<Id, Id>,
  i: Int,
  hops: Int,
) {
  require has_targets(archive, assembly, finding, targets), 0 <= i < assembly.picks.size
  require every pick in assembly.picks { pick.spell is not none }
  require gets_out(targets, assembly.picks[i].id, hops)
  claim ends_in_download(items_in(finding), items_in(finding)[i], hops)
  decreases max(hops, 0)

  if targets.get(assembly.picks[i].id) is some(next) {
    prove every j, other in assembly.picks {
      if other.id == next {
        ends_in_download(items_in(finding), items_in(finding)[j], hops - 1)
      }
    } by {
      chain_ends(archive, assembly, finding, targets, j, hops - 1)
    }
  }
}

proof fn parts_are_there(
  log: [Row],
  credit: Credit,
  archive: Archive,
  assembly: Assembly,
  finding: Finding,
) {
  require is_archive_of(log, credit, archive), is_finding_for(archive, assembly, finding)
  require every pick in assembly.picks { has_parts_of(archive, assembly.picks, pick) }
  require has_every_target(finding)
  claim has_every_part(log, credit, finding)

  items = items_in(finding)
  prove every index, item in items {
    every row in log {
      if version_of(item) is some(version) and embeds(log, credit, item.address, version, row) {
        any part in items { part.address == row.address }
      }
    }
  } by {
    pick = assembly.picks[index]
    resource = archive.resources[pick.id]
    spell = resource.spells[pick.spell else 0]
    if spell.version.target() != row.address {
      part_is_listed(log, credit, archive, resource, spell, row)
    }
  }
}

proof fn part_is_listed(
  log: [Row],
  credit: Credit,
  archive: Archive,
  resource: Resource,
  spell: Spell,
  row: Row,
) {
  require are_spells_of(rows_for(log, resource.address), resource.spells)
  require has_its_parts(log, credit, archive.resources, resource)
  require resource.spells.has(spell), log.has(row)
  require embeds(log, credit, resource.address, spell.version, row)
  require spell.version.target() != row.address
  claim any id, part in archive.resources {
    part.address == row.address and has_part(resource.parts, spell.version, id)
  }

  if spell.version is :redirect(target) {
    last_seen_is_latest(rows_for(log, resource.address), resource.spells, spell.version, row.at)
    prove is_part_of_redirect(row, resource, target)
  } else {
    embedded_is_part(log, credit, resource, spell, row)
  }
}

proof fn embedded_is_part(log: [Row], credit: Credit, resource: Resource, spell: Spell, row: Row) {
  require are_spells_of(rows_for(log, resource.address), resource.spells)
  require resource.spells.has(spell), spell.version is :content(_)
  require embeds(log, credit, resource.address, spell.version, row)
  claim is_part_of(log, row, resource, spell.version, credit)

  rows = rows_for(log, resource.address)
  prove every other in resource.spells {
    if is_latest(resource.spells, other, row.at) { was_last_seen(rows, other.version, row.at) }
  } by {
    latest_was_last_seen(rows, resource.spells, other, row.at)
  }

  if row.parent_fingerprint is none and credit is :last_fetched {
    last_content_is_latest(rows, resource.spells, spell.version, row.at)
  }
}

proof fn latest_was_last_seen(rows: [Row], spells: [Spell], spell: Spell, at: Int) {
  require are_spells_of(rows, spells), spells.has(spell), is_latest(spells, spell, at)
  claim was_last_seen(rows, spell.version, at)

  prove was_seen(rows, spell.version, spell.seen[0])
}

proof fn last_seen_is_latest(rows: [Row], spells: [Spell], version: Version, at: Int) {
  require are_spells_of(rows, spells), version is :redirect(_), was_last_seen(rows, version, at)
  claim any spell in spells { spell.version == version and is_latest(spells, spell, at) }

  // Of this version's spells, the last to begin by then is the one, or else the first.
  prove are_in_order(spells)
  prove every spell in spells {
    was_seen(rows, spell.version, spell.seen[0]) and was_obtained(rows, spell.version)
  }

  prove every spell in spells {
    any row in rows {
      shows_usable(rows, row) and shows(row, spell.version) and row.at == spell.seen[0]
    }
  }

  prove every row in rows {
    if shows(row, version) {
      any spell in spells { is_fetch_of(spell, row) }
    }
  }

  if spells.find_last_where(spell => spell.version == version and spell.seen[0] <= at)
      is some(last) {
    prove is_latest(spells, spells[last], at)
  } else {
    first = spells.find_where(spell => spell.version == version) else 0
    prove is_latest(spells, spells[first], at)
  }
}

proof fn last_content_is_latest(rows: [Row], spells: [Spell], version: Version, at: Int) {
  require are_spells_of(rows, spells),
    was_downloaded(rows, version),
    was_last_content(rows, version, at)
  claim any spell in downloads_in(spells) {
    spell.version == version and is_latest(downloads_in(spells), spell, at)
  }

  prove every spell in downloads_in(spells) {
    any row in rows { shows_content(rows, row) and row.at == spell.seen[0] }
  }

  downloads_are_in_order(spells)
  prove every row in rows {
    if shows(row, version) {
      any spell in downloads_in(spells) { is_fetch_of(spell, row) }
    }
  }
}

proof fn some_part_is_there(
  log: [Row],
  credit: Credit,
  archive: Archive,
  assembly: Assembly,
  finding: Finding,
) {
  require is_archive_of(log, credit, archive), is_finding_for(archive, assembly, finding)
  require every pick in assembly.picks { has_parts_of(archive, assembly.picks, pick) }
  claim is_never_bare(log, credit, finding)

  items = items_in(finding)
  prove every index, item in items {
    if version_of(item) is some(:content(_)) and has_parts(log, credit, item.address) {
      any row in log {
        is_under(row, item.address) and any part in items { part.address == row.address }
      }
    }
  } by {
    pick = assembly.picks[index]
    resource = archive.resources[pick.id]
    some_spell_has_parts(log, credit, resource)
    downloads = downloads_in(resource.spells)
    lender = downloads.find_where(spell => is_given_parts(log, credit, resource, spell)) else 0
    own = resource.spells[pick.spell else 0]
    parts_are_lent(log, credit, archive, resource, downloads.find(own) else 0, lender)
    prove any other in assembly.picks { is_named_by(log, archive, resource.address, other.id) }
  }
}

spec fn is_given_parts(log: [Row], credit: Credit, resource: Resource, spell: Spell) -> Bool {
  any row in log { is_part_of(log, row, resource, spell.version, credit) }
}

spec fn is_named_by(log: [Row], archive: Archive, parent: Text, id: Id) -> Bool {
  id < archive.resources.size and any row in log {
    is_under(row, parent) and row.address == archive.resources[id].address
  }
}

proof fn some_spell_has_parts(log: [Row], credit: Credit, resource: Resource) {
  require are_spells_of(rows_for(log, resource.address), resource.spells)
  require has_parts(log, credit, resource.address)
  claim any spell in downloads_in(resource.spells) { is_given_parts(log, credit, resource, spell) }

  prove every spell in downloads_in(resource.spells) {
    every row in log {
      if embeds(log, credit, resource.address, spell.version, row) {
        is_part_of(log, row, resource, spell.version, credit)
      }
    }
  } by {
    embedded_is_part(log, credit, resource, spell, row)
  }
}

// Download `i` gets the parts of `j`, or else of one that's nearer.
proof fn parts_are_lent(
  log: [Row],
  credit: Credit,
  archive: Archive,
  resource: Resource,
  i: Int,
  j: Int,
) {
  require has_its_parts(log, credit, archive.resources, resource)
  require 0 <= i < downloads_in(resource.spells).size, 0 <= j < downloads_in(resource.spells).size
  require is_given_parts(log, credit, resource, downloads_in(resource.spells)[j])
  claim resource.parts.get(downloads_in(resource.spells)[i].version) is some(found)
    and any id in found.ids { is_named_by(log, archive, resource.address, id) }
  decreases (i - j).abs()

  prove every k, spell in downloads_in(resource.spells) {
    if is_on_the_way(k, i, j) and is_given_parts(log, credit, resource, spell) {
      resource.parts.get(downloads_in(resource.spells)[i].version) is some(found)
        and any id in found.ids { is_named_by(log, archive, resource.address, id) }
    }
  } by {
    parts_are_lent(log, credit, archive, resource, i, k)
  }
}

proof fn label_is_earned(
  log: [Row],
  archive: Archive,
  page: Id,
  assembly: Assembly,
  finding: Finding,
) {
  require are_resources_of(log, archive.resources), page < archive.resources.size
  require archive.resources[page].captures.has(assembly.capture)
  require is_sound(archive, page, assembly), is_finding_for(archive, assembly, finding)
  claim has_earned_its_label(log, finding)

  prove every resource in archive.resources {
    every spell in resource.spells { is_spell_of(rows_for(log, resource.address), spell) }
  }

  if finding.verdict is :consistent(together) {
    prove every index, item in items_in(finding) {
      any known: Span { vouches_for(log, item, known, together) }
    } by {
      pick = assembly.picks[index]
      spell = archive.resources[pick.id].spells[pick.spell else 0]
      prove any known in spell.known { vouches_for(log, item, known, together) }
    }
  }
}

proof fn fetch_is_captured(log: [Row], archive: Archive, row: Row) {
  require are_resources_of(log, archive.resources), log.has(row), row.parent is none
  claim every resource in archive.resources {
    if resource.address == row.address {
      any capture in resource.captures {
        stands_for(rows_for(log, row.address), resource.spells, capture, row)
      }
    }
  }
}
