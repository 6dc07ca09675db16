// Why sorting a log and cutting it into runs gives each address just its own rows, and why the
// links that are gathered from those give each version its parts.
part of archive

// There's a history for each address in the log, in order of address.
spec fn are_histories_in(log: [Row], histories: [History]) -> Bool {
  opaque
  (every history in histories {
    every row in history.rows { row.address == history.address and log.has(row) }
  })
    and (every j in 0..histories.size {
      every i in 0..j { histories[i].address < histories[j].address }
    })
    and every row in log {
      any history in histories { history.rows.has(row) }
    }
}

// There's a list of rows for each address in the log, in order of address.
spec fn are_runs_in(log: [Row], histories: [[Row]]) -> Bool {
  opaque
  (every history in histories {
    history.size > 0 and every row in history { row.address == history[0].address and log.has(row) }
  })
    and (every j in 0..histories.size {
      every i in 0..j { histories[i][0].address < histories[j][0].address }
    })
    and every row in log {
      any history in histories { history.has(row) }
    }
}

proof fn sorted_runs(rows: [Row]) {
  require every j in 0..rows.size {
    every i in 0..j { rows[i].address <= rows[j].address }
  }

  claim are_runs_in(rows, rows.chunks_by(address_of))
  decreases rows.size

  if rows.size > 0 {
    runs = rows.chunks_by(address_of)
    rest = rows[runs[0].size..]
    sorted_runs(rest)
    prove identical(runs, [rows[..runs[0].size]] + rest.chunks_by(address_of))
    prove every row in runs[0] { row.address == rows[0].address }
    prove if rest.size > 0 { rows[0].address < rest[0].address }
    prove every row in rest { rows[0].address < row.address }
  }
}

proof fn has_own_rows(log: [Row], histories: [History], id: Int) {
  require are_histories_in(log, histories), 0 <= id < histories.size
  claim are_same_rows(histories[id].rows, rows_for(log, histories[id].address))
}

proof fn history_fits_same_rows(a: [Row], b: [Row], spells: [Spell], captures: [Fetch]) {
  require are_same_rows(a, b), is_history_of(a, spells, captures)
  claim is_history_of(b, spells, captures)

  timeline.spells_fit_same_rows(a, b, spells)
}

proof fn fetches_fit_same_rows(a: [Row], b: [Row], spells: [Spell], fetches: [Fetch]) {
  require are_same_rows(a, b), are_fetches_of(a, spells, fetches)
  claim are_fetches_of(b, spells, fetches)
}

spec fn is_link_for(link: Link, part: Int, row: Row) -> Bool {
  link.part == part
    and link.address == row.address
    and link.at == row.at
    and link.parent_fingerprint == row.parent_fingerprint
}

spec fn has_link(links: Map<Text, List<Link>>, part: Int, row: Row) -> Bool {
  if row.parent is some(parent) and is_under(row, parent) {
    links.get(parent) is some(own) and any link in own { is_link_for(link, part, row) }
  } else {
    true
  }
}

spec fn come_from(histories: [History], links: Map<Text, List<Link>>) -> Bool {
  every parent, own in links {
    every link in own {
      link.part < histories.size and any row in histories[link.part].rows {
        is_under(row, parent) and is_link_for(link, link.part, row)
      }
    }
  }
}

// Each row that names another address as its parent has a link there, and there are no others.
spec fn are_links_in(histories: [History], links: Map<Text, List<Link>>) -> Bool {
  opaque
  come_from(histories, links) and every part, history in histories {
    every row in history.rows { has_link(links, part, row) }
  }
}

spec fn differ_only_in_parts(a: [Resource], b: [Resource]) -> Bool {
  a.size == b.size and every id in 0..a.size {
    a[id].address == b[id].address
      and identical(a[id].spells, b[id].spells)
      and identical(a[id].captures, b[id].captures)
      and identical(a[id].fetches, b[id].fetches)
  }
}

spec fn has_linked_parts(resource: Resource, links: Map<Text, List<Link>>, credit: Credit) -> Bool {
  if links.get(resource.address) is some(own) {
    are_all_parts_of(resource.spells, own, credit, resource.parts)
  } else {
    resource.parts.is_empty()
  }
}

proof fn marks_keep_links(
  histories: [History],
  before: Map<Text, List<Link>>,
  after: Map<Text, List<Link>>,
) {
  require are_links_in(histories, before), are_same_but_for_marks(before, after)
  claim are_links_in(histories, after)
}

proof fn parts_are_from_log(
  log: [Row],
  credit: Credit,
  histories: [History],
  links: Map<Text, List<Link>>,
  bare: [Resource],
  resources: [Resource],
) {
  require are_histories_in(log, histories), are_links_in(histories, links)
  require are_resources_of(log, bare), differ_only_in_parts(resources, bare)
  require bare.size == histories.size,
    every id, resource in bare { resource.address == histories[id].address }
  require every resource in bare { has_its_hops_marked(log, resource, links) }
  require every resource in resources { has_linked_parts(resource, links, credit) }
  claim are_resources_of(log, resources)
  claim every resource in resources { has_its_parts(log, credit, resources, resource) }

  prove every resource in resources { has_its_parts(log, credit, resources, resource) } by {
    own: [Link] = if links.get(resource.address) is some(found) { found } else { [] }
    prove are_links_to(log, resources, resource.address, own)
    links_give_parts(log, credit, resources, resource, own)
  }
}

// The links are those of the rows that name this parent.
spec fn are_links_to(log: [Row], resources: [Resource], parent: Text, links: [Link]) -> Bool {
  (every row in log {
    if is_under(row, parent) {
      any link in links { is_row_of(resources, link, row) }
    }
  })
    and every link in links {
      any row in log { is_under(row, parent) and is_row_of(resources, link, row) }
    }
}

spec fn is_row_of(resources: [Resource], link: Link, row: Row) -> Bool {
  link.part < resources.size
    and resources[link.part].address == row.address
    and is_link_for(link, link.part, row)
}

proof fn links_give_parts(
  log: [Row],
  credit: Credit,
  resources: [Resource],
  resource: Resource,
  links: [Link],
) {
  require are_links_to(log, resources, resource.address, links),
    are_marked(log, resource.spells, links)
  require are_all_parts_of(resource.spells, links, credit, resource.parts)
  claim has_its_parts(log, credit, resources, resource)

  downloads = downloads_in(resource.spells)
  kept = download_links(links)
  prove every row in log {
    every version: Version {
      if is_part_of(log, row, resource, version, credit) {
        any link in kept {
          is_row_of(resources, link, row)
            and counts_for(downloads, version, link.at, link.parent_fingerprint, credit)
        }
      }
    }
  }

  prove every spell in downloads {
    if is_linked(downloads, spell.version, kept, credit) {
      any row in log { is_part_of(log, row, resource, spell.version, credit) }
    }
  }

  prove every version, found in resource.parts {
    every id in found.ids {
      any link in links { link.part == id }
    }
  } by {
    prove has_part(resource.parts, version, id)
  }
}
