// Why the steps that gather a version's parts give it the ones that count for it.
part of parts

proof fn redirects_change_nothing(
  downloads: [Spell],
  links: [Link],
  credit: Credit,
  before: Map<Version, Parts>,
  after: Map<Version, Parts>,
) {
  require every spell in downloads { spell.version is :content(_) }
  require are_parts_of(downloads, links, credit, before), differ_only_in_redirects(before, after)
  claim are_parts_of(downloads, links, credit, after)
}

proof fn parts_are_credited(
  spells: [Spell],
  links: [Link],
  credit: Credit,
  versions: [Version],
  own: Map<Version, Set<Id>>,
  borrowed: Map<Version, Set<Id>>,
  common: Set<Id>,
  parts: Map<Version, Parts>,
) {
  require versions.size == spells.size, every k, spell in spells { versions[k] == spell.version }
  require are_own_parts(spells, links, own)
  require has_borrowed_both_ways(versions, own, borrowed), is_drawn_from(own, borrowed)
  require every id: Id {
    common.has(id)
      == (credit is :every_version
        and any link in links { link.part == id and link.parent_fingerprint is none })
  }

  require every version in versions { has_combined(version, own, borrowed, common, parts) }
  require every version, _ in parts { versions.has(version) }
  claim are_parts_of(spells, links, credit, parts)
  claim are_parts_of(spells, links, :last_fetched, parts)

  prove every version: Version {
    every id: Id {
      if holds(own, version, id) or holds(borrowed, version, id) or common.has(id) {
        any link in links { link.part == id }
      }
    }
  }

  // This splits the claim in two, which keeps its proof quick.
  prove every version, found in parts {
    every id in found.ids { has_part(parts, version, id) }
  }

  prove every _, found in parts {
    every id in found.ids {
      any link in links { link.part == id }
    }
  }

  prove every i in 0..spells.size {
    every j in 0..spells.size {
      if every k in 0..spells.size { not (is_on_the_way(k, i, j) and own.has(versions[k])) } {
        every id: Id {
          if holds(own, versions[j], id) { has_part(parts, versions[i], id) }
        }
      }
    }
  }

  prove are_parts_of(spells, links, :last_fetched, parts)

  if credit is :every_version { holds_for_every_version(spells, links, parts) }
}

// If any link counts for every version then each has parts of its own, and otherwise the two ways
// of crediting are the same.
proof fn holds_for_every_version(spells: [Spell], links: [Link], parts: Map<Version, Parts>) {
  require are_parts_of(spells, links, :last_fetched, parts)
  require every spell in spells {
    every link in links {
      if link.parent_fingerprint is none { has_part(parts, spell.version, link.part) }
    }
  }

  claim are_parts_of(spells, links, :every_version, parts)

  prove every spell in spells {
    if is_linked(spells, spell.version, links, :last_fetched) {
      is_linked(spells, spell.version, links, :every_version)
    }
  }
}

pub proof fn downloads_are_in_order(spells: [Spell]) {
  require are_in_order(spells)
  claim are_in_order(downloads_in(spells))
}
