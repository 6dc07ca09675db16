// The terms in which claims say which parts a version has.
part of parts

// No spell began after this one and by `at`. If none had begun by then, this one is the first.
pub spec fn is_latest(spells: [Spell], spell: Spell, at: Int) -> Bool {
  every other in spells {
    not spell.seen[0] < other.seen[0] <= at
      and (spell.seen[0] <= at or spell.seen[0] <= other.seen[0])
  }
}

// Whether a part that was fetched at `at` counts for this version of its parent.
pub spec fn counts_for(
  spells: [Spell],
  version: Version,
  at: Int,
  parent_fingerprint: Text?,
  credit: Credit,
) -> Bool {
  opaque
  if parent_fingerprint is some(given) { return version == :content(given) }
  any spell in spells {
    spell.version == version and (credit is :every_version or is_latest(spells, spell, at))
  }
}

pub spec fn has_part(parts: Map<Version, Parts>, version: Version, part: Int) -> Bool {
  parts.get(version) is some(found) and any id in found.ids { id == part }
}

// `at` is on the way from `from` to `to`, and short of `to`.
pub spec fn is_on_the_way(at: Int, from: Int, to: Int) -> Bool {
  from <= at < to or to < at <= from
}

pub spec fn is_linked(spells: [Spell], version: Version, links: [Link], credit: Credit) -> Bool {
  any link in links {
    counts_for(spells, version, link.at, link.parent_fingerprint, credit)
  }
}

// Each version has the parts that count for it (i == j), or failing any, those of the nearest
// version on each side that has some. Every part of a download comes from a link.
pub spec fn are_parts_of(
  spells: [Spell],
  links: [Link],
  credit: Credit,
  parts: Map<Version, Parts>,
) -> Bool {
  opaque
  (every i in 0..spells.size {
    every j in 0..spells.size {
      if every k in 0..spells.size {
        not (is_on_the_way(k, i, j) and is_linked(spells, spells[k].version, links, credit))
      } {
        every link in links {
          if counts_for(spells, spells[j].version, link.at, link.parent_fingerprint, credit) {
            has_part(parts, spells[i].version, link.part)
          }
        }
      }
    }
  })
    and every version, found in parts {
      every id in found.ids {
        version is :redirect(_) or any link in links { link.part == id }
      }
    }
}

pub spec fn downloads_in(spells: [Spell]) -> [Spell] {
  spells.filter(spell => spell.version is :content(_))
}

// A row without a parent's fingerprint, fetched at `at`, is under this redirect.
pub spec fn is_under_redirect(
  spells: [Spell],
  target: Str,
  at: Int,
  parent_fingerprint: Text?,
) -> Bool {
  opaque
  parent_fingerprint is none and any spell in spells {
    spell.version is :redirect(own) and own == target and is_latest(spells, spell, at)
  }
}

// The links that count for the parent's downloads: all but those for the hops of its redirects.
pub spec fn download_links(links: [Link]) -> [Link] { links.filter(link => not link.is_hop) }

// The downloads have their parts, as if there were no redirects. A redirect has just the parts that
// are under it, apart from its target.
pub spec fn are_all_parts_of(
  spells: [Spell],
  links: [Link],
  credit: Credit,
  parts: Map<Version, Parts>,
) -> Bool {
  are_parts_of(downloads_in(spells), download_links(links), credit, parts) and every target: Text {
    every id: Id {
      has_part(parts, :redirect(target), id)
        == any link in links { link.part == id and is_redirect_part(spells, target, link) }
    }
  }
}

pub spec fn is_redirect_part(spells: [Spell], target: Text, link: Link) -> Bool {
  link.address != target and is_under_redirect(spells, target, link.at, link.parent_fingerprint)
}

// The rest are only used to prove those.

spec fn differ_only_in_redirects(a: Map<Version, Parts>, b: Map<Version, Parts>) -> Bool {
  every version: Version { version is :redirect(_) or a.get(version) == b.get(version) }
}

spec fn are_under_redirects(spells: [Spell], links: [Link], parts: Map<Version, Set<Id>>) -> Bool {
  every target: Text {
    every id: Id {
      holds(parts, :redirect(target), id)
        == any link in links { link.part == id and is_redirect_part(spells, target, link) }
    }
  }
}

spec fn holds(sets: Map<Version, Set<Id>>, version: Version, part: Id) -> Bool {
  sets.get(version) is some(ids) and ids.has(part)
}

// The sets for the chosen versions have gained the added parts, and nothing else has changed.
spec fn has_gained(
  before: Map<Version, Set<Id>>,
  after: Map<Version, Set<Id>>,
  is_chosen: fn(Version) -> Bool,
  is_added: fn(Id) -> Bool,
) -> Bool {
  every version: Version {
    after.has(version) == (before.has(version) or is_chosen(version)) and every id: Id {
      holds(after, version, id)
        == (holds(before, version, id) or (is_chosen(version) and is_added(id)))
    }
  }
}

spec fn has_version(spells: [Spell], version: Version) -> Bool {
  any spell in spells { spell.version == version }
}

spec fn is_drawn_from(own: Map<Version, Set<Id>>, borrowed: Map<Version, Set<Id>>) -> Bool {
  every _, ids in borrowed {
    every id in ids {
      any _, lent in own { lent.has(id) }
    }
  }
}

// Each version has the parts that count for it, and only those that links name.
spec fn are_own_parts(spells: [Spell], links: [Link], own: Map<Version, Set<Id>>) -> Bool {
  (every link in links {
    every version: Version {
      if counts_for(spells, version, link.at, link.parent_fingerprint, :last_fetched) {
        holds(own, version, link.part)
      }
    }
  })
    and (every version, _ in own { is_linked(spells, version, links, :last_fetched) })
    and every version: Version {
      every id: Id {
        if holds(own, version, id) {
          any link in links { link.part == id }
        }
      }
    }
}

// A version without parts of its own has those of the nearest on each side that has some.
spec fn has_borrowed_both_ways(
  versions: [Version],
  own: Map<Version, Set<Id>>,
  borrowed: Map<Version, Set<Id>>,
) -> Bool {
  every i in 0..versions.size {
    every j in 0..versions.size {
      if i != j and every k in 0..versions.size {
        not (is_on_the_way(k, i, j) and own.has(versions[k]))
      } {
        every id: Id {
          if holds(own, versions[j], id) { holds(borrowed, versions[i], id) }
        }
      }
    }
  }
}

// The same, for the first `count` versions and the earlier side.
spec fn has_borrowed_from_previous(
  versions: [Version],
  count: Int,
  own: Map<Version, Set<Id>>,
  borrowed: Map<Version, Set<Id>>,
) -> Bool {
  every i in 0..min(count, versions.size) {
    every j in 0..i {
      if every k in j + 1..i + 1 { not own.has(versions[k]) } {
        every id: Id {
          if holds(own, versions[j], id) { holds(borrowed, versions[i], id) }
        }
      }
    }
  }
}

// The version has its own parts, or failing any those that it borrows, and the `common` ones.
spec fn has_combined(
  version: Version,
  own: Map<Version, Set<Id>>,
  borrowed: Map<Version, Set<Id>>,
  common: Set<Id>,
  parts: Map<Version, Parts>,
) -> Bool {
  every id: Id {
    has_part(parts, version, id)
      == (holds(if own.has(version) { own } else { borrowed }, version, id) or common.has(id))
  }
}
