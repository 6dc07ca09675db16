// The terms in which claims say which rows are hops.
part of hops

// The row is under a redirect, and is for its target or for an address that this leads to.
pub spec fn is_hop(
  log: [Row],
  spells: [Spell],
  address: Str,
  at: Int,
  parent_fingerprint: Text?,
) -> Bool {
  opaque
  any target: Text {
    is_under_redirect(spells, target, at, parent_fingerprint) and reaches(log, target, address)
  }
}

// Just the links that are hops are marked so.
pub spec fn are_marked(log: [Row], spells: [Spell], links: [Link]) -> Bool {
  every link in links {
    link.is_hop == is_hop(log, spells, link.address, link.at, link.parent_fingerprint)
  }
}

pub spec fn has_its_hops_marked(
  log: [Row],
  resource: Resource,
  links: Map<Text, List<Link>>,
) -> Bool {
  if links.get(resource.address) is some(own) {
    are_marked(log, resource.spells, own)
  } else {
    true
  }
}

pub spec fn are_same_but_for_marks(a: Map<Text, List<Link>>, b: Map<Text, List<Link>>) -> Bool {
  every parent: Text {
    if a.get(parent) is some(before) {
      b.get(parent) is some(after) and after.size == before.size and every index, link in before {
        after[index] == Link { ..link, is_hop: after[index].is_hop }
      }
    } else {
      not b.has(parent)
    }
  }
}

// There's a pair for the target of each redirect and each of its parts.
spec fn has_each_route(pairs: [(Str, Str)], spells: [Spell], links: [Link]) -> Bool {
  every link in links {
    every target: Text {
      if is_redirect_part(spells, target, link) {
        any pair in pairs { pair.0 == target and pair.1 == link.address }
      }
    }
  }
}
