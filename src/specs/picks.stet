// The terms of the claims about picks.
part of picks

// Every part of the version that was picked is picked too.
pub spec fn has_parts_of(archive: Archive, picks: [Pick], pick: Pick) -> Bool {
  if pick.spell is some(index)
      and archive.resources.get(pick.id) is some(resource)
      and resource.spells.get(index) is some(spell)
      and resource.parts.get(spell.version) is some(parts) {
    every part in parts.ids {
      any other in picks { other.id == part }
    }
  } else {
    true
  }
}

pub spec fn has_target_of(archive: Archive, picks: [Pick], pick: Pick) -> Bool {
  if target_in(archive, pick) is some(target) {
    any other in picks { archive.resources.get(other.id)?.address == target }
  } else {
    true
  }
}

pub spec fn are_distinct(picks: [Pick]) -> Bool {
  every j in 0..picks.size {
    every i in 0..j { picks[i].id != picks[j].id }
  }
}

// The part is left without content only if it has no spells.
spec fn is_filled(archive: Archive, pick: Pick) -> Bool {
  archive.resources.get(pick.id) is some(resource)
    and (pick.spell is not none
      or resource.spells.is_empty()
      or not are_possible_in_turn(resource.spells))
}

// An address in the page's chain has the chain's own pick, and any other has content if it can.
pub spec fn is_held_or_filled(archive: Archive, chain: [Hop], pick: Pick) -> Bool {
  (every hop in chain { hop.pick.id != pick.id or hop.pick == pick })
    and (is_filled(archive, pick) or any hop in chain { hop.pick == pick })
}

// No address is picked twice, and the set has just those that are picked.
spec fn are_listed_once(picks: [Pick], picked: Set<Id>) -> Bool {
  are_distinct(picks) and (every pick in picks { picked.has(pick.id) }) and every id in picked {
    any pick in picks { pick.id == id }
  }
}

// The map has each of the chain's picks, and any others have a spell.
spec fn is_settled_for(chain: [Hop], settled: Map<Id, Pick>) -> Bool {
  (every hop in chain { settled.get(hop.pick.id) == hop.pick }) and every id, pick in settled {
    pick.id == id and (pick.spell is not none or any hop in chain { hop.pick == pick })
  }
}
