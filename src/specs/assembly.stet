// What makes an assembly sound.
part of assembly

// The map has each pick that's a redirect, with the id of its target, and nothing else.
pub spec fn are_targets_of(archive: Archive, picks: [Pick], targets: Map<Id, Id>) -> Bool {
  (every pick in picks { target_in(archive, pick) is none or targets.has(pick.id) })
    and every id, next in targets {
      archive.resources.get(next) is some(resource) and any pick in picks {
        pick.id == id and target_in(archive, pick) == resource.address
      }
    }
}

// Each pick that's called looped redirects to another. If none is, every chain comes to an end.
pub spec fn has_its_loops(archive: Archive, assembly: Assembly, targets: Map<Id, Id>) -> Bool {
  are_targets_of(archive, assembly.picks, targets)
    and (every id in assembly.looped {
      targets.get(id) is some(next) and assembly.looped.has(next)
    })
    and if assembly.looped.is_empty() {
      every id, _ in targets { has_way_out(targets, id) }
    }
}

pub spec fn is_known_during(archive: Archive, pick: Pick, span: Span) -> Bool {
  pick.spell is some(index)
    and archive.resources.get(pick.id) is some(resource)
    and resource.spells.get(index) is some(spell)
    and any known in spell.known { known.from <= span.from and span.to <= known.to }
}

spec fn is_possible_at(archive: Archive, pick: Pick, at: Int) -> Bool {
  pick.spell is some(index)
    and archive.resources.get(pick.id) is some(resource)
    and resource.spells.get(index) is some(spell)
    and spell.possible.from <= at <= spell.possible.to
}

// It has the page as it was fetched and all of its parts. It's incomplete just when one of those
// has no content, and consistent only for a time in which every one is known to have been live.
// It's possible only for a time in which none is ruled out, and mismatched only if there's none.
pub spec fn is_sound(archive: Archive, page: Id, assembly: Assembly) -> Bool {
  assembly.picks.size > 0
    and assembly.picks[0].id == page
    and assembly.picks[0].spell == assembly.capture.spell
    and are_distinct(assembly.picks)
    and (any targets: Map<Id, Id> { has_its_loops(archive, assembly, targets) })
    and is_chain(archive, page, assembly.capture, assembly.chain)
    and (every pick in assembly.picks { has_parts_of(archive, assembly.picks, pick) })
    and (every pick in assembly.picks { has_target_of(archive, assembly.picks, pick) })
    and (every pick in assembly.picks { is_held_or_filled(archive, assembly.chain, pick) })
    and (if assembly.verdict is :possible(span) {
      every pick in assembly.picks {
        is_possible_at(archive, pick, span.from) and is_possible_at(archive, pick, span.to)
      }
    })
    and (if assembly.verdict is :mismatched {
      every at: Time {
        any pick in assembly.picks { not is_possible_at(archive, pick, at) }
      }
    })
    and (assembly.verdict is :incomplete)
      == (any pick in assembly.picks { pick.spell is none or assembly.looped.has(pick.id) })
    and if assembly.verdict is :consistent(span) {
      every pick in assembly.picks { is_known_during(archive, pick, span) }
    }
}
