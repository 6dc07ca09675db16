// Puts a capture together, once its chain and its moment have been chosen, and labels it.
part specs/assembly

import ./archive { Archive, Fetch, Id, Pick }
import ./chains { Hop, has_way_out, is_chain, target_in }
import ./picks { Picker, are_distinct, has_parts_of, has_target_of, is_held_or_filled }
import ./spans { Span }
import ./timeline { Spell }
import ./times { Time }
import ./verdict { Evidence, Verdict }

pub data Assembly {
  capture: Fetch,
  moment: Time,       // The moment that the parts were picked for.
  picks: List<Pick>,  // The page comes first, and each address appears once.
  chain: List<Hop>,   // The page, and the targets that it leads to.
  looped: Set<Id>,    // These were picked as redirects that go round in a loop.
  verdict: Verdict,
}

pub fn Assembly.of(
  picker: Picker,
  capture: Fetch,
  take chain: List<Hop>,
  moment: Time,
) -> Assembly {
  proved require chain.size > 0 and is_chain(picker.archive, chain[0].pick.id, capture, chain)
  claim is_sound(picker.archive, (old chain)[0].pick.id, result) and result.capture == capture

  archive = picker.archive
  picks = picker.pick_all(chain, moment)
  targets = targets_of(archive, picks)
  looped = chains.in_loops(targets)
  evidence = picks.map(pick => if looped.has(pick.id) {
    none
  } else {
    evidence_for(try archive.spell_of(pick), moment)
  })

  assembly = Assembly { capture, moment, picks, chain, looped, verdict: verdict.judge(evidence) }
  prove has_its_loops(archive, assembly, targets)
  assembly
}

fn targets_of(archive: Archive, picks: [Pick]) -> Map<Id, Id> {
  claim are_targets_of(archive, picks, result)

  var targets = Map<Id, Id>()
  for pick in picks {
    spell = archive.spell_of(pick) else continue
    if archive.target_of(spell) is some(target) { targets[pick.id] = target }
  }

  targets
}

pub fn evidence_for(spell: Spell, moment: Time) -> Evidence {
  Evidence { known: spans.closest(spell.known, moment), possible: spell.possible }
}
