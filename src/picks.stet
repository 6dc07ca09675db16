// Picks a version of every part of a page, for one moment.
part specs/picks

import ./archive { Archive, Id, Pick, Resource }
import ./availability { Availability, Standard }
import ./chains { Hop, passes_each_once, target_in }
import ./spans
import ./timeline { Spell, are_possible_in_turn }
import ./times { Time }

pub type Picker {
  pub readonly archive: read Archive,
  pub readonly availabilities: List<Availability>,  // There's one for each Standard, in its order.
}

pub fn Picker.new(archive: Archive) -> Picker {
  claim identical(result.archive, archive)

  Picker {
    archive,
    availabilities: Standard.all.map(standard => Availability.of(archive, standard)),
  }
}

// The version that's picked for a style sheet or a frame decides which further parts are needed.
pub fn Picker.pick_all(self, chain: [Hop], moment: Time) -> List<Pick> {
  proved require passes_each_once(chain)
  claim result.size > 0 and result[0] == chain[0].pick and are_distinct(result)
  claim every pick in result { has_parts_of(@archive, result, pick) }
  claim every pick in result { has_target_of(@archive, result, pick) }
  claim every pick in result { is_held_or_filled(@archive, chain, pick) }

  var picks: List<Pick> = [chain[0].pick], picked = Set.of([chain[0].pick.id])

  // There's no choice for the addresses in the page's chain, or in one that a part has begun.
  var settled = Map.of(chain, hop => (hop.pick.id, hop.pick)), done = 0
  while done < picks.size {
    invariant picks[0] == chain[0].pick and are_listed_once(picks, picked)
    invariant is_settled_for(chain, settled)
    invariant every pick in picks { is_held_or_filled(@archive, chain, pick) }

    // The picks are also the queue: those before `done` have had their parts added.
    invariant every pick in picks[..done] { has_parts_of(@archive, picks, pick) }
    invariant every pick in picks[..done] { has_target_of(@archive, picks, pick) }

    spec before = picks
    needs = needs_of(@archive, picks[done])
    for index, id in needs {
      invariant are_listed_once(picks, picked) and is_settled_for(chain, settled)
      invariant every pick in picks { is_held_or_filled(@archive, chain, pick) }
      invariant before.size <= picks.size and every i, pick in before { picks[i] == pick }
      invariant every earlier in needs[..index] { picked.has(earlier) }

      if picked.has(id) { continue }
      picked.add(id)
      pick = @pick_one(id, moment, edit settled)
      prove is_held_or_filled(@archive, chain, pick)
      picks.push(pick)
    }

    prove every pick in before { picks.has(pick) }
    done += 1
  }

  picks
}

// Redirects that are each whole could still lead to each other, so picking one settles the rest of
// its chain, as far as an address that's already settled.
fn Picker.pick_one(self, id: Id, moment: Time, edit settled: Map<Id, Pick>) -> Pick {
  claim id < @archive.resources.size
  claim if (old settled).get(id) is some(pick) {
    result == pick
  } else {
    result.id == id and is_filled(@archive, result)
  }

  claim every key, pick in old settled { settled.get(key) == pick }
  claim every key, pick in settled {
    (old settled).has(key) or (pick.id == key and pick.spell is not none)
  }

  resource = @archive.resources[id]
  if settled.get(id) is some(pick) { return pick }
  best = Pick { id, spell: @best_spell(resource, moment) }
  spell = @archive.spell_of(best) else return best
  if spell.version is :content(_) { return best }
  standard = @strictest_met(resource, spell, moment) else return best

  chain = chains.search(
    @archive,
    @whole_hops(id, standard, moment),
    (_, target) => if target is some(next) { settled.has(next) } else { true },
    (target, _) => @whole_hops(target, standard, moment),
  ) else panic("a redirect that's whole leads to a download")

  for hop in chain { _ = settled.get_or_insert(hop.pick.id, hop.pick) }
  Pick { id, spell: chain[0].pick.spell }
}

fn Picker.best_spell(self, resource: Resource, moment: Time) -> Size? {
  claim result is not none
    or resource.spells.is_empty()
    or not are_possible_in_turn(resource.spells)

  (first, near) = spells_near(resource, moment)
  if near.size == 1 { return first }
  first + try near.find_min_by(spell => @rank(resource, spell, moment))
}

// The spells that were whole by this standard, with the best first.
fn Picker.whole_hops(self, id: Id, standard: Standard, moment: Time) -> List<Hop> {
  resource = @archive.resources[id]
  (first, near) = spells_near(resource, moment)
  List
    .filled_by(near.size, offset => offset)
    .filter(offset => {
      needs = @archive.needs_of(resource, near[offset])
      @availabilities[Int(standard)].is_whole(near[offset], needs, moment)
    })
    .sorted_by(offset => @rank(resource, near[offset], moment))
    .map(offset => Hop { pick: Pick { id, spell: first + offset } })
}

// Only the spells that are possible at this moment can be best, or else one on either side. Returns
// those, after the position of the first.
fn spells_near(resource: Resource, moment: Time) -> (Size, [Spell]) {
  claim result.1.size > 0 or resource.spells.is_empty() or not are_possible_in_turn(resource.spells)

  first = max(resource.spells.partition_point(spell => spell.possible.to < moment) - 1, 0)
  end = resource.spells.partition_point(spell => spell.possible.from <= moment) + 1
  (first, resource.spells[first..].first_items(end - first))
}

// The best spell has the least.
fn Picker.rank(self, resource: Resource, spell: Spell, moment: Time) -> (Int, Bool, Int) {
  (
    @strictest_met(resource, spell, moment).map(standard => Int(standard)) else Standard.all.size,
    not spell.possible.has(moment),
    spans.closest(spell.known, moment).distance(moment),
  )
}

// The strictest standard by which the spell was whole at this moment.
fn Picker.strictest_met(self, resource: Resource, spell: Spell, moment: Time) -> Standard? {
  needs = @archive.needs_of(resource, spell)
  @availabilities.first_where(availability => availability.is_whole(spell, needs, moment))?.standard
}

// The pick's parts and its target.
fn needs_of(archive: Archive, pick: Pick) -> List<Id> {
  claim if pick.spell is some(index)
      and archive.resources[pick.id].parts.get(archive.resources[pick.id].spells[index].version)
        is some(parts) {
    every part in parts.ids { result.has(part) }
  }

  claim if target_in(archive, pick) is some(target) {
    any id in result { archive.resources.get(id)?.address == target }
  }

  archive.needs_of(archive.resources[pick.id], archive.spell_of(pick) else return [])
}
