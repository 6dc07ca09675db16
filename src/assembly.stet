// Picks a version of every part for each capture of a page.
import ./archive { Archive, Fetch, Id, Pick, Resource }
import ./availability { Availability, Standard }
import ./chains { Hop, has_way_out, is_chain, passes_each_once, target_in }
import ./spans { Span }
import ./ties
import ./timeline { Spell, are_possible_in_turn }
import ./times { Time }
import ./verdict { Evidence, Verdict }

// A capture, and the moment to pick its parts for.
pub data Plan { capture: Fetch, moment: Time }

pub data Assembly {
  capture: Fetch,
  moment: Time,       // The moment that the parts were picked for.
  picks: List<Pick>,  // The page comes first, and each address appears once.
  chain: List<Hop>,   // The page, and the targets that it leads to.
  looped: Set<Id>,    // These were picked as redirects that go round in a loop.
  verdict: Verdict,
}

// Every part of the version that was picked is picked too.
pub spec fn has_parts_of(archive: Archive, picks: [Pick], pick: Pick) -> Bool {
  if pick.spell is some(index)
      and archive.resources.get(pick.id) is some(resource)
      and resource.spells.get(index) is some(spell)
      and resource.parts.get(spell.version) is some(parts) {
    every part in parts.ids {
      any other in picks { other.id == part }
    }
  } else {
    true
  }
}

pub spec fn has_target_of(archive: Archive, picks: [Pick], pick: Pick) -> Bool {
  if target_in(archive, pick) is some(target) {
    any other in picks { archive.resources.get(other.id)?.address == target }
  } else {
    true
  }
}

// The map has each pick that's a redirect, with the id of its target, and nothing else.
pub spec fn are_targets_of(archive: Archive, picks: [Pick], targets: Map<Id, Id>) -> Bool {
  (every pick in picks { target_in(archive, pick) is none or targets.has(pick.id) })
    and every id, next in targets {
      archive.resources.get(next) is some(resource) and any pick in picks {
        pick.id == id and target_in(archive, pick) == resource.address
      }
    }
}

// Each pick that's called looped redirects to another. If none is, every chain comes to an end.
pub spec fn has_its_loops(archive: Archive, assembly: Assembly, targets: Map<Id, Id>) -> Bool {
  are_targets_of(archive, assembly.picks, targets)
    and (every id in assembly.looped {
      targets.get(id) is some(next) and assembly.looped.has(next)
    })
    and if assembly.looped.is_empty() {
      every id, _ in targets { has_way_out(targets, id) }
    }
}

pub spec fn are_distinct(picks: [Pick]) -> Bool {
  every j in 0..picks.size {
    every i in 0..j { picks[i].id != picks[j].id }
  }
}

pub spec fn is_known_during(archive: Archive, pick: Pick, span: Span) -> Bool {
  pick.spell is some(index)
    and archive.resources.get(pick.id) is some(resource)
    and resource.spells.get(index) is some(spell)
    and any known in spell.known { known.from <= span.from and span.to <= known.to }
}

spec fn is_possible_at(archive: Archive, pick: Pick, at: Int) -> Bool {
  pick.spell is some(index)
    and archive.resources.get(pick.id) is some(resource)
    and resource.spells.get(index) is some(spell)
    and spell.possible.from <= at <= spell.possible.to
}

// The part is left without content only if it has no spells.
spec fn is_filled(archive: Archive, pick: Pick) -> Bool {
  archive.resources.get(pick.id) is some(resource)
    and (pick.spell is not none
      or resource.spells.is_empty()
      or not are_possible_in_turn(resource.spells))
}

// An address in the page's chain has the chain's own pick, and any other has content if it can.
spec fn is_held_or_filled(archive: Archive, chain: [Hop], pick: Pick) -> Bool {
  (every hop in chain { hop.pick.id != pick.id or hop.pick == pick })
    and (is_filled(archive, pick) or any hop in chain { hop.pick == pick })
}

// It has the page as it was fetched and all of its parts. It's incomplete just when one of those
// has no content, and consistent only for a time in which every one is known to have been live.
// It's possible only for a time in which none is ruled out, and mismatched only if there's none.
pub spec fn is_sound(archive: Archive, page: Id, assembly: Assembly) -> Bool {
  assembly.picks.size > 0
    and assembly.picks[0].id == page
    and assembly.picks[0].spell == assembly.capture.spell
    and are_distinct(assembly.picks)
    and (any targets: Map<Id, Id> { has_its_loops(archive, assembly, targets) })
    and is_chain(archive, page, assembly.capture, assembly.chain)
    and (every pick in assembly.picks { has_parts_of(archive, assembly.picks, pick) })
    and (every pick in assembly.picks { has_target_of(archive, assembly.picks, pick) })
    and (every pick in assembly.picks { is_held_or_filled(archive, assembly.chain, pick) })
    and (if assembly.verdict is :possible(span) {
      every pick in assembly.picks {
        is_possible_at(archive, pick, span.from) and is_possible_at(archive, pick, span.to)
      }
    })
    and (if assembly.verdict is :mismatched {
      every at: Time {
        any pick in assembly.picks { not is_possible_at(archive, pick, at) }
      }
    })
    and (assembly.verdict is :incomplete)
      == (any pick in assembly.picks { pick.spell is none or assembly.looped.has(pick.id) })
    and if assembly.verdict is :consistent(span) {
      every pick in assembly.picks { is_known_during(archive, pick, span) }
    }
}

pub type Assembler {
  pub readonly archive: read Archive,
  availabilities: List<Availability>,  // There's one for each Standard, in its order.
}

pub fn Assembler.new(archive: Archive) -> Assembler {
  claim identical(result.archive, archive)

  Assembler {
    archive,
    availabilities: Standard.all.map(standard => Availability.of(archive, standard)),
  }
}

// Plans each capture of this page, in order of time. They're assembled one by one, since holding
// them all would take captures times parts of memory.
pub fn Assembler.plan_page(self, id: Id) -> List<Plan> {
  // Each capture is planned, and nothing else is.
  claim every capture in @archive.resources[id].captures {
    any plan in result { plan.capture == capture }
  }

  claim every plan in result { @archive.resources[id].captures.has(plan.capture) }

  page = @archive.resources[id]
  var plans = List<Plan>()
  by_chain = page.captures.group_by(capture => picks_in(@chain_of(id, capture)))
  for held, captures in by_chain {
    invariant every capture in page.captures {
      _rest.has(picks_in(@chain_of(id, capture))) or any plan in plans { plan.capture == capture }
    }

    prove every capture in page.captures {
      if picks_in(@chain_of(id, capture)) == held { captures.has(capture) }
    }

    spec before = plans
    fetches: List<Time> = captures.map(capture => capture.at)
    moments = @best_moments(held, fetches) else fetches
    for index, capture in captures { plans.push(Plan { capture, moment: moments[index] }) }
    prove every index, capture in captures { plans[before.size + index].capture == capture }
  }

  plans.sort_by(plan => plan.capture.order())
  plans
}

// A page's chain isn't chosen, except among a target's fetches in one second.
fn Assembler.chain_of(self, page: Id, capture: Fetch) -> List<Hop> {
  claim is_chain(@archive, page, capture, result)

  chain = chains.follow(@archive, page, capture, [])
  if not chains.has_tie(@archive, chain) { return chain }

  chains.follow(@archive, page, capture, @best_chain(page, capture) else return chain)
}

// A chain that would be consistent is best, then one that would be possible, and then mismatched.
fn Assembler.best_chain(self, page: Id, capture: Fetch) -> List<Hop>? {
  for availability in @availabilities {
    if ties.closest_chain(@archive, availability, page, capture) is some(chain) { return chain }
  }

  ties.first_chain(
    @archive,
    page,
    capture,
    (resource, spell) => not lacks_a_part(@archive, resource, spell),
    hops => {
      tried = chains.follow(@archive, page, capture, hops)
      @assemble_chain(tried, Plan { capture, moment: capture.at }).verdict is not :incomplete
    },
  )
}

fn lacks_a_part(archive: Archive, resource: Resource, spell: Spell) -> Bool {
  resource.parts_of(spell).any(id => archive.resources[id].spells.is_empty())
}

fn picks_in(chain: [Hop]) -> List<Pick> { chain.map(hop => hop.pick) }

// A moment when everything is known to have been live is best, and then one when it may have been.
// With neither, the parts are matched to the fetch itself.
fn Assembler.best_moments(self, held: [Pick], fetches: [Time]) -> List<Time>? {
  var spells = List<read Spell>(), parts = List<Id>()
  for index, pick in held {
    resource = @archive.resources[pick.id]
    spell = resource.spells[try pick.spell]
    if index == held.size - 1 and spell.version is :redirect(_) { return none }
    spells.push(spell)
    parts.extend(resource.parts_of(spell))
  }

  for availability in @availabilities {
    if availability.closest_moments(spells, parts, fetches) is some(moments) { return moments }
  }

  none
}

pub fn Assembler.assemble(self, page: Id, plan: Plan) -> Assembly {
  claim is_sound(@archive, page, result) and result.capture == plan.capture

  @assemble_chain(@chain_of(page, plan.capture), plan)
}

fn Assembler.assemble_chain(self, take chain: List<Hop>, plan: Plan) -> Assembly {
  proved require chain.size > 0 and is_chain(@archive, chain[0].pick.id, plan.capture, chain)
  claim is_sound(@archive, (old chain)[0].pick.id, result) and result.capture == plan.capture

  Plan { capture, moment } = plan
  picks = @pick_all(chain, moment)
  targets = targets_of(@archive, picks)
  looped = chains.in_loops(targets)
  evidence =
    picks.map(pick => if looped.has(pick.id) { none } else { evidence_for(@archive, pick, moment) })
  assembly = Assembly { capture, moment, picks, chain, looped, verdict: verdict.judge(evidence) }
  prove has_its_loops(@archive, assembly, targets)
  assembly
}

fn targets_of(archive: Archive, picks: [Pick]) -> Map<Id, Id> {
  claim are_targets_of(archive, picks, result)

  var targets = Map<Id, Id>()
  for pick in picks {
    spell = archive.spell_of(pick) else continue
    if archive.target_of(spell) is some(target) { targets[pick.id] = target }
  }

  targets
}

// The version that's picked for a style sheet or a frame decides which further parts are needed.
fn Assembler.pick_all(self, chain: [Hop], moment: Time) -> List<Pick> {
  proved require passes_each_once(chain)
  claim result.size > 0 and result[0] == chain[0].pick and are_distinct(result)
  claim every pick in result { has_parts_of(@archive, result, pick) }
  claim every pick in result { has_target_of(@archive, result, pick) }
  claim every pick in result { is_held_or_filled(@archive, chain, pick) }

  var picks: List<Pick> = [chain[0].pick], picked = Set.of([chain[0].pick.id])

  // There's no choice for the addresses in the page's chain, or in one that a part has begun.
  var settled = Map.of(chain, hop => (hop.pick.id, hop.pick)), done = 0
  while done < picks.size {
    invariant picks[0] == chain[0].pick and are_listed_once(picks, picked)
    invariant is_settled_for(chain, settled)
    invariant every pick in picks { is_held_or_filled(@archive, chain, pick) }

    // The picks are also the queue: those before `done` have had their parts added.
    invariant every pick in picks[..done] { has_parts_of(@archive, picks, pick) }
    invariant every pick in picks[..done] { has_target_of(@archive, picks, pick) }

    spec before = picks
    needs = needs_of(@archive, picks[done])
    for index, id in needs {
      invariant are_listed_once(picks, picked) and is_settled_for(chain, settled)
      invariant every pick in picks { is_held_or_filled(@archive, chain, pick) }
      invariant before.size <= picks.size and every i, pick in before { picks[i] == pick }
      invariant every earlier in needs[..index] { picked.has(earlier) }

      if picked.has(id) { continue }
      picked.add(id)
      pick = @pick_one(id, moment, edit settled)
      prove is_held_or_filled(@archive, chain, pick)
      picks.push(pick)
    }

    prove every pick in before { picks.has(pick) }
    done += 1
  }

  picks
}

// No address is picked twice, and the set has just those that are picked.
spec fn are_listed_once(picks: [Pick], picked: Set<Id>) -> Bool {
  are_distinct(picks) and (every pick in picks { picked.has(pick.id) }) and every id in picked {
    any pick in picks { pick.id == id }
  }
}

// The map has each of the chain's picks, and any others have a spell.
spec fn is_settled_for(chain: [Hop], settled: Map<Id, Pick>) -> Bool {
  (every hop in chain { settled.get(hop.pick.id) == hop.pick }) and every id, pick in settled {
    pick.id == id and (pick.spell is not none or any hop in chain { hop.pick == pick })
  }
}

// Redirects that are each whole could still lead to each other, so picking one settles the rest of
// its chain, as far as an address that's already settled.
fn Assembler.pick_one(self, id: Id, moment: Time, edit settled: Map<Id, Pick>) -> Pick {
  claim id < @archive.resources.size
  claim if (old settled).get(id) is some(pick) {
    result == pick
  } else {
    result.id == id and is_filled(@archive, result)
  }

  claim every key, pick in old settled { settled.get(key) == pick }
  claim every key, pick in settled {
    (old settled).has(key) or (pick.id == key and pick.spell is not none)
  }

  resource = @archive.resources[id]
  if settled.get(id) is some(pick) { return pick }
  best = Pick { id, spell: @best_spell(resource, moment) }
  spell = @archive.spell_of(best) else return best
  if spell.version is :content(_) { return best }
  standard = @strictest_met(resource, spell, moment) else return best

  chain = chains.search(
    @archive,
    @whole_hops(id, standard, moment),
    (_, target) => if target is some(next) { settled.has(next) } else { true },
    (target, _) => @whole_hops(target, standard, moment),
  ) else panic("a redirect that's whole leads to a download")

  for hop in chain { _ = settled.get_or_insert(hop.pick.id, hop.pick) }
  Pick { id, spell: chain[0].pick.spell }
}

fn Assembler.best_spell(self, resource: Resource, moment: Time) -> Size? {
  claim result is not none
    or resource.spells.is_empty()
    or not are_possible_in_turn(resource.spells)

  (first, near) = spells_near(resource, moment)
  first + try near.find_min_by(spell => @rank(resource, spell, moment))
}

// The spells that were whole by this standard, with the best first.
fn Assembler.whole_hops(self, id: Id, standard: Standard, moment: Time) -> List<Hop> {
  resource = @archive.resources[id]
  (first, near) = spells_near(resource, moment)
  List
    .filled_by(near.size, offset => offset)
    .filter(offset => {
      needs = @archive.needs_of(resource, near[offset])
      @availabilities[Int(standard)].is_whole(near[offset], needs, moment)
    })
    .sorted_by(offset => @rank(resource, near[offset], moment))
    .map(offset => Hop { pick: Pick { id, spell: first + offset } })
}

// Only the spells that are possible at this moment can be best, or else one on either side. Returns
// those, after the position of the first.
fn spells_near(resource: Resource, moment: Time) -> (Size, [Spell]) {
  first = max(resource.spells.partition_point(spell => spell.possible.to < moment) - 1, 0)
  end = resource.spells.partition_point(spell => spell.possible.from <= moment) + 1
  (first, resource.spells[first..].first_items(end - first))
}

// The best spell has the least.
fn Assembler.rank(self, resource: Resource, spell: Spell, moment: Time) -> (Int, Bool, Int) {
  (
    @strictest_met(resource, spell, moment).map(standard => Int(standard)) else Standard.all.size,
    not spell.possible.has(moment),
    spans.closest(spell.known, moment).distance(moment),
  )
}

// The strictest standard by which the spell was whole at this moment.
fn Assembler.strictest_met(self, resource: Resource, spell: Spell, moment: Time) -> Standard? {
  needs = @archive.needs_of(resource, spell)
  @availabilities.first_where(availability => availability.is_whole(spell, needs, moment))?.standard
}

// The pick's parts and its target.
fn needs_of(archive: Archive, pick: Pick) -> List<Id> {
  claim if pick.spell is some(index)
      and archive.resources[pick.id].parts.get(archive.resources[pick.id].spells[index].version)
        is some(parts) {
    every part in parts.ids { result.has(part) }
  }

  claim if target_in(archive, pick) is some(target) {
    any id in result { archive.resources.get(id)?.address == target }
  }

  archive.needs_of(archive.resources[pick.id], archive.spell_of(pick) else return [])
}

pub fn evidence_for(archive: Archive, pick: Pick, moment: Time) -> Evidence? {
  spell = try archive.spell_of(pick)
  Evidence { known: spans.closest(spell.known, moment), possible: spell.possible }
}
