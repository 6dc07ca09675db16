// Chooses a chain and a moment for each capture of a page.
import ./archive { Archive, Fetch, Id, Pick, Resource }
import ./assembly { Assembly, is_sound }
import ./chains { Hop, is_chain }
import ./picks { Picker }
import ./ties
import ./timeline { Spell }
import ./times { Time }

// A capture, and the moment to pick its parts for.
pub data Plan { capture: Fetch, moment: Time }

// Plans each capture of this page, in order of time. Captures whose chains have the same spells
// share one search for their moments. They're assembled one by one, since holding them all would
// take captures times parts of memory.
pub fn plan_page(picker: Picker, id: Id) -> List<Plan> {
  // Each capture is planned, and nothing else is.
  claim every capture in picker.archive.resources[id].captures {
    any plan in result { plan.capture == capture }
  }

  claim every plan in result { picker.archive.resources[id].captures.has(plan.capture) }

  page = picker.archive.resources[id]
  var plans = List<Plan>()
  by_chain = page.captures.group_by(capture => picks_in(chain_of(picker, id, capture)))
  for held, captures in by_chain {
    invariant every capture in page.captures {
      _rest.has(picks_in(chain_of(picker, id, capture)))
        or any plan in plans { plan.capture == capture }
    }

    prove every capture in page.captures {
      if picks_in(chain_of(picker, id, capture)) == held { captures.has(capture) }
    }

    spec before = plans
    fetches: List<Time> = captures.map(capture => capture.at)
    moments = best_moments(picker, held, fetches) else fetches
    for index, capture in captures { plans.push(Plan { capture, moment: moments[index] }) }
    prove every index, capture in captures { plans[before.size + index].capture == capture }
  }

  plans.sort_by(plan => plan.capture.order())
  plans
}

// A page's chain isn't chosen, except among a target's fetches in one second.
fn chain_of(picker: Picker, page: Id, capture: Fetch) -> List<Hop> {
  claim is_chain(picker.archive, page, capture, result)

  chain = chains.follow(picker.archive, page, capture, [])
  if not chains.has_tie(picker.archive, chain) { return chain }

  // The search for the best isn't proved, so it only steers `follow`, which is.
  chains.follow(picker.archive, page, capture, best_chain(picker, page, capture) else return chain)
}

// A chain that would be consistent is best, then one that would be possible, and then mismatched.
fn best_chain(picker: Picker, page: Id, capture: Fetch) -> List<Hop>? {
  for availability in picker.availabilities {
    if ties.closest_chain(picker.archive, availability, page, capture) is some(chain) {
      return chain
    }
  }

  ties.first_chain(
    picker.archive,
    page,
    capture,
    (resource, spell) => not lacks_a_part(picker.archive, resource, spell),
    hops => {
      tried = chains.follow(picker.archive, page, capture, hops)
      Assembly.of(picker, capture, tried, capture.at).verdict is not :incomplete
    },
  )
}

fn lacks_a_part(archive: Archive, resource: Resource, spell: Spell) -> Bool {
  resource.parts_of(spell).any(id => archive.resources[id].spells.is_empty())
}

fn picks_in(chain: [Hop]) -> List<Pick> { chain.map(hop => hop.pick) }

// A moment when everything is known to have been live is best, and then one when it may have been.
// With neither, the parts are matched to the fetch itself.
fn best_moments(picker: Picker, held: [Pick], fetches: [Time]) -> List<Time>? {
  var spells = List<read Spell>(), parts = List<Id>()
  for index, pick in held {
    resource = picker.archive.resources[pick.id]
    spell = resource.spells[try pick.spell]
    if index == held.size - 1 and spell.version is :redirect(_) { return none }
    spells.push(spell)
    parts.extend(resource.parts_of(spell))
  }

  for availability in picker.availabilities {
    if availability.closest_moments(spells, parts, fetches) is some(moments) { return moments }
  }

  none
}

// This finds the capture's chain a second time. `plan_page` needed it to choose the moment, but
// keeping one in each plan would take captures times hops of memory.
pub fn assemble(picker: Picker, page: Id, plan: Plan) -> Assembly {
  claim is_sound(picker.archive, page, result) and result.capture == plan.capture

  Assembly.of(picker, plan.capture, chain_of(picker, page, plan.capture), plan.moment)
}
