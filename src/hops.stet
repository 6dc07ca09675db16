// Decides which rows are hops. A hop is logged under a redirect, and is for its target or for an
// address that the target leads to, so it's no part of its parent's downloads.
part specs/hops

import ./archive { Resource, are_sorted }
import ./crawl_log { Row }
import ./parts { Link, is_redirect_part, is_under_redirect, targets_above }
import ./routes
import ./terms { reaches }
import ./timeline { Spell, are_in_order }

// Sets `is_hop` in the links to each parent. The rows are those of `log`.
pub fn mark(
  edit links: Map<Text, List<Link>>,
  resources: [Resource],
  rows: [Row],
  log: ProofOnly<List<Row>>,
) {
  proved require (every row in rows { log.has(row) }) and every row in log { rows.has(row) }
  proved require are_sorted(resources)
    and every resource in resources { are_in_order(resource.spells) }
  proved require every _, own in links {
    every link in own { not link.is_hop }
  }

  claim are_same_but_for_marks(old links, links)
  claim every resource in resources { has_its_hops_marked(log, resource, links) }

  // All the parents' routes are searched for at once, so that they can share their searches.
  connected = routes.connected(rows, log, routes_to_check(resources, links))
  for done, resource in resources {
    invariant are_same_but_for_marks(old links, links)
    invariant every earlier in resources[..done] { has_its_hops_marked(log, earlier, links) }
    invariant every later in resources[done..] {
      identical(links.get(later.address), (old links).get(later.address))
    }

    if resource.has_redirected() and edit links.get(resource.address) is some(own) {
      mark_under(resource.spells, edit own, connected, log)
    }
  }
}

// `connected` has the routes to check that the logs' redirects do take.
fn mark_under(
  spells: [Spell],
  edit links: [Link],
  connected: Set<(Text, Text)>,
  log: ProofOnly<List<Row>>,
) {
  proved require are_in_order(spells)
  proved require every link in links {
    every target: Text {
      if is_redirect_part(spells, target, link) {
        connected.has((target, link.address)) == reaches(log, target, link.address)
      }
    }
  }

  claim every index, link in old links {
    links[index] == Link {
      ..link,
      is_hop: is_hop(log, spells, link.address, link.at, link.parent_fingerprint),
    }
  }

  // The row for the target itself needs no search, since each address reaches itself.
  prove every link in links { reaches(log, link.address, link.address) }
  for edit link in links {
    link.is_hop = targets_above(spells, link)
      .any(target => target == link.address or connected.has((target, link.address)))
  }
}

// The target of each redirect, with each other address that's logged under it.
fn routes_to_check(resources: [Resource], links: Map<Text, List<Link>>) -> List<(Str, Str)> {
  proved require every resource in resources { are_in_order(resource.spells) }
  claim every resource in resources {
    if links.get(resource.address) is some(own) { has_each_route(result, resource.spells, own) }
  }

  var pairs = List<(Str, Str)>()
  for resource in resources {
    if resource.has_redirected() and links.get(resource.address) is some(own) {
      pairs += routes_under(resource.spells, own)
    }
  }

  pairs
}

// The same for one parent, with no repeats.
fn routes_under(spells: [Spell], links: [Link]) -> List<(Str, Str)> {
  proved require are_in_order(spells)
  claim has_each_route(result, spells, links)

  var pairs = Set<(Str, Str)>()
  for done, link in links {
    invariant every earlier in links[..done] {
      every target: Text {
        if is_redirect_part(spells, target, earlier) { pairs.has((target, earlier.address)) }
      }
    }

    spec before = pairs
    targets = targets_above(spells, link)
    for index, target in targets {
      invariant every pair in before { pairs.has(pair) }
      invariant every earlier in targets[..index] {
        earlier == link.address or pairs.has((earlier, link.address))
      }

      if target != link.address { pairs.add((target, link.address)) }
    }
  }

  pairs.keys()
}
