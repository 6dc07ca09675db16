import random
import tasks
import ./helpers { page_in, rows, second }

// The moments closest to these seconds at which the first spell of p is known to have been whole.
fn closest(script: Str, seconds: [Int]) -> List<Int>? {
  archive = Archive.of(rows(script), :last_fetched)
  page = archive.resources[page_in(archive)]
  known = Availability.of(archive, :known)
  fetches: List<Time> = seconds.map(count => second(count))
  moments = try known.closest_moments([page.spells[0]], page.parts_of(page.spells[0]), fetches)
  moments.map(moment => moment - second(0))
}

test "each fetch gets the closest moment at which its parts were live" {
  script = "p 50 200 A ~0, x 12 200 X ~10 <p, x 32 200 Y ~30"
  expect closest(script, [0, 11, 21, 22, 31, 50]) == [10, 11, 12, 30, 31, 32]
}

test "parts that take turns are searched until they meet" {
  turns = "p 50 200 A ~0, x 1 200 X <p, y 2 200 X <p, x 3 200 Y, y 4 200 Y"
  expect closest(turns, [0, 50]) is none
  expect closest("{turns}, x 5 200 Y", [0, 50]) == [4, 4]
}

test "a style sheet is whole only while its own parts are" {
  script = "p 50 200 A ~0, css 40 200 C ~0 <p, font 45 200 F ~30 <css"
  expect closest(script, [0, 50]) == [30, 40]
  expect closest("{script}, lost 45 404 <font", [0]) is none
}

test "parts that embed each other can be whole" {
  script = "p 50 200 A ~0, a 40 200 X ~0 <p, b 45 200 X ~30 <a, a 40 - <b, p 50 - <b"
  expect closest(script, [0, 50]) == [30, 40]
}

// Fails if finding when each part was whole takes more than 500 bytes for each row.
fn check_memory(lines: [Text]) {
  log = rows(lines.join(","))
  memory = 500 * log.size
  archive = Archive.of(log, :last_fetched)
  tasks.isolated(limits: tasks.Limits { memory }, () => {
    for standard in Standard.all { _ = Availability.of(archive, standard) }
  })
}

const page_count = 500

test "lost pictures that redirect to one changing address take little memory" {
  check_memory(List.filled_by(2 * page_count, fetch => {
    (page, at) = (fetch % page_count, 2 * fetch)
    "p{page} {at} 200 P, x{page} {at} 302 >gone <p{page}, gone {at} 200 G{at} <x{page}"
  }))
}

test "a shared pixel that redirects to a new address and back takes little memory" {
  check_memory(List.filled_by(page_count, page => {
    at = 5 * page
    "p{page} {at} 200 P, ad {at} 302 >t{page} <p{page}, t{page} {at + 1} 302 >ad <ad, ad {at + 2} 200 A <t{page}"
  }))
}

// How the address at the end of every chain comes to have a long history.
type Churn = content | date | failure | outage | part | bounce

fn Churn.rows_at(self, at: Int, parent: Str) -> Text {
  steady = "end {at} 200 E <{parent}"
  match self {
    :content => "end {at} 200 E{at} <{parent}"
    :date => "{steady} ~{at}"
    :failure => "{steady}, end {at + 2} 503 <{parent}"
    :outage => "{steady}, end {at + 2} 404 <{parent}"
    :part => "{steady}, clock {at} 200 C{at} <end"
    :bounce => "{steady}, end {at + 1} 302 >t{at} <{parent}, t{at} {at + 2} 302 >end <end"
  }
}

// Each page's picture leads to that address in two or three crawls, by some hops of its own and
// then some that all share, which may fail now and then. The hops are logged in any of three ways,
// and the pictures may have been downloaded in an earlier crawl.
test "memory grows in step with the log, however parts lead to an address that keeps changing" (
  seed: u32,
  churn: Churn,
) {
  var rng = random.new(seed), lines = List<Text>()
  (own_count, shared_count, logging) = (rng.below(3), rng.below(3), rng.below(3))
  (first_lost, lost_count, failure_gap) = (rng.below(2), 2 + rng.below(2), 2 + rng.below(40))
  for fetch in 0..(first_lost + lost_count) * page_count {
    (page, at) = (fetch % page_count, 5 * fetch)
    lines.push("p{page} {at} 200 P")
    if fetch < first_lost * page_count {
      lines.push("x{page} {at} 200 X <p{page}")
      continue
    }

    chain = ["x{page}"]
      + List.filled_by(own_count, hop => "own{page}.{hop}")
      + List.filled_by(shared_count, hop => "shared{hop}")
      + ["end"]
    for hop, address in chain {
      parent = if hop == 0 { "p{page}" } else { ["p{page}", chain[0], chain[hop - 1]][logging] }
      if address == "end" {
        lines.push(churn.rows_at(at, parent))
      } else {
        lines.push("{address} {at} 302 >{chain[hop + 1]} <{parent}")
        if hop > own_count and (fetch + hop) % failure_gap == 0 {
          lines.push("{address} {at + 3} 503 <{parent}")
        }
      }
    }
  }

  check_memory(lines)
}
