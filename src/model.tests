// Compares the program with slow, plain models, on small logs in which much coincides.
import random
import ./archive { Archive, Pick }
import ./crawl_log { Row }
import ./findings { Finding, Item }
import ./helpers { assemble_page, name, second }
import ./json_report
import ./parts { Credit }
import ./picks { Picker }
import ./revisits
import ./spans { Span }
import ./text_report
import ./timeline { Spell }
import ./verdict { Label }

const last_second = 15
const empty_md5 = "d41d8cd98f00b204e9800998ecf8427e"
const fingerprints: List<Text> = ["A", "B", empty_md5]
const statuses: List<Int?> = [200, 200, 200, 200, 200, 200, 200, 304, 404, 500, none]

const rare_statuses: List<Int?> = [
  203, 203, 203, 304, 304, 301, 308, 410, -1, 0, 100, 201, 204, 206, 302, 307, 403, 429, 503,
]

const year_1980 = 315_532_800

// Address 0 is mostly a page, and the others are mostly parts. A few name a parent that has no
// rows.
pub fn random_log(seed: Int, address_count: Int) -> List<Row> {
  var rng = random.new(seed), rows = List<Row>()
  for _ in 0..2 + rng.below(address_count * 6) {
    address = rng.below(address_count)
    at = rng.below(last_second + 1)
    is_page = rng.below(10) < if address == 0 { 9 } else { 1 }
    parent = if rng.below(30) == 0 {
      address_count
    } else {
      max(rng.below(address_count + 3) - 3, 0)
    }

    choices = if rng.below(5) == 0 { rare_statuses } else { statuses }
    status = choices[rng.below(choices.size)]

    // A log is refused if a download has no fingerprint, or a row without a status has one.
    has_fingerprint = status is some(200 | 203) or (rng.below(3) > 0 and status is not none)
    date = if rng.below(12) == 0 { year_1980 } else { second(rng.below(at + 2)) }
    is_pinned = not is_page and rng.below(6) == 0
    rows.push(Row {
      address: "{address}",
      at: second(at),
      status,
      fingerprint: if has_fingerprint { fingerprints[rng.below(3)] } else { none },
      modified: if rng.below(2) == 0 { date } else { none },
      parent: if is_page { none } else { "{parent}" },
      parent_fingerprint: if is_pinned { fingerprints[rng.below(3)] } else { none },
    })
  }

  rows
}

const redirect_statuses: List<Int?> = [301, 302, 303, 307, 308]

// The same, but some rows are redirects, and a few others have a location. Some logs have more
// redirects than others, and some are crowded into a few seconds.
pub fn random_redirects(seed: Int, address_count: Int) -> List<Row> {
  var rng = random.new(seed + 1), rows = random_log(seed, address_count)
  share = 2 + rng.below(3)
  step = [1, 1, 4, 8][rng.below(4)]
  for edit row in rows {
    row.at = second((row.at - second(0)) / step * step)
    is_redirect = rng.below(share) == 0
    if is_redirect { row.status = redirect_statuses[rng.below(5)] }
    if is_redirect or rng.below(10) == 0 {
      row.location = "{if rng.below(20) == 0 { address_count } else { rng.below(address_count) }}"
    }
  }

  rows
}

pub type Kind = plain | redirecting

pub fn Kind.log(self, seed: Int, address_count: Int) -> List<Row> {
  match self {
    :plain => random_log(seed, address_count)
    :redirecting => random_redirects(seed, address_count)
  }
}

// The same, and a 304 for most rows. It's in that row's second or any other, and has no fingerprint
// or the digest of no bytes.
pub fn Kind.recrawl(self, seed: Int, address_count: Int) -> List<Row> {
  rows = @log(seed, address_count)
  var rng = random.new(seed + 2)
  rows + rows.filter(_ => rng.below(4) > 0).map(row => Row {
    ..row,
    at: if rng.below(4) == 0 { row.at } else { second(rng.below(last_second + 1)) },
    status: 304,
    fingerprint: if rng.below(4) == 0 { empty_md5 } else { none },
  })
}

// What main makes of the rows that it has read.
fn archive_of(take rows: List<Row>, credit: Credit, trust_304: Bool = false) -> Archive {
  revisits.interpret(edit rows, trust_304)
  Archive.of(rows, credit)
}

// Every moment of a log, and two on each side.
fn moments() -> List<Int> { List.filled_by(last_second + 5, count => second(count - 2)) }

// The model of one address asks about one moment at a time.
data PlainHistory { rows: List<Row> }

// A 304 with the digest of no bytes is a bare 304, unless its address was downloaded with that.
fn as_meant(rows: [Row]) -> List<Row> {
  rows.map(row => {
    is_held =
      PlainHistory { rows: rows.filter(other => other.address == row.address) }.is_held(empty_md5)
    is_bare = row.status == 304 and row.fingerprint == empty_md5 and not is_held
    if is_bare { Row { ..row, fingerprint: none } } else { row }
  })
}

// A bare 304 gives the version that was last downloaded from its address, in that second or
// earlier, unless there's none or there are two. It also stays bare if the address gave a redirect,
// or a 304 with another fingerprint, from the second of that download to its own.
pub fn as_trusted(log: [Row]) -> List<Row> {
  rows = as_meant(log)
  rows.map(row => {
    if row.status != 304 or row.fingerprint is not none { return row }
    downloads = rows.filter(other => {
      other.address == row.address and other.at <= row.at and other.status is some(200 | 203)
    })

    last = downloads.filter(download => downloads.all(other => other.at <= download.at))
    versions = Set.of(last.filter_map(download => download.fingerprint)).keys()
    [only] = versions else return row
    is_replaced = rows.any(other => {
      is_another = other.status == 304 and other.fingerprint is some(given) and given != only
      other.address == row.address
        and last[0].at <= other.at <= row.at
        and (is_another or is_redirect(answer(other) else ""))
    })

    if is_replaced { row } else { Row { ..row, fingerprint: only } }
  })
}

// The model writes a redirect as > and its target.
fn target_in(version: Str) -> Str? { version.strip_prefix(">") }

fn is_redirect(version: Str) -> Bool { target_in(version) is not none }

// The version that the row found at its address, or "gone".
fn answer(row: Row) -> Text? {
  if redirect_statuses.has(row.status) and row.location is some(target) { return ">{target}" }
  match row.status {
    some(200 | 203 | 304) => row.fingerprint
    some(301 | 308 | 404 | 410) => "gone"
    else => none
  }
}

fn is_answer(row: Row) -> Bool { answer(row) is not none }

fn is_fetch(row: Row) -> Bool {
  is_answer(row) or (row.status is not none and row.status != 304)
}

fn PlainHistory.is_held(self, version: Str) -> Bool {
  is_redirect(version)
    or @rows.any(row => row.status is some(200 | 203) and row.fingerprint == version)
}

fn PlainHistory.answers(self, at: Int?) -> Set<Text> {
  Set.of(@rows.filter(row => row.at == at).filter_map(answer))
}

fn PlainHistory.only_answer(self, at: Int?) -> Text? {
  if @answers(at).keys() is [only] and only != "gone" { only } else { none }
}

fn PlainHistory.around(self, at: Int, counts: fn(Row) -> Bool) -> (Int?, Int?) {
  times: List<Int> = @rows.filter(counts).map(row => row.at)
  (times.filter(time => time <= at).max(), times.filter(time => time > at).min())
}

fn PlainHistory.date(self, at: Int?) -> Int? {
  time = try at
  version = try @only_answer(time)
  if is_redirect(version) { return none }
  dates: List<Int> =
    @rows.filter(row => row.at == time and is_answer(row)).filter_map(row => row.modified)
  if dates.filter(date => date != year_1980 and date <= time).max() is some(date) { return date }
  next = @around(time, is_answer).1
  if @only_answer(next) == version and @date(next) is some(date) and date <= time {
    date
  } else {
    none
  }
}

// The seconds in which this version was seen.
fn PlainHistory.sightings(self, version: Str) -> List<Int> {
  moments().filter(at => @answers(at).has(version))
}

// The sightings that are joined to the one at `at`, with no other answer in between.
fn PlainHistory.run_around(self, version: Str, at: Int) -> List<Int> {
  @sightings(version).filter(other => {
    other == at or @rows.all(row => {
      is_between = min(at, other) <= row.at <= max(at, other)
      not (is_between and is_answer(row)) or answer(row) == version
    })
  })
}

fn is_among(at: Int?, seen: [Int]) -> Bool { at is some(time) and seen.has(time) }

fn PlainHistory.is_known(self, seen: [Int], at: Int) -> Bool {
  if seen.has(at) { return true }
  (previous, next) = @around(at, is_fetch)
  if not is_among(next, seen) or @only_answer(next) is none { return false }
  if @date(next) is some(date) and date > (previous else 0) { return date <= at }
  is_among(previous, seen)
}

fn PlainHistory.is_possible(self, seen: [Int], at: Int) -> Bool {
  if not @answers(at).is_empty() { return seen.has(at) }
  (previous, next) = @around(at, is_answer)
  if @date(next) is some(date) and date > (previous else 0) {
    return is_among(if at < date { previous } else { next }, seen)
  }

  is_among(previous, seen) or is_among(next, seen)
}

// A spell, with each of its moments listed.
data PlainSpell { version: Text, seen: List<Int>, known: List<Int>, possible: List<Int> }

fn PlainHistory.spells(self) -> List<PlainSpell> {
  var spells = List<PlainSpell>()
  redirects =
    Set.of(@rows.filter_map(answer).filter(version => is_redirect(version))).keys().sorted()
  for first in moments() {
    for version in fingerprints + redirects {
      if not (@is_held(version) and @answers(first).has(version)) { continue }
      seen = @run_around(version, first)
      if seen[0] != first { continue }
      known = moments().filter(at => @is_known(seen, at))
      possible = moments().filter(at => @is_possible(seen, at))
      spells.push(PlainSpell { version, seen, known, possible })
    }
  }

  spells
}

// Spans that overlap or are out of order show up in the list.
fn listed(spans: [Span]) -> List<Int> {
  spans.flat_map(span => moments().filter(at => span.from <= at <= span.to))
}

fn plain(spell: Spell) -> PlainSpell {
  PlainSpell {
    version: name(spell.version),
    seen: spell.seen.map(at => Int(at)),
    known: listed(spell.known),
    possible: listed([spell.possible]),
  }
}

test "each spell agrees with a model that asks about each moment" (seed: u32, kind: Kind) {
  rows = kind.log(seed, 1) + kind.log(Int(seed) + 1, 1)
  spells = archive_of(rows, :last_fetched).resources[0].spells
  expect spells.map(plain) == PlainHistory { rows: as_meant(rows) }.spells()
}

// The model of a whole log works from its rows, and takes nothing from the program.
data Site { rows: List<Row>, credit: Credit, spells: Map<Text, List<PlainSpell>> }

fn Site.of(log: [Row], credit: Credit) -> Site {
  rows = as_meant(log)
  var spells = Map<Text, List<PlainSpell>>()
  for address, own in rows.group_by(row => row.address) {
    spells[address] = PlainHistory { rows: own }.spells()
  }

  for target in rows
      .filter_map(answer)
      .filter_map(version => target_in(version).map(text => copy text)) {
    if not spells.has(target) { spells[target] = [] }
  }

  Site { rows, credit, spells }
}

// Whether the part in this row counts for this version of its parent.
fn Site.counts(self, row: Row, parent: Str, version: Str, credit: Credit) -> Bool {
  if row.parent != parent or row.address == parent { return false }
  if row.parent_fingerprint is some(pinned) { return pinned == version }
  latest = last_fetched(@spells[parent], row.at)
  if is_redirect(version) { return latest.has(version) }
  if latest.any(found => target_in(found) is some(target) and @led_to(target).has(row.address)) {
    return false
  }

  credit is :every_version or last_fetched(@downloads(parent), row.at).has(version)
}

// The target, and all that it leads to through any redirects, whenever they were fetched.
fn Site.led_to(self, target: Str) -> Set<Text> {
  var found = Set<Text>.of([target])
  loop {
    more = @rows
      .filter(row => found.has(row.address) and is_redirect(answer(row) else ""))
      .filter_map(row => row.location)
    if more.all(address => found.has(address)) { return found }
    found.extend(more)
  }
}

fn last_fetched(spells: [PlainSpell], by: Int) -> List<Text> {
  fetches = spells.flat_map(spell => spell.seen)
  latest = fetches.filter(at => at <= by).max() else fetches.min()
  spells.filter(spell => is_among(latest, spell.seen)).map(spell => spell.version)
}

fn Site.downloads(self, address: Str) -> List<PlainSpell> {
  @spells[address].filter(spell => not is_redirect(spell.version))
}

fn Site.own_parts(self, address: Str, version: Str, credit: Credit) -> List<Text> {
  @rows.filter(row => @counts(row, address, version, credit)).map(row => row.address)
}

fn Site.parts(self, address: Str, version: Str) -> Set<Text> {
  var parts = Set.of(@own_parts(address, version, @credit))
  if target_in(version) is some(target) { return parts.union(Set<Text>.of([target])) }
  if not @own_parts(address, version, :last_fetched).is_empty() { return parts }
  lists = @downloads(address).map(spell => @own_parts(address, spell.version, :last_fetched))
  for index, spell in @downloads(address) {
    if spell.version != version { continue }
    if lists[..index].last_where(list => not list.is_empty()) is some(list) { parts.extend(list) }
    if lists[index..].first_where(list => not list.is_empty()) is some(list) { parts.extend(list) }
  }

  parts
}

test "each version has the parts that the model gives it" (seed: u32, credit: Credit, kind: Kind) {
  rows = kind.log(seed, 4) + kind.log(Int(seed) + 1, 1)
  site = Site.of(rows, credit)
  archive = archive_of(rows, credit)
  expect archive.resources.map(resource => resource.address) == site.spells.keys().sorted()
  for resource in archive.resources {
    expect resource.spells.map(plain) == site.spells[resource.address]
    for spell in resource.spells {
      expected = site.parts(resource.address, name(spell.version))
      expect archive.needs_of(resource, spell).map(id => archive.resources[id].address)
        == expected.keys().sorted()

      parts = resource.parts.get(spell.version) else continue
      own = Set.of(site.own_parts(resource.address, name(spell.version), credit))
      expect parts.is_borrowed == (spell.version is :content(_) and expected != own)
      all = Set.of(site.own_parts(resource.address, name(spell.version), :every_version))
      expect parts.left_out == all.difference(expected).size
    }
  }
}

// Address 0 moves after the log's last second. Each hop leads to the next at any time, and some
// lead elsewhere too. Each is logged under address 0 or under the hop before it.
fn move(seed: Int) -> List<Row> {
  var rng = random.new(seed), lines: List<Text> = ["0 20 301 >h0"]
  count = 1 + rng.below(5)
  for hop in 0..count {
    parent = if hop == 0 or rng.below(3) > 0 { "0" } else { "h{hop - 1}" }
    outcome = ["200 H", "404", "-", "302 >h{rng.below(count)}"][rng.below(4)]
    lines.push("h{hop} {20 + rng.below(3)} {outcome} <{parent}")
    if hop + 1 < count { lines.push("h{hop} {rng.below(30)} 302 >h{hop + 1}") }
  }

  helpers.rows(lines.join(","))
}

// The parts of each download of address 0.
fn old_parts(rows: [Row], credit: Credit) -> List<List<Text>> {
  archive = archive_of(rows, credit)
  page = archive.resources[archive.find("0") else panic("the log has address 0")]
  page.spells
    .filter(spell => spell.version is :content(_))
    .map(spell => page.parts_of(spell).map(id => archive.resources[id].address))
}

test "a later move changes no download's parts, however its hops are logged" (
  seed: u32,
  credit: Credit,
  kind: Kind,
) {
  rows = kind.log(seed, 4) + helpers.rows("0 0 200 A")
  expect old_parts(rows + move(seed), credit) == old_parts(rows, credit)
}

// When a page was fetched, and the version that it brought.
data PlainCapture { at: Int, version: Text? }

fn Site.captures(self, page: Str) -> List<PlainCapture> {
  var captures = @rows.filter(row => row.address == page and row.parent is none).map(row => {
    PlainCapture { at: row.at, version: @spell_at(page, answer(row), row.at)?.version }
  })

  captures.sort_by(
    capture => (capture.at, is_redirect(capture.version else ""), capture.version else "")
  )
  captures.dedup()
  captures
}

fn Site.spell_at(self, address: Str, version: Text?, at: Int) -> PlainSpell? {
  @spells[address].first_where(spell => version == spell.version and spell.seen.has(at))
}

fn PlainSpell.is_live(self, at: Int, label: Label) -> Bool {
  if label is :consistent { @known.has(at) } else { @possible.has(at) }
}

// The addresses whose redirects lead back to them, given the version of each.
fn looped(versions: Map<Text, Text>) -> List<Text> {
  versions.keys().filter(start => {
    var at = copy start
    for _ in 0..versions.size {
      at = target_in(versions.get(at) else return false) else return false
      if at == start { return true }
    }

    false
  })
}

// Tries every way to give a live spell to each address that's still needed.
fn Site.can_finish(self, needed: List<Text>, done: Map<Text, Text>, at: Int, label: Label) -> Bool {
  address = needed.first() else return looped(done).is_empty()
  rest = copy needed[1..]
  if done.has(address) { return @can_finish(rest, done, at, label) }
  @spells[address].any(spell => {
    var more = copy done
    more[address] = spell.version
    spell.is_live(at, label)
      and @can_finish(rest + @parts(address, spell.version).keys(), more, at, label)
  })
}

// An address in a page's chain, and its fetches in the first second that's late enough.
data Leg { address: Text, spell: PlainSpell?, statuses: List<Int> = [] }

// Every way to go on from a chain whose last fetch was at `at`.
fn Site.chains(self, chain: List<Leg>, at: Int) -> List<List<Leg>> {
  spell = chain[chain.size - 1].spell else return [chain]
  target = target_in(spell.version) else return [chain]
  if chain.any(leg => leg.address == target) { return [chain] }
  later = @rows.filter(row => row.address == target and row.status is not none and row.at >= at)
  first =
    later.map(row => row.at).min() else return [chain + [Leg { address: target, spell: none }]]
  tied = @spells[target].filter(found => found.seen.has(first))
  if tied.is_empty() {
    codes = later.filter(row => row.at == first).filter_map(row => row.status)
    return [chain + [Leg { address: target, spell: none, statuses: codes }]]
  }

  tied.flat_map(found => @chains(chain + [Leg { address: target, spell: found }], first))
}

fn Site.chains_from(self, page: Text, capture: PlainCapture) -> List<List<Leg>> {
  @chains([Leg { address: page, spell: @spell_at(page, capture.version, capture.at) }], capture.at)
}

fn Site.fits(self, chain: [Leg], at: Int, label: Label) -> Bool {
  var needed = List<Text>(), done = Map<Text, Text>()
  for leg in chain {
    spell = leg.spell else return false
    if not spell.is_live(at, label) { return false }
    needed += @parts(leg.address, spell.version).keys()
    done[leg.address] = spell.version
  }

  @can_finish(needed, done, at, label)
}

// The best label that any choice of parts earns, and the moment closest to the fetch that earns it.
fn Site.best_fit(self, page: Text, capture: PlainCapture) -> (Label, Int)? {
  chains = @chains_from(page, capture)
  for label in [Label.consistent, Label.possible] {
    fits = moments().filter(at => chains.any(chain => @fits(chain, at, label)))
    if fits.min_by(at => (at - capture.at).abs()) is some(at) { return (label, at) }
  }

  none
}

// An item's version, and a time when that was fetched, which tells its spell.
data Choice { version: Text, fetched: Int }

// A finding gives no time for a redirect in a loop, so that comes from the pick.
fn choice_in(archive: Archive, pick: Pick, item: Item) -> Choice? {
  match item.outcome {
    :picked(picked) => Choice { version: name(picked.version), fetched: picked.fetched }
    :in_loop(target) => Choice {
      version: ">{target}",
      fetched: archive.spell_of(pick)?.first_seen() else panic("it's a redirect"),
    }
    :no_later_fetch | :no_content(_) => none
  }
}

fn Site.spell_of(self, address: Str, choice: Choice) -> PlainSpell {
  @spell_at(address, choice.version, choice.fetched)
    else panic("{address} didn't hold that version then")
}

// The finding lists each address that its versions need, once, and they earn its label. There's a
// choice for each of its items.
fn Site.check_items(self, finding: Finding, choices: [Choice?], capture: PlainCapture) {
  label = verdict.label(finding.verdict)
  var needed = Set.of([finding.page.address]), versions = Map<Text, Text>()
  var spells = Map<Text, PlainSpell>()
  items = [finding.page] + finding.parts
  for index, item in items {
    expect needed.has(item.address)
    choice = choices[index] else continue
    spell = @spell_of(item.address, choice)
    needed.add_all(@parts(item.address, choice.version))
    versions[item.address] = choice.version
    spells[item.address] = spell
    if label is :consistent | :possible { expect spell.is_live(finding.moment, label) }
    :picked(picked) = item.outcome else continue
    expected = if item == finding.page {
      Int(finding.fetched)
    } else {
      spell.seen.min_by(at => (at - finding.moment).abs()) else panic("a spell has a fetch")
    }

    expect picked.fetched == expected
    expect (item.standing() is :live) == spell.known.has(finding.moment)
    expect (item.standing() is :live | :unconfirmed) == spell.possible.has(finding.moment)
  }

  expect items.map(item => item.address).sorted() == needed.keys().sorted()
  chain = @chains_from(finding.page.address, capture).first_where(
    legs => legs.all(leg => needed.has(leg.address) and leg.spell == spells.get(leg.address))
  ) else panic("the finding has none of the page's chains")
  end = chain[chain.size - 1]
  for part in finding.parts {
    is_lost = part.address == end.address and end.spell is none
    expect spells.has(part.address) == (not is_lost and not @spells[part.address].is_empty())
    expect (part.outcome is :no_later_fetch) == (is_lost and end.statuses.is_empty())
    if is_lost and end.statuses.min() is some(lowest) { expect part.outcome == :no_content(lowest) }
  }

  in_loops = items.filter(item => item.outcome is :in_loop(_))
  expect in_loops.map(item => item.address) == looped(versions)
  expect in_loops.all(item => item.standing() is :missing)
}

// Returns the labels, so that a test can see that each one was reached.
fn check_captures(rows: [Row], credit: Credit, trust_304: Bool = false) -> List<Label> {
  site = Site.of(if trust_304 { as_trusted(rows) } else { copy rows }, credit)
  archive = archive_of(rows, credit, trust_304)
  picker = Picker(archive)
  var labels = List<Label>()
  for id, page in archive.resources {
    assemblies = assemble_page(picker, id)
    captures = site.captures(page.address)
    expect assemblies.size == captures.size
    for index, assembly in assemblies {
      finding = Finding.of(archive, assembly)
      items = [finding.page] + finding.parts
      choices = List.filled_by(items.size, i => choice_in(archive, assembly.picks[i], items[i]))
      capture = captures[index]
      expect PlainCapture { at: finding.fetched, version: choices[0]?.version } == capture

      lacks_content = items.any(item => item.outcome is not :picked(_))
      unfit: Label = if lacks_content { :incomplete } else { :mismatched }
      label = verdict.label(finding.verdict)
      expect (label, Int(finding.moment))
        == (site.best_fit(page.address, capture) else (unfit, capture.at))

      status = assembly.capture.status
      expect rows.any(row => {
        (row.address, row.at, row.status, row.parent)
          == (page.address, finding.fetched, status, none)
      })

      if capture.version is none { expect finding.page.outcome == :no_content(status) }
      site.check_items(finding, choices, capture)
      labels.push(label)
    }
  }

  labels
}

test "each capture gets the best label that any choice of parts earns" (
  seed: u32,
  credit: Credit,
  kind: Kind,
) {
  _ = check_captures(kind.log(seed, 4), credit)
}

test "a recrawl's captures get the best labels, whether or not its 304s are trusted" (
  seed: u32,
  credit: Credit,
  kind: Kind,
  trust_304: Bool,
) {
  _ = check_captures(kind.recrawl(seed, 4), credit, trust_304)
}

test "304s with the digest of no bytes, or with none, cut no spell in two" (
  seed: u32,
  kind: Kind,
  trust_304: Bool,
) {
  rows = kind.recrawl(seed, 1)
  without = as_meant(rows).filter(row => row.status != 304 or row.fingerprint is not none)
  spells = archive_of(rows, :last_fetched, trust_304).resources[0].spells
  for spell in (PlainHistory { rows: without }).spells() {
    expect spells.any(found => {
      name(found.version) == spell.version and spell.seen.all(at => plain(found).seen.has(at))
    })
  }
}

// Nearly every row is a redirect, and most share their second with another for their address.
fn tangle(seed: Int) -> List<Row> {
  var rng = random.new(seed)
  lines = List.filled_by(8 + rng.below(16), _ => {
    outcome = if rng.below(6) == 0 {
      "200 {fingerprints[rng.below(2)]}"
    } else {
      "302 >{rng.below(6)}"
    }

    parent = ["", "<6", "<6", "<{rng.below(6)}"][rng.below(4)]
    "{rng.below(6)} {rng.below(3) * 4} {outcome} {parent}"
  })

  helpers.rows("6 {rng.below(10)} 200 A, {lines.join(",")}")
}

test "the best way is found through a tangle of redirects" (seed: u32) {
  _ = check_captures(tangle(seed), :last_fetched)
}

test "the random logs reach every label" {
  kind = each(Kind.all)
  var labels = List<Label>()
  for seed in 0..if kind is :plain { 1000 } else { 2500 } {
    labels += check_captures(kind.log(seed, 4), :last_fetched)
  }

  for label in Label.all { expect labels.count(found => found == label) > 100 }
}

// How well each capture did: 2 if it's consistent, 1 if it's possible, and otherwise 0.
fn scores(archive: Archive) -> List<Int> {
  picker = Picker(archive)
  List
    .filled_by(archive.resources.size, id => id)
    .flat_map(id => assemble_page(picker, id))
    .map(assembly => match assembly.verdict {
      :consistent(_) => 2
      :possible(_) => 1
      :mismatched | :incomplete => 0
    })
}

test "counting parts for every version takes none away, and improves no label" {
  kind = each(Kind.all)
  for seed in 0..1000 {
    rows = kind.log(seed, 4) + kind.log(seed + 1, 1)
    usual = archive_of(rows, :last_fetched)
    strict = archive_of(rows, :every_version)
    for id, resource in usual.resources {
      for spell in resource.spells {
        kept = strict.resources[id].parts_of(spell)
        expect resource.parts_of(spell).all(part => kept.has(part))
      }
    }

    best = scores(usual)
    for index, score in scores(strict) { expect score <= best[index] }
  }
}

fn everything(rows: [Row], credit: Credit) -> Text {
  archive = archive_of(rows, credit)
  picker = Picker(archive)
  var report = text_report.warnings(archive).join("\n")
  for id, resource in archive.resources {
    report += json_report.history(resource)
    for assembly in assemble_page(picker, id) {
      report += json_report.capture(Finding.of(archive, assembly))
    }
  }

  report
}

test "shuffling and repeating rows changes nothing" (seed: u32, credit: Credit, kind: Kind) {
  rows = kind.log(seed, 4)
  var mixed = rows + rows[..rows.size / 2], rng = random.new(seed)
  rng.shuffle(edit mixed)
  expect everything(mixed, credit) == everything(rows, credit)
}
