// Compares the program with slow, plain models, on small logs in which much coincides.
import random
import ./archive { Archive, Capture, Id }
import ./assembly { Assembler }
import ./crawl_log { Row }
import ./findings { Finding }
import ./helpers { second }
import ./json_report
import ./parts { Credit }
import ./spans { Span }
import ./timeline { Spell }
import ./verdict { Label }

const last_second = 15
const fingerprints: List<Text> = ["A", "B", "C"]
const statuses: List<Int?> = [200, 200, 200, 200, 200, 200, 200, 304, 404, 500, none]

// Address 0 is mostly a page, and the others are mostly parts.
fn random_log(seed: Int, address_count: Int) -> List<Row> {
  var rng = random.new(seed), rows = List<Row>()
  for _ in 0..2 + rng.below(address_count * 6) {
    address = rng.below(address_count)
    at = rng.below(last_second + 1)
    is_page = rng.below(10) < if address == 0 { 9 } else { 1 }
    parent = max(rng.below(address_count + 3) - 3, 0)
    rows.push(Row {
      address: "{address}",
      at: second(at),
      status: statuses[rng.below(statuses.size)],
      fingerprint: fingerprints[rng.below(3)],
      modified: if rng.below(2) == 0 { second(rng.below(at + 2)) } else { none },
      parent: if is_page { none } else { "{parent}" },
      parent_fingerprint: if not is_page and rng.below(8) == 0 { "A" } else { none },
    })
  }

  rows
}

// Every moment of a log, and two on each side.
fn moments() -> List<Int> { List.filled_by(last_second + 5, count => second(count - 2)) }

// The model of one address asks about one moment at a time.
data History { rows: List<Row> }

fn is_answer(row: Row) -> Bool { row.status is some(200 | 304 | 404) }

fn History.answers(self, at: Int?) -> Set<Text> {
  Set.of(@rows.filter(row => row.at == at and is_answer(row)).map(row => {
    if row.status == 404 { "gone" } else { row.fingerprint else panic("each row has one") }
  }))
}

fn History.only_answer(self, at: Int?) -> Text? {
  if @answers(at).keys() is [only] and only != "gone" { only } else { none }
}

fn History.around(self, at: Int, counts: fn(Row) -> Bool) -> (Int?, Int?) {
  times: List<Int> = @rows.filter(counts).map(row => row.at)
  (times.filter(time => time <= at).max(), times.filter(time => time > at).min())
}

fn History.date(self, at: Int?) -> Int? {
  time = try at
  version = try @only_answer(time)
  dates: List<Int> =
    @rows.filter(row => row.at == time and is_answer(row)).filter_map(row => row.modified)
  if dates.filter(date => date <= time).max() is some(date) { return date }
  next = @around(time, is_answer).1
  if @only_answer(next) == version and @date(next) is some(date) and date <= time {
    date
  } else {
    none
  }
}

fn History.is_known(self, version: Str, at: Int) -> Bool {
  if @answers(at).has(version) { return true }
  (previous, next) = @around(at, row => row.status is not none)
  if @only_answer(next) != version { return false }
  if @date(next) is some(date) and date > (previous else 0) { return date <= at }
  @only_answer(previous) == version
}

fn History.is_possible(self, version: Str, at: Int) -> Bool {
  if not @answers(at).is_empty() { return @answers(at).has(version) }
  (previous, next) = @around(at, is_answer)
  if @date(next) is some(date) and date > (previous else 0) {
    return @answers(if at < date { previous } else { next }).has(version)
  }

  @answers(previous).has(version) or @answers(next).has(version)
}

test "spells agree with a model that asks about each moment" (seed: u32) {
  history = History { rows: random_log(seed, 1) + random_log(Int(seed) + 1, 1) }
  spells = Archive.of(history.rows, :last_fetched).resources[0].spells
  for version in fingerprints {
    own = spells.filter(spell => spell.fingerprint == version)
    is_held = history.rows.any(row => row.status == 200 and row.fingerprint == version)
    for at in moments() {
      expect own.any(spell => is_live(spell, at, :consistent))
        == (is_held and history.is_known(version, at))
      expect own.any(spell => is_live(spell, at, :possible))
        == (is_held and history.is_possible(version, at))
    }
  }
}

fn is_live(spell: Spell, at: Int, label: Label) -> Bool {
  spans: List<Span> = if label is :consistent { spell.known } else { [spell.possible] }
  spans.any(span => span.from <= at <= span.to)
}

// Tries every way to give a live spell to each address that's still needed.
fn can_finish(archive: Archive, needed: [Id], done: [Id], at: Int, label: Label) -> Bool {
  id = needed.first() else return true
  if done.has(id) { return can_finish(archive, needed[1..], done, at, label) }
  resource = archive.resources[id]
  resource.spells.any(
    spell => is_live(spell, at, label)
      and can_finish(
        archive,
        concat_ids(needed[1..], resource.parts_of(spell)),
        concat_ids(done, [id]),
        at,
        label,
      )
  )
}

fn concat_ids(a: [Id], b: [Id]) -> List<Id> { copy a + b }

// The best label that any choice of parts earns, and the moment closest to the fetch that earns it.
fn best_fit(archive: Archive, id: Id, capture: Capture) -> (Label, Int)? {
  page = archive.resources[id]
  spell = page.spells[try capture.spell]
  for label in [Label.consistent, Label.possible] {
    fits = moments().filter(
      at => is_live(spell, at, label) and can_finish(archive, page.parts_of(spell), [id], at, label)
    )
    if fits.min_by(at => (at - capture.at).abs()) is some(at) { return (label, at) }
  }

  none
}

// Returns the labels, so that a test can see that each one was reached.
fn check_captures(archive: Archive) -> List<Label> {
  assembler = Assembler(archive)
  var labels = List<Label>()
  for id, page in archive.resources {
    assemblies = assembler.assemble_page(id)
    expect assemblies.map(assembly => assembly.capture) == page.captures
    for assembly in assemblies {
      lacks_content = assembly.picks.any(pick => pick.spell is none)
      unfit: Label = if lacks_content { :incomplete } else { :mismatched }
      label = verdict.label(assembly.verdict)
      expect (label, assembly.moment)
        == (best_fit(archive, id, assembly.capture) else (unfit, assembly.capture.at))
      expect assembly.picks[1..].all(
        pick => (pick.spell is none) == archive.resources[pick.id].spells.is_empty()
      )
      labels.push(label)
    }
  }

  labels
}

test "each capture gets the best label that any choice of parts earns" (seed: u32, credit: Credit) {
  _ = check_captures(Archive.of(random_log(seed, 4), credit))
}

test "the random logs reach every label" {
  var labels = List<Label>()
  for seed in 0..1000 {
    labels += check_captures(Archive.of(random_log(seed, 4), :last_fetched))
  }

  for label in Label.all { expect labels.count(found => found == label) > 100 }
}

fn everything(rows: [Row]) -> Text {
  archive = Archive.of(copy rows, :last_fetched)
  assembler = Assembler(archive)
  var report = archive.unknown_parents.join("\n")
  for id, resource in archive.resources {
    report += json_report.history(resource)
    for assembly in assembler.assemble_page(id) {
      report += json_report.capture(Finding.of(archive, assembly))
    }
  }

  report
}

test "shuffling and repeating rows changes nothing" (seed: u32) {
  rows = random_log(seed, 4)
  var mixed = rows + rows[..rows.size / 2], rng = random.new(seed)
  rng.shuffle(edit mixed)
  expect everything(mixed) == everything(rows)
}
