// Works out when each version of one address was live.
part lemmas/timeline

import ./crawl_log { Row }
import ./readings { Reading, is_complete, is_sourced, misses_nothing }
import ./spans { Span, far_future, far_past }
import ./terms {
  are_same_rows, has_answer_at, is_answer, is_break, is_evidence, is_mixed, is_sighting, is_success,
  is_unbroken, shows, shows_usable, was_dated, was_obtained, was_seen,
}
import ./times { Dated, Time }
import ./versions { Version }

// A time during which an address held one version, with no sign of anything else in between.
pub data Spell {
  version: Version,
  seen: List<Dated>,  // When it was fetched, in order.
  known: List<Span>,  // When there's evidence that it was live, in order.
  possible: Span,     // When nothing rules it out.
} where seen.size > 0, known.size > 0

pub fn Spell.first_seen(self) -> Dated { @seen[0] }

pub fn Spell.last_seen(self) -> Dated { @seen[@seen.size - 1] }

pub spec fn is_backed(rows: [Row], spell: Spell) -> Bool {
  every span in spell.known { is_evidence(rows, spell.version, span.from, span.to) }
}

// The address wasn't seen to change or go between the spell's first fetch and its last, and all
// of the spell's evidence ends between those two.
spec fn is_one_spell(rows: [Row], spell: Spell) -> Bool {
  first = spell.seen[0]
  last = spell.seen[spell.seen.size - 1]
  (first == last or is_unbroken(rows, spell.version, first, last))
    and (every at in spell.seen { first <= at <= last and was_seen(rows, spell.version, at) })
    and every span in spell.known { first <= span.to <= last }
}

// The spell can go on from `at`.
spec fn ends_cleanly(rows: [Row], spell: Spell, at: Int) -> Bool {
  spell.seen[spell.seen.size - 1] == at and is_unbroken(rows, spell.version, spell.seen[0], at)
}

// The possible span takes in all of the spell's evidence, and no answer from before the spell. If
// it has a start, that's just after a different answer, or at the version's date.
spec fn starts_rightly(rows: [Row], spell: Spell) -> Bool {
  from = spell.possible.from
  first = spell.seen[0]
  from <= first
    and (every span in spell.known { from <= span.from })
    and (every row in rows {
      if is_answer(row) { not from <= row.at < first }
    })
    and (from == far_past
      or was_dated(rows, spell.version, from)
      or is_break(rows, spell.version, from - 1, first))
}

// The possible span takes in the spell's last fetch, and no later answer. It ends only if the next
// answer was different, and then just before that answer or its date.
spec fn ends_rightly(rows: [Row], spell: Spell) -> Bool {
  to = spell.possible.to
  last = spell.seen[spell.seen.size - 1]
  last <= to
    and (every row in rows {
      if is_answer(row) { not last < row.at <= to }
    })
    and (to == far_future or any next in rows {
      is_break(rows, spell.version, last, next.at) and is_start_of(rows, next, to + 1)
    })
}

// The row was fetched at this time, or its version is dated then.
spec fn is_start_of(rows: [Row], row: Row, at: Int) -> Bool {
  row.at == at
    or (is_success(row)
      and row.fingerprint is some(fingerprint)
      and was_dated(rows, :content(fingerprint), at))
}

// The row is one of the spell's fetches.
pub spec fn is_fetch_of(spell: Spell, row: Row) -> Bool {
  shows(row, spell.version) and spell.seen[0] <= row.at <= spell.seen[spell.seen.size - 1]
}

pub spec fn is_in_a_spell(all: [Spell], row: Row) -> Bool {
  any spell in all { is_fetch_of(spell, row) }
}

// Each spell is over before the next is seen, apart from different versions in a single second.
pub spec fn are_in_order(all: [Spell]) -> Bool {
  (every spell in all { spell.seen[0] <= spell.seen[spell.seen.size - 1] })
    and every j in 0..all.size {
      every i in 0..j { comes_before(all[i], all[j]) }
    }
}

spec fn comes_before(a: Spell, b: Spell) -> Bool {
  a.seen[a.seen.size - 1] < b.seen[0]
    or (a.seen[0] == b.seen[b.seen.size - 1]
      and a.seen[a.seen.size - 1] == b.seen[0]
      and a.version != b.version)
}

// No spell is ruled out before an earlier one has become possible.
pub spec fn are_possible_in_turn(all: [Spell]) -> Bool {
  every j in 0..all.size {
    every i in 0..j { all[i].possible.from <= all[j].possible.to }
  }
}

// All that `spells` claims.
pub spec fn are_spells_of(rows: [Row], all: [Spell]) -> Bool {
  opaque
  (every spell in all { is_spell_of(rows, spell) }) and are_in_order(all) and every row in rows {
    if shows_usable(rows, row) { is_in_a_spell(all, row) }
  }
}

pub spec fn is_spell_of(rows: [Row], spell: Spell) -> Bool {
  opaque
  was_obtained(rows, spell.version)
    and is_backed(rows, spell)
    and is_one_spell(rows, spell)
    and starts_rightly(rows, spell)
    and ends_rightly(rows, spell)
}

// The rows have to be for one address, and in order of time. The spells come out in order too, and
// so do both ends of their possible spans.
pub fn spells(rows: [Row]) -> List<Spell> {
  // An error response never stands in for content.
  claim every spell in result { was_obtained(rows, spell.version) }
  claim every spell in result { is_backed(rows, spell) }
  claim every spell in result { is_one_spell(rows, spell) }
  claim every spell in result { starts_rightly(rows, spell) and ends_rightly(rows, spell) }
  claim are_in_order(result)

  // No redirect is left out, nor any fetch of a version that was downloaded.
  claim every row in rows {
    if shows_usable(rows, row) { is_in_a_spell(result, row) }
  }

  var all = all_spells(rows)

  // A version that was only ever answered with "not modified" ends others, but can't be replayed.
  downloaded =
    Set.of(rows.filter_map(row => if row.is_download() { readings.version_in(row) } else { none }))
  all.retain(spell => spell.version is :redirect(_) or downloaded.has(spell.version))
  all
}

// The spells of every version that was seen, whether or not it was downloaded.
fn all_spells(rows: [Row]) -> List<Spell> {
  claim every spell in result { is_backed(rows, spell) and is_one_spell(rows, spell) }
  claim every spell in result { starts_rightly(rows, spell) and ends_rightly(rows, spell) }
  claim are_in_order(result)
  claim every row in rows {
    if is_sighting(row) { is_in_a_spell(result, row) }
  }

  var timeline = Timeline { rows: proof_only(rows) }
  answers = readings.of_rows(rows)
  for index, reading in answers {
    invariant timeline.latest == if index == 0 { far_past } else { answers[index - 1].at }

    if timeline.goes_on(reading) { timeline.extend(reading) } else { timeline.change(reading) }
  }

  take timeline.spells
}

// The spells so far, as the readings are gone through in order. Only the proofs read the rows.
type Timeline {
  spells: List<Spell> = [],
  open_from: Size = 0,  // The spells from here on haven't been seen to end.
  was_sole: Bool = false,
  rows: ProofOnly<List<Row>>,
  latest: ProofOnly<Time> = proof_only(far_past),  // When the last reading was.
}
  claim @open_from <= @spells.size
  claim every spell in @spells {
    is_begun(@rows, spell) and spell.seen[spell.seen.size - 1] <= @latest
  }
  claim every spell in @spells[..@open_from] {
    ends_rightly(@rows, spell) and spell.seen[spell.seen.size - 1] < @latest
  }
  claim every spell in @spells[@open_from..] {
    spell.possible.to == far_future and spell.seen[spell.seen.size - 1] == @latest
  }
  claim @latest == far_past or has_answer_at(@rows, @latest)
  claim if @was_sole {
    @open_from == @spells.size - 1 and ends_cleanly(@rows, @spells[@open_from], @latest)
  } else {
    @latest == far_past or is_mixed(@rows, @latest)
  }
  claim are_in_order(@spells)
  claim every row in @rows {
    if is_sighting(row) and row.at <= @latest { is_in_a_spell(@spells, row) }
  }

// All that's claimed of a spell, apart from where it ends.
spec fn is_begun(rows: [Row], spell: Spell) -> Bool {
  opaque
  is_backed(rows, spell) and is_one_spell(rows, spell) and starts_rightly(rows, spell)
}

spec fn is_faithful(rows: [Row], reading: Reading) -> Bool {
  is_sourced(rows, reading) and misses_nothing(rows, reading) and is_complete(rows, reading)
}

// Whether this reading and the last have the same version, and no other answer.
fn Timeline.goes_on(self, reading: Reading) -> Bool {
  @was_sole
    and reading.sole_sighting() is some(sighting)
    and sighting.version == @spells[@open_from].version
}

fn Timeline.extend(edit self, reading: Reading) {
  proved require is_faithful(@rows, reading) and reading.previous_answer == @latest
  proved require @goes_on(reading)
  claim identical(@rows, old @rows) and @latest == reading.at

  @spells[@open_from].extend(reading, reading.sole_sighting()?.modified)
  @latest = proof_only(reading.at)
  prove is_one_spell(@rows, @spells[@open_from])
}

// Ends the open spells, and opens one for each version in the reading.
fn Timeline.change(edit self, reading: Reading) {
  proved require is_faithful(@rows, reading) and reading.previous_answer == @latest
  proved require not @goes_on(reading)
  claim identical(@rows, old @rows) and @latest == reading.at

  prove if @latest != far_past {
    every version: Version { is_break(@rows, version, @latest, reading.at) }
  }

  for edit spell in @spells[@open_from..] { spell.end_before(reading, @rows) }

  @open_from = @spells.size
  @was_sole = reading.sole_sighting() is not none
  @latest = proof_only(reading.at)
  for sighting in reading.sightings { @spells.push(Spell.begin(reading, sighting.version, @rows)) }
}

fn Spell.begin(reading: Reading, version: Version, rows: ProofOnly<List<Row>>) -> Spell {
  proved require is_faithful(rows, reading)
  proved require any sighting in reading.sightings { sighting.version == version }
  proved require reading.previous_answer == far_past
    or is_break(rows, version, reading.previous_answer, reading.at)
  claim is_begun(rows, result)

  Spell {
    version,
    seen: [reading.at],
    known: [vouched_for(reading, reading.sole_sighting()?.modified)],
    possible: Span {
      from: changed_at(reading) else just_after(reading.previous_answer),
      to: far_future,
    },
  }
}

fn Spell.end_before(edit self, reading: Reading, rows: ProofOnly<List<Row>>) {
  proved require is_faithful(rows, reading) and is_begun(rows, self)
  proved require @last_seen() == reading.previous_answer
  proved require is_break(rows, @version, reading.previous_answer, reading.at)
  claim is_begun(rows, self) and ends_rightly(rows, self)

  @possible = Span { from: @possible.from, to: (changed_at(reading) else reading.at) - 1 }
}

// A date from before the previous answer is contradicted by it, as when an old file is put back.
fn changed_at(reading: Reading) -> Dated? {
  date_after(reading.sole_sighting()?.modified, reading.previous_answer)
}

// The position of the spell that one of the rows belongs to, or none if it's in none.
pub fn spell_of(all: [Spell], row: Row) -> Size? {
  proved require are_in_order(all)
  claim if result is some(index) { index < all.size and is_fetch_of(all[index], row) }
  claim every index, spell in all {
    if is_fetch_of(spell, row) { result == index }
  }

  version = try readings.version_in(row)
  first = all.partition_point(spell => spell.last_seen() < row.at)
  end = all.partition_point(spell => spell.first_seen() <= row.at)
  first + try all[first..end].find_where(spell => spell.version == version)
}

// Seeing the same version twice vouches for the time between, unless a fetch failed in between, or
// the date says that the file was written again, perhaps after holding something else.
fn Spell.extend(edit self, reading: Reading, date: Dated?) {
  last = @known.size - 1
  if @known[last].to == reading.previous_fetch
      and date_after(date, reading.previous_fetch) is none {
    @known[last] = Span { from: @known[last].from, to: reading.at }
  } else {
    @known.push(vouched_for(reading, date))
  }

  @seen.push(reading.at)
}

// The time that one sighting is evidence for. Its date doesn't reach back over another fetch.
fn vouched_for(reading: Reading, date: Dated?) -> Span {
  Span { from: date_after(date, reading.previous_fetch) else reading.at, to: reading.at }
}

fn date_after(date: Dated?, limit: Time) -> Dated? {
  if date is some(at) and at > limit { at } else { none }
}

fn just_after(at: Time) -> Time {
  if at == far_past { far_past } else { at + 1 }
}
