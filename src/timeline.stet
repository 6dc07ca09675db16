// Works out when each version of one address was live.
import ./crawl_log { Row }
import ./readings { Reading }
import ./spans { Span, far_future, far_past }
import ./terms {
  is_evidence, is_sighting, is_unbroken, shows, shows_content, was_downloaded, was_seen,
}
import ./times { Dated, Time }

// A time during which an address held one version, with no sign of anything else in between.
pub data Spell {
  fingerprint: Text,
  seen: List<Dated>,  // When it was fetched, in order.
  known: List<Span>,  // When there's evidence that it was live, in order.
  possible: Span,     // When nothing rules it out.
} where seen.size > 0, known.size > 0

pub fn Spell.first_seen(self) -> Dated { @seen[0] }

pub fn Spell.last_seen(self) -> Dated { @seen[@seen.size - 1] }

pub spec fn is_backed(rows: [Row], spell: Spell) -> Bool {
  every span in spell.known { is_evidence(rows, spell.fingerprint, span.from, span.to) }
}

// The address wasn't seen to change or go between the spell's first fetch and its last, and all
// of the spell's evidence ends between those two.
spec fn is_one_spell(rows: [Row], spell: Spell) -> Bool {
  first = spell.seen[0]
  last = spell.seen[spell.seen.size - 1]
  (first == last or is_unbroken(rows, spell.fingerprint, first, last))
    and (every at in spell.seen {
      first <= at <= last and was_seen(rows, spell.fingerprint, at)
    })
    and every span in spell.known { first <= span.to <= last }
}

// The spell can go on from `at`.
spec fn ends_cleanly(rows: [Row], spell: Spell, at: Int) -> Bool {
  spell.seen[spell.seen.size - 1] == at and is_unbroken(rows, spell.fingerprint, spell.seen[0], at)
}

// The row is one of the spell's fetches.
pub spec fn is_fetch_of(spell: Spell, row: Row) -> Bool {
  shows(row, spell.fingerprint) and spell.seen[0] <= row.at <= spell.seen[spell.seen.size - 1]
}

pub spec fn is_in_a_spell(all: [Spell], row: Row) -> Bool {
  any spell in all { is_fetch_of(spell, row) }
}

// Each spell is over before the next is seen, apart from different versions in a single second.
pub spec fn are_in_order(all: [Spell]) -> Bool {
  (every spell in all { spell.seen[0] <= spell.seen[spell.seen.size - 1] })
    and every j in 0..all.size {
      every i in 0..j { comes_before(all[i], all[j]) }
    }
}

spec fn comes_before(a: Spell, b: Spell) -> Bool {
  a.seen[a.seen.size - 1] < b.seen[0]
    or (a.seen[0] == b.seen[b.seen.size - 1]
      and a.seen[a.seen.size - 1] == b.seen[0]
      and a.fingerprint != b.fingerprint)
}

// The rows have to be for one address, and in order of time. The spells come out in order too, and
// so do both ends of their possible spans.
pub fn spells(rows: [Row]) -> List<Spell> {
  // An error response never stands in for content.
  claim every spell in result { was_downloaded(rows, spell.fingerprint) }
  claim every spell in result { is_backed(rows, spell) }
  claim every spell in result { is_one_spell(rows, spell) }
  claim are_in_order(result)

  // No fetch of a version that was downloaded is left out.
  claim every row in rows {
    if shows_content(rows, row) { is_in_a_spell(result, row) }
  }

  var all = all_spells(rows)

  // A version that was only ever answered with "not modified" ends others, but can't be replayed.
  downloaded =
    Set.of(rows.filter_map(row => if row.is_download() { row.fingerprint } else { none }))
  all.retain(spell => downloaded.has(spell.fingerprint))
  all
}

// The spells of every version that was seen, whether or not it was downloaded.
fn all_spells(rows: [Row]) -> List<Spell> {
  claim every spell in result { is_backed(rows, spell) and is_one_spell(rows, spell) }
  claim are_in_order(result)
  claim every row in rows {
    if is_sighting(row) { is_in_a_spell(result, row) }
  }

  var all = List<Spell>()
  var open_from = 0  // The spells from here on haven't been seen to end.
  var was_sole = false
  answers = readings.of_rows(rows)
  for index, reading in answers {
    invariant every spell in all { is_backed(rows, spell) and is_one_spell(rows, spell) }
    invariant if was_sole {
      index > 0
        and open_from == all.size - 1
        and ends_cleanly(rows, all[open_from], answers[index - 1].at)
    }

    invariant are_in_order(all)
    invariant every spell in all {
      index > 0 and spell.seen[spell.seen.size - 1] <= answers[index - 1].at
    }

    invariant if was_sole {
      every spell in all[..open_from] { spell.seen[spell.seen.size - 1] < all[open_from].seen[0] }
    }

    invariant every row in rows {
      if index > 0 and row.at <= answers[index - 1].at and is_sighting(row) {
        is_in_a_spell(all, row)
      }
    }

    prove every row in rows {
      if is_sighting(row) and row.at <= reading.at {
        is_in_a_spell(all, row)
          or (row.at == reading.at
            and any sighting in reading.sightings { shows(row, sighting.fingerprint) })
      }
    }

    spec before = all
    sole = reading.sole_sighting()
    date = sole?.modified
    if was_sole and sole is some(sighting) and sighting.fingerprint == all[open_from].fingerprint {
      all[open_from].extend(reading, date)
      prove every i in 0..before.size {
        every row in rows {
          if is_fetch_of(before[i], row) { is_fetch_of(all[i], row) }
        }
      }

      prove every row in rows {
        if is_in_a_spell(before, row) { is_in_a_spell(all, row) }
      }

      prove every row in rows {
        if is_sighting(row) and row.at == reading.at { is_fetch_of(all[open_from], row) }
      }

      continue
    }

    // A date from before the previous answer is contradicted by it, as when an old file is put
    // back.
    changed_at = date_after(date, reading.previous_answer)
    for edit spell in all[open_from..] {
      spell.possible = Span { from: spell.possible.from, to: (changed_at else reading.at) - 1 }
    }

    open_from = all.size
    was_sole = sole is not none
    for sighting in reading.sightings {
      all.push(Spell {
        fingerprint: sighting.fingerprint,
        seen: [reading.at],
        known: [vouched_for(reading, date)],
        possible: Span {
          from: changed_at else just_after(reading.previous_answer),
          to: far_future,
        },
      })
    }

    prove all.size == before.size + reading.sightings.size
    prove every i in 0..before.size {
      all[i].seen == before[i].seen and all[i].fingerprint == before[i].fingerprint
    }

    prove every i, sighting in reading.sightings {
      all[before.size + i].fingerprint == sighting.fingerprint
        and all[before.size + i].seen == [reading.at]
    }

    prove every row in rows {
      if is_in_a_spell(before, row) { is_in_a_spell(all, row) }
    }

    prove every row in rows {
      if is_sighting(row) and row.at == reading.at { is_in_a_spell(all, row) }
    }
  }

  all
}

// The position of the spell that one of the rows belongs to, or none if it shows no content.
pub fn spell_of(all: [Spell], row: Row) -> Size? {
  proved require are_in_order(all)
  claim if result is some(index) { index < all.size and is_fetch_of(all[index], row) }
  claim every index, spell in all {
    if is_fetch_of(spell, row) { result == index }
  }

  fingerprint = try readings.version_in(row)
  first = all.partition_point(spell => spell.last_seen() < row.at)
  end = all.partition_point(spell => spell.first_seen() <= row.at)
  first + try all[first..end].find_where(spell => spell.fingerprint == fingerprint)
}

// Seeing the same version twice vouches for the time between, unless a fetch failed in between, or
// the date says that the file was written again, perhaps after holding something else.
fn Spell.extend(edit self, reading: Reading, date: Dated?) {
  last = @known.size - 1
  if @known[last].to == reading.previous_fetch
      and date_after(date, reading.previous_fetch) is none {
    @known[last] = Span { from: @known[last].from, to: reading.at }
  } else {
    @known.push(vouched_for(reading, date))
  }

  @seen.push(reading.at)
}

// The time that one sighting is evidence for. Its date doesn't reach back over another fetch.
fn vouched_for(reading: Reading, date: Dated?) -> Span {
  Span { from: date_after(date, reading.previous_fetch) else reading.at, to: reading.at }
}

fn date_after(date: Dated?, limit: Time) -> Dated? {
  if date is some(at) and at > limit { at } else { none }
}

fn just_after(at: Time) -> Time {
  if at == far_past { far_past } else { at + 1 }
}
