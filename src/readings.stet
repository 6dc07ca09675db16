// Turns the rows for one address into what its server said in each second.
import ./crawl_log { Row }
import ./spans { far_past }
import ./terms {
  has_answer_at, is_answer, is_fetch, is_mixed, is_sighting, shows, was_dated, was_seen,
}
import ./times { Dated, Time }
import ./versions { Version }

pub data Sighting { version: Version, modified: Dated? }

// A second in which the server gave a definite answer. It nearly always has just one.
pub data Reading {
  at: Dated,
  sightings: List<Sighting>,  // There's one for each version, in order.
  is_gone: Bool,
  previous_answer: Time,  // When the reading before this one was.
  previous_fetch: Time,   // This is later than previous_answer if a fetch has failed since.
} where previous_answer <= previous_fetch < at

// The version that was seen, unless there was none or the answers in this second disagree.
pub fn Reading.sole_sighting(self) -> read Sighting? {
  if @sightings.size == 1 and not @is_gone { @sightings[0] } else { none }
}

type Answer =
  | content   // The row's fingerprint says what was there.
  | redirect  // The row's target says what was there.
  | gone      // Nothing was there.
  | failure   // The address may have been down, but that says nothing of what it held.
  | silence

// An error page's fingerprint is never looked at. A row has a target if it gives a location with a
// redirect's status, so a 301 or a 308 is gone only if it doesn't say where to.
table answer(status: Int?, has_target: Bool, has_fingerprint: Bool) -> Answer {
  _                           | true  | _     => :redirect
  some(200 | 203 | 304)       | false | true  => :content
  some(200 | 203 | 304)       | false | false => :silence
  some(301 | 308 | 404 | 410) | false | _     => :gone
  some(_)                     | false | _     => :failure
  none                        | false | _     => :silence
}

fn answer_in(row: Row) -> Answer {
  answer(row.status, row.target() is not none, row.fingerprint is not none)
}

// The version that this row shows to have been live, if it shows one.
pub fn version_in(row: Row) -> Version? {
  match answer_in(row) {
    :content => :content(try row.fingerprint)
    :redirect => :redirect(try row.target())
    :gone | :failure | :silence => none
  }
}

// Build tools stamp files with 1970 or 1980, which would vouch for them for all of the web's life.
const earliest_real_date = 631_152_000  // 1990-01-01

fn believable_date(row: Row) -> Dated? {
  if answer_in(row) is :redirect { return none }
  date = try row.modified
  if earliest_real_date <= date <= row.at { date } else { none }
}

// Each sighting, and its date, comes from the rows.
pub spec fn is_sourced(rows: [Row], reading: Reading) -> Bool {
  every sighting in reading.sightings {
    was_seen(rows, sighting.version, reading.at)
      and if sighting.modified is some(date) {
        date <= reading.at and was_dated(rows, sighting.version, date)
      }
  }
}

// The rows have nothing that the reading passes over.
pub spec fn misses_nothing(rows: [Row], reading: Reading) -> Bool {
  every row in rows {
    (if is_fetch(row) { not reading.previous_fetch < row.at < reading.at })
      and (if is_answer(row) { not reading.previous_answer < row.at < reading.at })
      and if is_answer(row)
          and row.at == reading.at
          and reading.sightings.size == 1
          and not reading.is_gone {
            shows(row, reading.sightings[0].version)
          }
  }
}

// The reading has every version that was seen in its second, and only if that's the one answer does
// it have a sole sighting.
pub spec fn is_complete(rows: [Row], reading: Reading) -> Bool {
  has_answer_at(rows, reading.at)
    and has_no_repeats(reading.sightings)
    and ((reading.sightings.size == 1 and not reading.is_gone) or is_mixed(rows, reading.at))
    and every row in rows {
      if is_sighting(row) and row.at == reading.at {
        any sighting in reading.sightings { shows(row, sighting.version) }
      }
    }
}

pub spec fn has_no_repeats(sightings: [Sighting]) -> Bool {
  every j in 0..sightings.size {
    every i in 0..j { sightings[i].version != sightings[j].version }
  }
}

pub fn of_rows(rows: [Row]) -> List<Reading> {
  require every i in 1..rows.size { rows[i - 1].at <= rows[i].at }
  claim every reading in result { is_sourced(rows, reading) and misses_nothing(rows, reading) }
  claim every i in 1..result.size { result[i].previous_answer == result[i - 1].at }
  claim every reading in result { is_complete(rows, reading) }
  claim if result.size > 0 { result[0].previous_answer == far_past }
  claim every row in rows {
    if is_answer(row) { result.size > 0 and row.at <= result[result.size - 1].at }
  }

  var readings = List<Reading>()
  var previous_answer: Time = far_past, previous_fetch: Time = far_past
  var start = 0
  while start < rows.size {
    invariant every reading in readings {
      is_sourced(rows, reading) and misses_nothing(rows, reading)
    }

    invariant if readings.last() is some(last) { last.at == previous_answer }
    invariant every row in rows[..start] {
      (if is_fetch(row) { row.at <= previous_fetch })
        and (if is_answer(row) { row.at <= previous_answer })
    }

    invariant every reading in readings { is_complete(rows, reading) }
    invariant (if readings.size > 0 { readings[0].previous_answer } else { previous_answer })
      == far_past
    invariant every row in rows[..start] { start == rows.size or row.at < rows[start].at }

    at = rows[start].at
    end = start + (rows[start..].find_where(row => row.at != at) else (rows.size - start))
    second = rows[start..end]
    start = end
    sightings = sightings_in(second)
    is_gone = second.any(row => answer_in(row) is :gone)
    if is_gone or not sightings.is_empty() {
      reading = Reading { at, sightings, is_gone, previous_answer, previous_fetch }
      prove has_answer_at(rows, at)
      prove if reading.sightings.size > 1 {
        was_seen(rows, reading.sightings[0].version, at)
          and was_seen(rows, reading.sightings[1].version, at)
      }

      prove if reading.sightings.size > 1 { is_mixed(rows, at) }
      prove is_complete(rows, reading)

      // No earlier or later row falls between this reading and the one before.
      prove every index, row in rows {
        (if is_fetch(row) { not previous_fetch < row.at < at })
          and (if is_answer(row) { not previous_answer < row.at < at })
      } by {
        cases index < end - second.size
      }

      // The rows in this second have no other answer than those that the reading holds.
      prove every row in rows {
        if is_answer(row) and row.at == at and not is_gone { is_sighting(row) }
      }

      readings.push(reading)
      previous_answer = at
    }

    if second.any(row => answer_in(row) is not :silence) { previous_fetch = at }
  }

  fill_in_dates(edit readings, proof_only(rows))
  readings
}

// Where rows give one version different dates, the latest is kept, as it vouches for the least.
fn sightings_in(second: [Row]) -> List<Sighting> {
  claim every row in second {
    if version_in(row) is some(version) {
      any sighting in result { sighting.version == version }
    }
  }

  claim every sighting in result {
    any row in second {
      shows(row, sighting.version) and sighting.modified == believable_date(row)
    }
  }

  claim has_no_repeats(result)

  var sightings = List<Sighting>()
  for row in second {
    if version_in(row) is some(version) {
      sightings.push(Sighting { version, modified: believable_date(row) })
    }
  }

  sightings.sort_by(sighting => (sighting.version.order(), -(sighting.modified else 0)))
  prove every j in 0..sightings.size {
    every i in 0..j { sightings[i].version.order() <= sightings[j].version.order() }
  }

  sightings.dedup_by(sighting => sighting.version.order())
  prove every j in 0..sightings.size {
    every i in 0..j { sightings[i].version.order() <= sightings[j].version.order() }
  }

  prove every j in 1..sightings.size {
    sightings[j - 1].version.order() < sightings[j].version.order()
  }

  sightings
}

// Not every crawler records dates, so a sighting without one takes the next sighting's, if that's
// of the same version and says that it hasn't been modified since.
fn fill_in_dates(edit readings: [Reading], rows: ProofOnly<List<Row>>) {
  proved require every reading in readings { is_sourced(rows, reading) }
  claim every reading in readings { is_sourced(rows, reading) }
  claim every index, reading in readings { differ_only_in_dates(reading, old readings[index]) }

  for next in reverse 1..readings.size {
    later = readings[next].sole_sighting() else continue
    earlier = readings[next - 1].sole_sighting() else continue
    date = later.modified else continue
    if earlier.modified is none
        and earlier.version == later.version
        and date <= readings[next - 1].at {
      readings[next - 1].sightings[0].modified = date
    }
  }
}

spec fn differ_only_in_dates(a: Reading, b: Reading) -> Bool {
  (a.at, a.is_gone, a.previous_answer, a.previous_fetch)
      == (b.at, b.is_gone, b.previous_answer, b.previous_fetch)
    and a.sightings.size == b.sightings.size
    and every index, sighting in b.sightings { a.sightings[index].version == sighting.version }
}
