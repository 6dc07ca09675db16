// The terms in which claims say what a log shows. They're written from the rules, and share only
// `is_empty_digest` with what they check. Those that take `rows` take the rows for one address.
import ./crawl_log { Row }
import ./empty_digests { is_empty_digest }
import ./times { Dated }
import ./versions { Version }

pub spec fn rows_for(log: [Row], address: Text) -> [Row] {
  log.filter(row => row.address == address)
}

// The row names a part of this parent. Nothing is a part of itself.
pub spec fn is_under(row: Row, parent: Text) -> Bool {
  row.parent == parent and row.address != parent
}

// The terms below depend only on which rows there are, and not on their order or repeats.
pub spec fn are_same_rows(a: [Row], b: [Row]) -> Bool {
  (every row in a { b.has(row) }) and every row in b { a.has(row) }
}

pub spec fn is_success(row: Row) -> Bool { row.status is some(200 | 203 | 304) }

pub spec fn is_redirect(row: Row) -> Bool {
  row.status is some(301 | 302 | 303 | 307 | 308) and row.location is not none
}

pub spec fn redirects(log: [Row], from: Text, to: Text) -> Bool {
  any row in log {
    row.address == from and is_redirect(row) and row.location == to
  }
}

// A count with no limit.
pub spec data Steps { count: Int }

pub spec fn reaches_within(log: [Row], from: Text, to: Text, hops: Int) -> Bool {
  from == to
    or (hops > 0 and any next: Text {
      redirects(log, from, next) and reaches_within(log, next, to, hops - 1)
    })
}

// The addresses are the same, or redirects lead from one to the other, whenever they were fetched.
pub spec fn reaches(log: [Row], from: Text, to: Text) -> Bool {
  opaque
  any steps: Steps { reaches_within(log, from, to, steps.count) }
}

pub spec fn shows(row: Row, version: Version) -> Bool {
  match version {
    :content(fingerprint) => is_success(row) and row.fingerprint == fingerprint
    :redirect(target) => is_redirect(row) and row.location == target
  }
}

pub spec fn is_sighting(row: Row) -> Bool {
  is_redirect(row) or (is_success(row) and row.fingerprint is not none)
}

// The row says what was at the address, or that nothing was.
pub spec fn is_answer(row: Row) -> Bool {
  row.status is some(301 | 308 | 404 | 410) or is_sighting(row)
}

// The row is an answer or an error.
pub spec fn is_fetch(row: Row) -> Bool {
  is_answer(row) or (row.status is not none and not is_success(row))
}

pub spec fn was_seen(rows: [Row], version: Version, at: Int) -> Bool {
  any row in rows { row.at == at and shows(row, version) }
}

// A redirect has no date.
pub spec fn was_dated(rows: [Row], version: Version, date: Int) -> Bool {
  any row in rows {
    is_success(row) and row.modified == date and date <= row.at and shows(row, version)
  }
}

pub spec fn was_downloaded(rows: [Row], version: Version) -> Bool {
  any row in rows { row.status is some(200 | 203) and shows(row, version) }
}

// The version can be picked: it's a redirect that was seen, or content that was downloaded.
pub spec fn was_obtained(rows: [Row], version: Version) -> Bool {
  any row in rows { row.status != 304 and shows(row, version) }
}

// The row is a 304 with the digest of no bytes, and its address was never downloaded with that
// fingerprint.
pub spec fn is_empty_304(log: [Row], row: Row) -> Bool {
  row.status == 304
    and row.fingerprint is some(fingerprint)
    and is_empty_digest(fingerprint)
    and not was_downloaded(rows_for(log, row.address), :content(fingerprint))
}

pub spec fn is_bare_304(row: Row) -> Bool { row.status == 304 and row.fingerprint is none }

pub spec fn is_download_of(row: Row, address: Text) -> Bool {
  row.address == address and row.status is some(200 | 203) and row.fingerprint is not none
}

// This was downloaded from the address by `at`, and no other version was seen there from that
// second to `at`.
pub spec fn is_standing_download(log: [Row], address: Text, fingerprint: Text, at: Int) -> Bool {
  any row in log {
    is_download_of(row, address)
      and row.fingerprint == fingerprint
      and row.at <= at
      and every other in log {
        if other.address == address and is_sighting(other) and row.at <= other.at <= at {
          shows(other, :content(fingerprint))
        }
      }
  }
}

// The row shows a version that can be replayed.
pub spec fn shows_content(rows: [Row], row: Row) -> Bool {
  is_success(row)
    and row.fingerprint is some(fingerprint)
    and was_downloaded(rows, :content(fingerprint))
}

// The row shows a version that can be picked.
pub spec fn shows_usable(rows: [Row], row: Row) -> Bool {
  is_redirect(row) or shows_content(rows, row)
}

// Of the seconds from `from` on in which the address was tried, `at` is the first. It's none if
// there aren't any.
pub spec fn is_first_try(rows: [Row], from: Int, at: Dated?) -> Bool {
  (if at is some(first) {
    from <= first and any row in rows { row.at == first and row.status is not none }
  })
    and every row in rows {
      if row.status is not none and from <= row.at { at is some(first) and first <= row.at }
    }
}

// The time starts with a sighting of the version or with its modification date, and ends with a
// sighting. The version was seen in every second of it in which the address was fetched.
pub spec fn is_evidence(rows: [Row], version: Version, from: Int, to: Int) -> Bool {
  (was_seen(rows, version, from) or was_dated(rows, version, from))
    and was_seen(rows, version, to)
    and every row in rows {
      if from <= row.at <= to and is_fetch(row) { was_seen(rows, version, row.at) }
    }
}

// Every answer in this time was this version.
pub spec fn is_unbroken(rows: [Row], version: Version, from: Int, to: Int) -> Bool {
  every row in rows {
    if from <= row.at <= to and is_answer(row) { shows(row, version) }
  }
}

// The address answered in both of these seconds and in none between, and not just with this
// version.
pub spec fn is_break(rows: [Row], version: Version, earlier: Int, later: Int) -> Bool {
  earlier < later
    and has_answer_at(rows, earlier)
    and has_answer_at(rows, later)
    and (every row in rows {
      if is_answer(row) { not earlier < row.at < later }
    })
    and not is_unbroken(rows, version, earlier, later)
}

pub spec fn has_answer_at(rows: [Row], at: Int) -> Bool {
  any row in rows { row.at == at and is_answer(row) }
}

// The answers in this second weren't all one version.
pub spec fn is_mixed(rows: [Row], at: Int) -> Bool {
  every version: Version { not is_unbroken(rows, version, at, at) }
}

// This version was the last that was seen by `at`, or the first if none had been. Content that was
// never downloaded is passed over.
pub spec fn was_last_seen(rows: [Row], version: Version, at: Int) -> Bool {
  any row in rows {
    shows(row, version) and every other in rows {
      if shows_usable(rows, other) and not shows(other, version) {
        not row.at < other.at <= at and (row.at <= at or row.at <= other.at)
      }
    }
  }
}

// The same, but redirects are passed over too.
pub spec fn was_last_content(rows: [Row], version: Version, at: Int) -> Bool {
  any row in rows {
    shows(row, version) and every other in rows {
      if shows_content(rows, other) {
        not row.at < other.at <= at and (row.at <= at or row.at <= other.at)
      }
    }
  }
}
