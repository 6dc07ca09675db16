// A crawler that asks only for what has changed gets a 304 for the rest, and may log no
// fingerprint. With --trust-304, the copy that it held is taken to be the last one in the logs.
import ./crawl_log { Row }
import ./readings
import ./terms { is_bare_304, is_download_of, is_sighting, shows, is_standing_download }
import ./times { Dated }
import ./versions { Version }

data SeenVersion { at: Dated, version: Version, is_download: Bool }

// Gives each bare 304 the fingerprint that was last downloaded from its address, unless another
// version was seen in that second or since. It needs the rows of all the logs, since those fetches
// may be in any of them.
pub fn trust(edit rows: [Row]) {
  claim every index, row in old rows {
    rows[index]
      == if is_bare_304(row) { Row { ..row, fingerprint: rows[index].fingerprint } } else { row }
  }

  claim every index, row in old rows {
    every fingerprint: Text {
      if is_bare_304(row) {
        (rows[index].fingerprint == fingerprint)
          == is_standing_download(old rows, row.address, fingerprint, row.at)
      }
    }
  }

  // No row gains content that hadn't been downloaded from its own address.
  claim every index, row in old rows {
    rows[index] == row or any source in old rows {
      is_download_of(source, row.address)
        and source.at <= row.at
        and source.fingerprint == rows[index].fingerprint
    }
  }

  // No row is made to show a change: it only repeats the version that was last seen at its address.
  claim every index, row in old rows {
    if rows[index] != row and rows[index].fingerprint is some(fingerprint) {
      every seen in old rows {
        if is_last_sighting(old rows, row, seen) { shows(seen, :content(fingerprint)) }
      }
    }
  }

  trackers = trackers_by_address(rows)
  for edit row in rows {
    if row.status == 304 and row.fingerprint is none and trackers.get(row.address) is some(own) {
      row.fingerprint = own.standing_at(row.at, proof_only(old rows), proof_only(row.address))
    }
  }
}

// No version was seen at the row's address after `seen`, and in the row's second or earlier.
spec fn is_last_sighting(log: [Row], row: Row, seen: Row) -> Bool {
  seen.address == row.address and is_sighting(seen) and seen.at <= row.at and every other in log {
    if other.address == row.address and is_sighting(other) { not seen.at < other.at <= row.at }
  }
}

spec fn are_in_order(sightings: [SeenVersion]) -> Bool {
  every j in 0..sightings.size {
    every i in 0..j { sightings[i].at <= sightings[j].at }
  }
}

spec fn is_logged_as(row: Row, sighting: SeenVersion) -> Bool {
  row.at == sighting.at
    and shows(row, sighting.version)
    and sighting.is_download == (row.status is some(200 | 203))
}

spec fn are_sightings_of(rows: [Row], address: Text, sightings: [SeenVersion]) -> Bool {
  opaque
  (every sighting in sightings {
    any row in rows { row.address == address and is_logged_as(row, sighting) }
  })
    and every row in rows {
      if row.address == address and is_sighting(row) {
        any sighting in sightings { is_logged_as(row, sighting) }
      }
    }
}

fn sightings_by_address(rows: [Row]) -> Map<Text, List<SeenVersion>> {
  claim every address, own in result {
    every sighting in own {
      any row in rows { row.address == address and is_logged_as(row, sighting) }
    }
  }

  claim every row in rows {
    if is_sighting(row) {
      result.get(row.address) is some(own) and any sighting in own { is_logged_as(row, sighting) }
    }
  }

  var sightings = Map<Text, List<SeenVersion>>()
  for row in rows {
    version = readings.version_in(row) else continue
    sighting = SeenVersion { at: row.at, version, is_download: row.is_download() }
    sightings.get_or_insert(row.address, []).push(sighting)
  }

  sightings
}

fn trackers_by_address(rows: [Row]) -> Map<Text, DownloadTracker> {
  claim every address, own in result { are_sightings_of(rows, address, own.sightings) }
  claim every row in rows {
    if is_sighting(row) { result.has(row.address) }
  }

  sightings = sightings_by_address(rows).into_list()
  spec all = sightings
  var trackers = Map<Text, DownloadTracker>()
  for done, (address, own) in take sightings {
    invariant every address, own in trackers { are_sightings_of(rows, address, own.sightings) }
    invariant every entry in all[..done] { trackers.has(entry.0) }

    trackers[address] = DownloadTracker.of(own)
  }

  trackers
}

// The version was downloaded, and no other was seen in that second or since.
spec fn stands(sightings: [SeenVersion], version: Version) -> Bool {
  any download in sightings {
    download.is_download and download.version == version and every other in sightings {
      if download.at <= other.at { other.version == version }
    }
  }
}

// What was seen at one address, and whether its last download still stood after each sighting.
type DownloadTracker { sightings: List<SeenVersion>, stood: List<Bool> }
  claim are_in_order(@sightings) and @stood.size == @sightings.size
  claim every index, sighting in @sightings {
    @stood[index] == stands(@sightings[..index + 1], sighting.version)
  }

fn DownloadTracker.of(take sightings: List<SeenVersion>) -> DownloadTracker {
  claim every sighting: SeenVersion {
    result.sightings.has(sighting) == (old sightings).has(sighting)
  }

  sightings.sort_by(sighting => sighting.at)
  var stood = List<Bool>(), other_at: Dated? = none, is_standing = false
  for index, sighting in sightings {
    invariant stood.size == index
      and every i in 0..index { stood[i] == stands(sightings[..i + 1], sightings[i].version) }

    invariant is_standing == (index > 0 and stood[index - 1])
    invariant every other in sightings[..index] {
      other.version == sightings[index - 1].version or (other_at is some(at) and other.at <= at)
    }

    invariant other_at is none or any other in sightings[..index] {
      other.at == other_at and other.version != sightings[index - 1].version
    }

    if index > 0 and sightings[index - 1].version != sighting.version {
      other_at = sightings[index - 1].at
      is_standing = false
    }

    if sighting.is_download and other_at != sighting.at { is_standing = true }
    stood.push(is_standing)
  }

  DownloadTracker { sightings, stood }
}

// It's none if nothing was downloaded by `at`, or the last download no longer stood.
fn DownloadTracker.standing_at(
  self,
  at: Dated,
  log: ProofOnly<List<Row>>,
  address: ProofOnly<Text>,
) -> Str? {
  proved require are_sightings_of(log, address, @sightings)
  claim every fingerprint: Text {
    (result == fingerprint) == is_standing_download(log, address, fingerprint, at)
  }

  count = @sightings.partition_point(sighting => sighting.at <= at)
  if try @stood.get(count - 1) { @sightings[count - 1].version.fingerprint() } else { none }
}
