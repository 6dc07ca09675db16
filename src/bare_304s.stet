// A crawler that asks only for what has changed gets a 304 for the rest, and may log no
// fingerprint. With --trust-304, the copy that it held is taken to be the last one in the logs.
import ./crawl_log { Row }
import ./terms { is_bare_304, is_download_of, is_sighting, shows, was_last_downloaded }
import ./times { Dated }

data Download { at: Dated, fingerprint: Text }

fn Download.order(self) -> (Int, Str) { (@at, @fingerprint) }

// Gives each bare 304 the fingerprint that was last downloaded from its address, if there's just
// one. It needs the rows of all the logs, since that download may be in any of them.
pub fn trust(edit rows: [Row]) {
  claim every index, row in old rows {
    rows[index]
      == if is_bare_304(row) { Row { ..row, fingerprint: rows[index].fingerprint } } else { row }
  }

  claim every index, row in old rows {
    every fingerprint: Text {
      if is_bare_304(row) {
        (rows[index].fingerprint == fingerprint)
          == was_last_downloaded(old rows, row.address, fingerprint, row.at)
      }
    }
  }

  // No row gains content that hadn't been downloaded from its own address.
  claim every index, row in old rows {
    rows[index] == row or any source in old rows {
      is_download_of(source, row.address)
        and source.at <= row.at
        and source.fingerprint == rows[index].fingerprint
    }
  }

  // No row is made to show a change: it only repeats the version that was last seen at its address.
  claim every index, row in old rows {
    if rows[index] != row and rows[index].fingerprint is some(fingerprint) {
      every seen in old rows {
        if is_last_sighting(old rows, row, seen) { shows(seen, :content(fingerprint)) }
      }
    }
  }

  downloads = downloads_by_address(rows)
  for edit row in rows {
    if row.status == 304 and row.fingerprint is none and downloads.get(row.address) is some(own) {
      row.fingerprint = last_downloaded(own, row.at)
    }
  }
}

// No version was seen at the row's address after `seen`, and in the row's second or earlier.
spec fn is_last_sighting(log: [Row], row: Row, seen: Row) -> Bool {
  seen.address == row.address and is_sighting(seen) and seen.at <= row.at and every other in log {
    if other.address == row.address and is_sighting(other) { not seen.at < other.at <= row.at }
  }
}

spec fn are_in_order(downloads: [Download]) -> Bool {
  every j in 0..downloads.size {
    every i in 0..j { downloads[i].order() <= downloads[j].order() }
  }
}

spec fn is_logged_as(row: Row, download: Download) -> Bool {
  row.at == download.at and row.fingerprint == download.fingerprint
}

fn downloads_by_address(rows: [Row]) -> Map<Text, List<Download>> {
  claim every _, own in result { are_in_order(own) }
  claim every address, own in result {
    every download in own {
      any row in rows { is_download_of(row, address) and is_logged_as(row, download) }
    }
  }

  claim every row in rows {
    if is_download_of(row, row.address) {
      result.get(row.address) is some(own) and any download in own { is_logged_as(row, download) }
    }
  }

  var downloads = Map<Text, List<Download>>()
  for row in rows {
    if row.is_download() and row.fingerprint is some(fingerprint) {
      downloads.get_or_insert(row.address, []).push(Download { at: row.at, fingerprint })
    }
  }

  for _, edit own in downloads { own.sort_by(download => download.order()) }

  downloads
}

// It's none if nothing was downloaded by `at`, or the last second with a download has two versions.
fn last_downloaded(downloads: [Download], at: Dated) -> Str? {
  proved require are_in_order(downloads)
  claim every fingerprint: Text {
    (result == fingerprint) == any download in downloads {
      download.fingerprint == fingerprint and download.at <= at and every other in downloads {
        if download.at <= other.at <= at { other.fingerprint == fingerprint }
      }
    }
  }

  so_far = downloads[..downloads.partition_point(download => download.at <= at)]
  last = try so_far.last()
  first_tied = so_far[so_far.partition_point(download => download.at < last.at)]
  if first_tied.fingerprint == last.fingerprint { last.fingerprint } else { none }
}
