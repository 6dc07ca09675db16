// A crawler that asks only for what has changed gets a 304 for the rest, and may log no
// fingerprint. With --trust-304, the copy that it held is taken to be the last one in the logs.
import ./crawl_log { Row }
import ./times { Dated }

data Download { at: Dated, fingerprint: Text }

// Gives each bare 304 the fingerprint that was last downloaded from its address, if there's just
// one. It needs the rows of all the logs, since that download may be in any of them.
pub fn trust(edit rows: [Row]) {
  downloads = downloads_by_address(rows)
  for edit row in rows {
    if row.status == 304 and row.fingerprint is none and downloads.get(row.address) is some(own) {
      row.fingerprint = last_downloaded(own, row.at)
    }
  }
}

// Each address's downloads are in order of time, and then of fingerprint.
fn downloads_by_address(rows: [Row]) -> Map<Text, List<Download>> {
  var downloads = Map<Text, List<Download>>()
  for row in rows {
    if row.is_download() and row.fingerprint is some(fingerprint) {
      downloads.get_or_insert(row.address, []).push(Download { at: row.at, fingerprint })
    }
  }

  for _, edit own in downloads {
    own.sort_by(download => (download.at, download.fingerprint[..]))
  }

  downloads
}

// It's none if nothing was downloaded by `at`, or the last second with a download has two versions.
fn last_downloaded(downloads: [Download], at: Dated) -> Str? {
  so_far = downloads[..downloads.partition_point(download => download.at <= at)]
  last = try so_far.last()
  first_tied = so_far[so_far.partition_point(download => download.at < last.at)]
  if first_tied.fingerprint == last.fingerprint { last.fingerprint } else { none }
}
