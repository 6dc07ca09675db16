// Reads a crawl log, which is a CSV file with a row for each fetch.
import csv
import ./addresses
import ./terms { is_fetch }
import ./times { Dated }

pub data Row {
  address: Text,
  at: Dated,
  status: Int?,  // It's none for something that was noticed but not fetched.
  fingerprint: Text?,
  modified: Dated?,
  parent: Text?,  // The page or style sheet that embeds this. A page has none.
  parent_fingerprint: Text? = none,
  location: Text? = none,  // This is resolved against the address.
}

// Where the row redirects to, if it's a redirect.
pub fn Row.target(self) -> Str? {
  if @status is some(301 | 302 | 303 | 307 | 308) { @location } else { none }
}

// Whether the server sent the whole content. A 206 has only a piece, and a 204 has nothing.
pub fn Row.is_download(self) -> Bool { @status is some(200 | 203) }

pub data Remark { line: Int, message: Text }

// No verdict may rest on a log that has errors, since a row that's left out could change it.
pub data Log { rows: List<Row> = [], errors: List<Remark> = [], warnings: List<Remark> = [] }

const required_columns = ["url", "fetched", "status", "fingerprint", "modified", "parent"]

type BadRow { message: Text }

pub fn parse(text: Str) -> Log {
  // No row that says what was at its address is accepted and then passed over.
  claim every row in result.rows { row.fingerprint is none or is_fetch(row) }

  var log = Log {}
  log.add_rows(text) catch e {
    log.errors.push(Remark { line: e.line, message: e.kind.message().text() })
  }

  log
}

fn Log.add_rows(edit self, text: Str) {
  var reader = csv.named_reader(text, ',')
  reader.rename_columns(name => name.trim().lower_ascii())
  absent = required_columns.filter(name => not reader.names.any(found => found == name))
  if not absent.is_empty() {
    @errors.push(Remark { line: 1, message: "the header lacks these columns: {absent.join(", ")}" })
    return
  }

  while reader.next() {
    row = read_row(reader) catch bad {
      @errors.push(Remark { line: reader.line, message: bad.message })
      continue
    }

    // Servers do send nonsense in this header, so it doesn't spoil the log.
    if row.modified is none and row.target() is none and cell(reader, "modified") is some(date) {
      @warnings.push(Remark { line: reader.line, message: "ignoring the modified date \"{date}\"" })
    }

    @rows.push(row)
  }
}

// Crawlers write a dash where they have no value.
fn cell(reader: csv.Reader, column: Str) -> Str? {
  value = (try reader.get(column)).trim()
  if value == "" or value == "-" { none } else { value }
}

fn read_row(reader: csv.Reader) -> Row {
  written = cell(reader, "url") else fail BadRow { message: "the url is empty" }
  address = addresses.normalize(written)
  location = cell(reader, "location").map(location => addresses.resolve(address, location))
  at = read_fetch_time(cell(reader, "fetched") else "")
  row = Row {
    address,
    at,
    status: cell(reader, "status").map(text => read_status(text)),
    fingerprint: cell(reader, "fingerprint"),
    modified: if cell(reader, "modified") is some(date) {
      times.parse(date, near: at)
    } else {
      none
    },
    parent: cell(reader, "parent").map(parent => addresses.normalize(parent)),
    parent_fingerprint: cell(reader, "parent_fingerprint"),
    location,
  }

  if row.is_download() and row.fingerprint is none {
    fail BadRow { message: "a successful fetch needs a fingerprint" }
  }

  // Web archives' indexes write a revisit like this, but the log can't show that it was a fetch.
  if row.status is none and row.fingerprint is not none {
    fail BadRow { message: "there's a fingerprint but no status: write a revisit as a 304" }
  }

  if row.parent is none and row.parent_fingerprint is not none {
    fail BadRow { message: "there's a parent_fingerprint but no parent" }
  }

  row
}

fn read_fetch_time(text: Str) -> Dated {
  // An HTTP date with a two-digit year is taken to be from 1971 to 2070.
  times.parse(text, near: 1_609_459_199)
    else fail BadRow { message: "fetched should be like 2026-03-01T10:00:00Z, not \"{text}\"" }
}

fn read_status(text: Str) -> Int {
  text.to_int() else fail BadRow { message: "the status should be a number, not \"{text}\"" }
}
