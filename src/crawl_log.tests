const header = "url,fetched,status,fingerprint,modified,parent\n"

test "columns are found by name, and others are ignored" {
  log = parse("""
    Parent, URL ,type,status,fetched,modified,fingerprint
    HTTP://a.org,http://a.org/x.png,image/png,200,19700101000010,"Thu, 01 Jan 1970 00:00:04 GMT",f1
    """)
  row = Row {
    address: "http://a.org/x.png",
    at: 10,
    status: 200,
    fingerprint: "f1",
    modified: 4,
    parent: "http://a.org/",
  }

  expect log == Log { rows: [row] }
}

test "an empty cell and a dash both mean that there's no value" {
  blank = each("", "-", " ")
  row = Row { address: "a", at: 10, status: none, fingerprint: none, modified: none, parent: none }
  expect parse("{header}a,19700101000010,{blank},{blank},{blank},{blank}") == Log { rows: [row] }
}

test "every bad row is reported with its line" {
  log = parse(
    header + """
      ,20260301100000,200,f,,
      a,yesterday,200,f,,
      a,20260301100000,200,f,,
      a,20260301100000,OK,f,,
      a,20260301100000,200,,,
      """
  )
  expect log.errors == [
    Remark { line: 2, message: "the url is empty" },
    Remark { line: 3, message: `fetched should be like 2026-03-01T10:00:00Z, not "yesterday"` },
    Remark { line: 5, message: `the status should be a number, not "OK"` },
    Remark { line: 6, message: "a successful fetch needs a fingerprint" },
  ]
}

test "a log without the columns that verdicts depend on is refused" {
  expect parse("url,fetched,status,fingerprint\n").errors
    == [Remark { line: 1, message: "the header lacks these columns: modified, parent" }]
  expect parse("").errors.size == 1
}

test "a parent's fingerprint may be given, but only with a parent" {
  log = parse("parent_fingerprint,{header}g,a,20260301100000,,,,p\ng,a,20260301100000,,,,")
  expect log.rows.map(row => row.parent_fingerprint) == ["g"]
  expect log.errors == [Remark { line: 3, message: "there's a parent_fingerprint but no parent" }]
}

test "a row is a redirect just if it has a location and one of five statuses" {
  location = each("", "-", "../b")
  for status in 100..600 {
    log = parse("location,{header}{location},http://a.org/x/a,20260301100000,{status},f,,")
    is_redirect = location == "../b" and [301, 302, 303, 307, 308].has(status)
    expect log.rows[0].target() == if is_redirect { "http://a.org/b" } else { none }
  }
}

test "a redirect's modified date gets no warning, since it's never used" {
  expect parse("location,{header}b,a,20260301100000,302,,soon,").warnings.is_empty()
  expect parse("location,{header}b,a,20260301100000,200,f,soon,").warnings.size == 1
}

test "a row that was cut short is an error" {
  expect parse("{header}a,20260301100000,404,,,\nb,2026").errors.map(error => error.line) == [3]
}

test "an unreadable modified date is only a warning" {
  log = parse("{header}a,20260301100000,200,f,0,")
  expect log.errors.is_empty() and log.rows[0].modified is none
  expect log.warnings == [Remark { line: 2, message: `ignoring the modified date "0"` }]
}

test "a damaged log is read without a panic" (position: u16, new_byte: u8?) {
  valid =
    header + `http://a.org/x,20260301100000,200,f,"Sun, 01 Mar 2026 09:00:00 GMT",http://a.org`
  var input = valid.into_bytes()
  index = Int(position) % input.size
  if new_byte is some(byte) { input[index] = byte } else { input.truncate(index) }
  expect parse(input.utf8_lossy()).rows.size <= 1
}
