// Some crawlers log the digest of whatever body they got, and a 304's body is empty.
import ./crawl_log { Row }
import ./terms { is_empty_304 }

const digests_of_no_bytes: List<Text> = [
  "3I42H3S6NNFQ2MSVX7XZKYAYSCX5QBYJ",                                  // SHA-1, in base 32
  "da39a3ee5e6b4b0d3255bfef95601890afd80709",                          // SHA-1
  "d41d8cd98f00b204e9800998ecf8427e",                                  // MD5
  "e3b0c44298fc1c149afbf4c8996fb92427ae41e4649b934ca495991b7852b855",  // SHA-256
]

// The digest may follow a label, such as `sha1:` or `urn:sha1:`.
pub fn is_empty_digest(fingerprint: Str) -> Bool {
  digest = fingerprint.cut_last(':').1 else fingerprint
  digests_of_no_bytes.any(known => digest.equals_no_case_ascii(known))
}

// Makes a bare 304 of each one that has the digest of no bytes, unless the file really is empty.
// It needs the rows of all the logs, since the download that shows so may be in any of them.
pub fn drop_from_304s(edit rows: [Row]) {
  claim every index, row in old rows {
    rows[index] == if is_empty_304(old rows, row) { Row { ..row, fingerprint: none } } else { row }
  }

  empty_files =
    Set.of(rows.filter_map(row => if row.is_download() { as_empty_file(row) } else { none }))
  for edit row in rows {
    if row.status == 304 and as_empty_file(row) is some(file) and not empty_files.has(file) {
      row.fingerprint = none
    }
  }
}

// The row's address and fingerprint, if that's a digest of no bytes.
fn as_empty_file(row: Row) -> (Text, Text)? {
  fingerprint = try row.fingerprint
  if is_empty_digest(fingerprint) { (row.address, fingerprint) } else { none }
}

expect is_empty_digest(each("", "md5:", "urn:MD5:") + "D41d8cd98f00b204e9800998ecf8427E")

test "a fingerprint that only resembles a digest of no bytes isn't one" {
  digest = "d41d8cd98f00b204e9800998ecf8427e"
  expect not is_empty_digest(each("md5={digest}", "0{digest}", "{digest}0", "{digest}:"))
  expect not is_empty_digest(each("", "md5:", digest[1..], digest[..31]))
}
