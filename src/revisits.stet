// Decides what each 304 says, before anything else is worked out.
import ./bare_304s
import ./crawl_log { Row }
import ./empty_digests
import ./terms { is_empty_304 }

// It needs the rows of all the logs.
pub fn interpret(edit rows: [Row], trust_304: Bool) {
  claim every row in rows { not is_empty_304(rows, row) }

  // This comes first, since the 304s that it makes bare are trusted too.
  empty_digests.drop_from_304s(edit rows)
  prove every row in rows { not is_empty_304(rows, row) }
  if trust_304 { bare_304s.trust(edit rows) }
}
