// Decides what each 304 says, before anything else is worked out.
import ./bare_304s
import ./crawl_log { Row }
import ./empty_digests

// It needs the rows of all the logs.
pub fn interpret(edit rows: [Row], trust_304: Bool) {
  // This comes first, since the 304s that it makes bare are trusted too.
  empty_digests.drop_from_304s(edit rows)
  if trust_304 { bare_304s.trust(edit rows) }
}
