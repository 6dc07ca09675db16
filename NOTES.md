# Notes

## Open questions
1. **Is it the 404 that ends a spell, if a download shares its second?** A 404 doesn't keep a later
   304 bare, and rule 8 says that one with the digest of no bytes never ends a spell. I took it that
   the 404 ended this one. So the trusted 304 begins another spell of the same version, and the first
   is possibly live only until then.

## Rules that must always hold
1. A capture is called consistent only when the page, every one of its parts and every hop of their
   redirects have their own evidence that covers one common moment.
2. An error response never stands in for content. Nor does a redirect: a capture is incomplete unless
   each of its chains ends in a download.
3. If an address changed and later changed back, its two spells stay separate.
4. No part that the log gives a capture is left out of it, however deeply it's nested.
5. A capture is never called mismatched or incomplete if some choice of parts could have been online
   with it, and never just possible if some choice is known to have been.
6. The order of the rows, and how they're split into files, makes no difference.
7. Respelling an escape in a path or a query, in any row, never changes an answer. That's changing
   the case of its hex digits, or writing a letter, a digit or one of `-._~|^{}` with or without one.
8. A 304 with the digest of no bytes never ends a spell, with or without `--trust-304`, unless its
   address was downloaded with that fingerprint.
9. An address that's wider than 80 columns never widens another line.
10. Each hop of a page that redirects is held to its target's first fetch in that second or later.
    No other copy stands in.
11. Redirects never change the answers for a log without a `location`.
12. A 304 never brings content that wasn't downloaded from its own address.
13. Without `--trust-304`, a bare 304 is never a fetch of any version.
14. In a valid address, writing a space before its `#` as `%20` never changes an answer.

## Other rules
- Only 200 and 203 bring content. A version that a 304 names can be picked only if it was also
  downloaded from that address.
- Under `--trust-304`, a 404, a 410, or a 301 or 308 without a `location` doesn't keep a later 304
  bare. It still ends the download's spell, so the trusted 304 begins another.
- A trusted 304's modification date counts, as that of a 304 with a fingerprint does.
- A fetch of a page that brought neither content nor a redirect is an incomplete capture. An older
  copy never stands in.
- Times are cut to whole seconds. Versions that were seen in the same second are each known for only
  that second. A failed fetch is overlooked if another in that second succeeded.
- A modification date is ignored if it's after the fetch or before 1990. If it can't be read, it's
  ignored with a warning.
- Of the dates that one version is given in one second, the latest counts.
- A date vouches for nothing if another version was seen since then, or a fetch has failed since.
- A new date on unchanged content leaves a gap in what's known, from the previous fetch to that date.
- A fetch without a date takes the next fetch's, if the content is the same and the date is earlier.
- A part that was fetched before any version of its parent belongs to the first version.
  Content that was never downloaded is passed over, so its parts count for the one before it.
  Those that give its `parent_fingerprint` count for none, and get a warning.
- A row that names its own address as its parent is a fetch, but neither a part nor a capture.
- A download with no parts in the log borrows those of the nearest download on each side that has
  some, and the report says so. If no download has any, the page is consistent by itself.
  `--all-parts` only adds parts, so a version keeps what it borrowed.
- The common moment may be any in the page's spell, and in those of its hops. The one that's closest
  to the capture is used, or the earlier of two. If there's none, the parts are matched to the time
  of the capture.
- Of a page's target's fetches in one second, the best is the one that gives the best label, and then
  the closest moment. A download wins a tie with a redirect. If all failed, the lowest status is shown.
- A row without a status isn't a fetch of a page's target. A 304 that stays bare is one, and brings no
  content, so the capture is incomplete even if a download follows.
- A location is compared as it's written if its `url` doesn't begin with a scheme and `//`.
- A target that has no row is missing from its captures, and `spells` doesn't list it.
- A `parent_fingerprint` never names a redirect. The spells of one redirect share their parts, which
  are listed even if it's in a loop.
- A capture that's both incomplete and mismatched is called incomplete.
- A `%` that begins no escape becomes `%25` in a path. In a query it stays, unless what follows it
  decodes to two hex digits: `?%%32F` is `?%252F`, and not `?%2F`.
- One bad row stops the run, since leaving it out could change a verdict. Every bad row is listed,
  up to the first that isn't valid CSV. A parent that isn't in the logs gets a warning.
- Results are in order of address and then time. A fetch that's logged twice is one capture, and so
  are all of a page's fetches in one second that brought neither content nor a redirect.
- In the full report, addresses are padded to the widest in their capture that takes at most 80
  columns of a terminal. A wider one is printed whole. Fingerprints are padded to the widest.
