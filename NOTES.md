# Notes

## Rules that must always hold
1. A capture is called consistent only when the page, every one of its parts and every hop of their
   redirects have their own evidence that covers one common moment.
2. An error response never stands in for content. Nor does a redirect: a capture is incomplete unless
   each of its chains ends in a download.
3. If an address changed and later changed back, its two spells stay separate.
4. No part that the log gives a capture is left out of it, however deeply it's nested.
5. A capture is never called mismatched or incomplete if some choice of parts could have been online
   with it, and never just possible if some choice is known to have been.
6. The order of the rows, and how they're split into files, makes no difference.
7. Respelling an escape in a valid address, in any row, never changes an answer. In its path or query,
   that's changing the case of the hex digits, or writing a letter, a digit, one of `-._~|^{}` or a
   space before the `#` with or without an escape.
8. A 304 with the digest of no bytes never ends a spell, with or without `--trust-304`, unless its
   address was downloaded with that fingerprint.
9. An address that's wider than 80 columns of a terminal never widens another line. The full report
   prints it whole, and pads the rest to the widest in their capture that takes at most 80.
10. A page is held to its own fetch, and each hop of its redirects to the target's first fetch in that
    second or later. No other copy stands in, so the capture is incomplete if one of those brought
    neither content nor a redirect.
11. A 304 never brings content that wasn't downloaded from its own address, and a bare one is a fetch
    of a version only under `--trust-304`.

## Other rules
- A 404, a 410, or a 301 or 308 without a `location` ends a download's spell, even in the second of
  that download. So a later trusted 304 begins another spell of the same version.
- Times are cut to whole seconds. Versions that were seen in the same second are each known for only
  that second.
- As evidence, a failed fetch is overlooked if another in that second succeeded.
- A modification date is ignored if it's before 1990. If it can't be read, it's ignored with a warning.
- Of the dates that one version is given in one second, the latest counts.
- A date vouches for nothing if another version was seen since then, or a fetch has failed since.
- A new date on unchanged content leaves a gap in what's known, from the previous fetch to that date.
- A fetch without a date takes the next fetch's, if the content is the same and the date is earlier.
- A part that was fetched before any version of its parent belongs to the first version.
- A row whose `parent_fingerprint` was never downloaded from its parent counts for no version, and gets
  a warning. A `parent_fingerprint` never names a redirect.
- A row that names its own address as its parent is still a fetch, though it's no capture.
- The full and JSON reports say when a download has borrowed its parts. If no download of a page has
  any parts, the page is consistent by itself.
- The common moment may be any in the page's spell, and in those of its hops. The one that's closest
  to the capture is used, or the earlier of two.
- Of a page's target's fetches in one second, the best is the one that gives the best label, and then
  the closest moment. A download wins a tie with a redirect. If all failed, the lowest status is shown.
- A row without a status isn't a fetch of a page's target.
- A location is compared as it's written if its `url` doesn't begin with a scheme and `//`.
- A target that has no row is missing from its captures, and `spells` doesn't list it.
- The spells of one redirect share their parts, which are listed even if it's in a loop.
- A `%` that begins no escape becomes `%25` in a path. In a query it stays, unless what follows it
  decodes to two hex digits: `?%%32F` is `?%252F`, and not `?%2F`.
- One bad row stops the run, since leaving it out could change a verdict. Every bad row is listed,
  up to the first that isn't valid CSV. A parent that isn't in the logs gets a warning.
- Results are in order of address and then time. A fetch that's logged twice is one capture, and so
  are all of a page's fetches in one second that brought neither content nor a redirect.
- In the full report, fingerprints are padded to the widest in their capture.
