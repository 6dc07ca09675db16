# Notes

## Open questions
1. **Should `|`, `^`, `{` and `}` always be the same as their escapes?** They're escaped only in an
   address that has something else to escape, such as a space or a non-ASCII letter. So `/café?a|b`
   is `/caf%C3%A9?a%7Cb`, and isn't `/caf%C3%A9?a|b`. A parent that's spelled the other way gets a
   warning, but its page is judged without those parts, and may be called consistent.

## Rules that must always hold
1. A capture is called consistent only when the page and every one of its parts have evidence that
   covers one common moment.
2. An error response never stands in for content.
3. If an address changed and later changed back, its two spells stay separate.
4. No part that the log gives a capture is left out of it, however deeply it's nested.
5. A capture is never called mismatched or incomplete if some choice of parts could have been online
   with it, and never just possible if some choice is known to have been.
6. The order of the rows, and how they're split into files, makes no difference.
7. Respelling an escape in a path or a query, in any row, never changes an answer. That's changing
   the case of its hex digits, or writing a letter, a digit or one of `-._~` with or without one.
8. A 304 with the digest of no bytes never ends a spell, unless that address was downloaded with that
   fingerprint.
9. An address that's wider than 80 columns never widens another line.

## Other rules
- Only 200 and 203 bring content. A version that a 304 names can be picked only if it was also
  downloaded from that address.
- A fetch of a page that brought no content is an incomplete capture. An older copy never stands in.
- Times are cut to whole seconds. Versions that were seen in the same second are each known for only
  that second. A failed fetch is overlooked if another in that second succeeded.
- A modification date is ignored if it's after the fetch or before 1990. If it can't be read, it's
  ignored with a warning.
- Of the dates that one version is given in one second, the latest counts.
- A date vouches for nothing if another version was seen since then, or a fetch has failed since.
- A new date on unchanged content leaves a gap in what's known, from the previous fetch to that date.
- A fetch without a date takes the next fetch's, if the content is the same and the date is earlier.
- A part that was fetched before any version of its parent belongs to the first version.
  A version that was never downloaded is passed over, so its parts count for the one before it.
  Those that give its `parent_fingerprint` count for none, and get a warning.
- A row that names its own address as its parent is a fetch, but neither a part nor a capture.
- A version with no parts in the log borrows those of the nearest version on each side that has
  some, and the report says so. If no version has any, the page is consistent by itself.
  `--all-parts` only adds parts, so a version keeps what it borrowed.
- The common moment may be any in the page's spell. The one that's closest to the capture is used,
  or the earlier of two. If there's none, the parts are matched to the time of the capture.
- A capture that's both incomplete and mismatched is called incomplete.
- A `%` that begins no escape becomes `%25` in a path. In a query it stays, unless what follows it
  decodes to two hex digits: `?%%32F` is `?%252F`, and not `?%2F`.
- One bad row stops the run, since leaving it out could change a verdict. Every bad row is listed,
  up to the first that isn't valid CSV. A parent that isn't in the logs gets a warning.
- Results are in order of address and then time. A fetch that's logged twice is one capture, and so
  are all of a page's fetches in one second that brought no content.
- In the full report, addresses are padded to the widest in their capture that takes at most 80
  columns of a terminal. A wider one is printed whole. Fingerprints are padded to the widest.
