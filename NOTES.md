# Notes

## Open questions
1. **Which version of a page does a part belong to?** A log names a part's parent by its address, and
   the page at that address changes. A part is credited to the version that was last fetched by then.
   That's wrong if somebody works through an old copy's pictures after a newer copy was fetched, and
   the newer copy may then be called consistent on too short a list of parts.
2. **Is a picture that changed after its page was fetched a mismatch?** Here it's only `possible`,
   as the page may have stayed up until then. It's `mismatched` once the log shows that the page
   had changed or gone before the picture did.
3. **Should a redirect be followed?** The spec's logs don't say where one leads, so it isn't. A part
   that only ever redirected is missing.

## Rules that must always hold
1. A capture is called consistent only when the page and every one of its parts have evidence that
   covers one common moment.
2. An error response never stands in for content.
3. If an address changed and later changed back, its two spells stay separate.
4. No part that the log gives a capture is left out of it, however deeply it's nested.
5. A capture is never called mismatched or incomplete if some choice of parts could have been online
   with it, and never just possible if some choice is known to have been.
6. The order of the rows, and how they're split into files, makes no difference.
