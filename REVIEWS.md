# Reviews

## 2027-01-09, of commit 062df2d
I tried odd, cut-off and repeated CSV files, odd times, a full disk, tens of thousands of respelled
addresses, relative locations, 17 shapes of large log, and most of README.md's limits. I also wrote a
brute-force model, and ran 860,000 small random logs with redirects, ties and 304s, with and without
`--trust-304` and `--all-parts`. The labels all agreed (mismatched and incomplete counted alike),
shuffling the rows changed nothing, and nothing panicked.

### Bugs, worst first
**1. Parts that redirect can take memory by the square of the log: 8 GB for a file of 5 MB.** A site
is crawled twice. Each page has a lost picture, and these all redirect to one address whose content
differs at each fetch, as an error page with a clock does.

    awk -v n=16000 'BEGIN { print "url,fetched,status,fingerprint,modified,parent,location"
      for (m = 3; m <= 4; m++) for (i = 0; i < n; i++) {
        t = sprintf("20260%d01%02d%02d%02d", m, i / 1800, i / 30 % 60, i % 30 * 2)
        print "http://e/p" i "," t ",200,p,,,"
        print "http://e/i" i "," t ",302,,,http://e/p" i ",/gone"
        print "http://e/gone," t ",200,g" t ",,http://e/i" i "," } }' > lost.csv
    tmp/main judge lost.csv --brief

- *Right:* tens of megabytes, as it takes (45 MB) if `/gone` never changes. These are 96,000 rows, and
  README.md gives 600 MB for a million. Its costly kinds are frames, pages and a page's own hops, and
  this log has no frame, no page that redirects, and three items in each capture.
- *Did:* the right labels, in 0.5 GB for 4,000 pages, 2 GB for 8,000 and 8 GB for 16,000, even with
  `--url` for one page. At that rate 32,000 pages need 32 GB, which I didn't run.
- It's the same if `/gone` keeps its content but has a new modification date at each fetch.
- One crawl is enough if the pages share a tracking pixel. For each page `/pN`, 5 seconds apart, its
  part `/ad` redirects to `/tN`, which a second later redirects to `/ad`, which a second later gives
  the same 200. Each hop's parent is the one before. 16,000 pages (64,000 rows) took 8 GB.

**2. An address with a space just before its `#` isn't normalized, so a capture can be wrongly
consistent, with no warning.** An earlier closing note mentions it, but README.md and NOTES.md don't.

    url,fetched,status,fingerprint,modified,parent
    http://e/f.eot? #iefix,20260301100000,200,A,,http://e/
    http://e/old,20260303100000,200,o,,
    http://e/f.eot?%20,20260303100000,200,B,,http://e/old
    http://e/,20260304100000,200,p,,
    http://e/f.eot? #iefix,20260305100000,200,A,,http://e/

- *Right:* `http://e/` is possible. README.md drops fragments and escapes a space after the host, so
  the font is one address that went A, B, A, and SPEC.md keeps those spells apart. The program says
  possible if that space is written `%20`.
- *Did:* consistent, with A "known live" from March 1 to 5, across the fetch of B.
- Likewise the page `http://e/a #top` loses the parts whose parent is `http://e/a%20` (consistent, with
  a warning), and a redirect to `/a #top` misses the download of `http://e/a%20` (incomplete).

**3. A log is refused if two columns that the program doesn't use have the same name.** This is minor.

    url,fetched,status,fingerprint,modified,parent,note,note
    http://e/,20260301100000,200,p,,,a,b

- *Right:* one consistent capture, since README.md says that other columns are ignored.
- *Did:* "two columns have the same name", and exit code 2.

### For the owner to decide
These follow the written rules or limits, but could hurt a user. I saw each one. The first six give
"consistent" with no warning.

1. **Should a 304 be trusted when the log shows that the last download is out of date?** A picture is
   downloaded as A on March 1, and has bare 304s on the 7th and 9th. With `--trust-304`, a page of the
   8th is consistent with A even if a 304 on the 3rd gave another fingerprint. So is a page of the 6th
   if the 304 on the 9th says that the picture was modified on the 5th, after A was downloaded.
2. **Should one empty download claim all later empty 304s?** A page once gives a 200 with no bytes,
   and then its real content. A later 304 with the digest of no bytes is a consistent capture of the
   *empty* page, even with `--trust-304`, though the real content was downloaded last.
3. **Should a target get the parts that are logged under its redirect?** `/` redirects to `/new`, whose
   row has no parent, and a 404 picture has the parent `/`. Then `/` is incomplete, but the same fetch
   of `/new` is consistent, as "the logs name no parts". `--all-parts` doesn't change that.
4. **Should `--brief` say when parts were left out?** A 404 part that's fetched for a page's first
   version, after its second was, leaves the first consistent. Only the longer reports hint at it.
5. **Should a last row with no line ending get a warning?** If a log is cut just after a row's last
   comma, that part becomes a page, and its own page is consistent without it.
6. A lost picture that redirects to an error page with a 200 counts as content, as README.md says.
7. A page whose parts spell its Unicode host as `xn--` is consistent without them, with a warning.
8. **Is it acceptable that `--trust-304` makes a recrawl one of the costly kinds?** 32,000 pages that
   share two ever-changing counters, crawled again with bare 304s (192,000 rows), take 0.25 s without
   the option and 121 s with it. README.md lists the kind, but says that the option adds about a second.
9. **Should a cookie check count as a loop?** A page that redirects to `/c`, which redirects back, is
   incomplete with "redirect loop", though the page is downloaded at the next fetch.
10. These give a worse label than the content deserves, as README.md or NOTES.md says: a target's bare
    304 before its download, a first date that a later fetch contradicts, a 304 whose fingerprint was
    never downloaded, and a picture that has since redirected to an error.

## 2027-01-09, a second review, of commit 62b7bce
The code hasn't changed since the review above, so its bugs stand. I looked where it didn't:
- **The printed reports.** For 575,000 captures from random logs, I checked the brief, full and JSON
  reports against each other and against `spells`: standings, moments, notes and `--all-parts`.
- **Sites with a known history,** crawled with delays, errors, redirects, `parent_fingerprint` and 304s
  (111,000 captures). Every consistent capture really was live for all of the time that's printed. A
  download that was whole when fetched was mismatched only with borrowed parts or a version that came back.
- **Odd text and ways to run it:** control characters in addresses, fingerprints and dates, 129,000 odd
  addresses read back as printed, the years 0 and 9999, links, pipes, closed streams and its own output.
- **25 shapes of large log,** many with fetches in one second or with redirects of several hops.

### Bugs
**1. A redirecting page takes time by the square of its captures if its target gave two versions in
one second: 199 s for a file of 7.5 MB.** `/` redirects to `/home`, and both are captured every quarter
of an hour for a year. `/home` and two parts differ at each fetch, and the parts are logged under `/`.

    awk -v n=32000 -v late=0 'BEGIN { print "url,fetched,status,fingerprint,modified,parent,location"
      for (i = 0; i < n; i++) {
        t = sprintf("2026%02d%02d%02d%02d0", 1 + i / 2688, 1 + i / 96 % 28, i / 4 % 24, i % 4 * 15)
        print "http://e/," t "0,301,,,,/home"
        print "http://e/home," t "0,200,a" i ",,http://e/,"
        print "http://e/home," t late ",200,b" i ",,,"
        print "http://e/ad," t "1,200,c" i ",,http://e/,"
        print "http://e/count," t "2,200,d" i ",,http://e/," } }' > twice.csv
    tmp/main judge twice.csv --brief

- *Right:* under a second. With `late=5`, which only puts the second fetch of `/home` five seconds
  later, it gives the same totals in 0.5 s. README.md gives 4 s for a million rows, and these are
  160,000. It's none of the costly kinds: there are two pages, no frame, at most four items in a
  capture, and no chain that comes back to a fork.
- *Did:* the right labels, in 11 s for `n=8000`, 47 s for 16,000 and 199 s for 32,000, in a release
  build. Without the rows for `/count`, it takes 0.4 s.

### For the owner to decide
These follow the written rules or limits, but could hurt a user. I saw each one, and none gets a warning.

1. **Should a site's move change the labels of its old captures?** `/` is consistent in 2020 and 2021,
   and gone after that. In 2026 it redirects to `https://e/`, and that to `https://www.e/`, with both
   hops logged under `/`. The second hop becomes a part of the old page, and both old captures turn
   mismatched. It can go the other way too. A download that borrowed a 404 picture turns from incomplete
   to *consistent* once a later redirect's picture is logged under it, as it then borrows nothing.
2. **Should parts with one-off addresses pile up?** Each page embeds one unchanging frame, whose pixel
   is `/px?1`, `/px?2` and so on. Every capture then needs every pixel. Of 32,000 pages, each fetched
   whole within two seconds, one is consistent, and `--brief` takes 182 s, a kind that README.md doesn't
   list. If one pixel gives a 503, every page is incomplete. It's the same when a shared picture takes
   two hops to a signed address, and the last hop is logged under the first.
3. **Should a row with a fingerprint but no status be refused?** Web archives' indexes write a revisit
   that way, with `-`. A picture is A on March 1, such a row gives B on the 3rd, and it's A on the 5th.
   A page of the 4th is *consistent*, where a 200 in that row makes it possible.
4. **Should an address with a backslash in its path be normalized?** The same A, B, A history is
   *consistent* if A's rows have `/i\a~.png` and B's has `/i\a%7E.png`. README.md says that these are
   compared as written, but rule 7 in NOTES.md leaves that exception out.
5. **What if a crawler logs a page a second after its parts?** From the second version on, each one's
   parts go to the version before. Of three versions, the second had a 404 picture and is *consistent*,
   and the first is incomplete for it. README.md's limits give only the case of a part that's late.
6. **Should a date that's just after its fetch be ignored?** A picture is A on March 1 and 5, and the
   second fetch's date is two seconds ahead, as from a fast clock. That shows that it was written again,
   but leaves no gap, so a page of the 3rd is *consistent*.
7. **Should a log with no captures get a warning?** If a tool gives every row the page's address as its
   parent, the page's own row included, the answer is "0 captures", with exit code 0.
8. A page's 503 and its 200 in one second are two captures, one of them incomplete, though NOTES.md
   says that such a failure is overlooked. A page's row with no status hides a 404 in the same second,
   and the report says "never fetched".
9. A beacon that answers 204, as it's meant to, makes its page incomplete.
