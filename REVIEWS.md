# Reviews

## 2027-01-09, of commit 062df2d
I tried odd, cut-off and repeated CSV files, odd times, a full disk, tens of thousands of respelled
addresses, relative locations, 17 shapes of large log, and most of README.md's limits. I also wrote a
brute-force model, and ran 860,000 small random logs with redirects, ties and 304s, with and without
`--trust-304` and `--all-parts`. The labels all agreed (mismatched and incomplete counted alike),
shuffling the rows changed nothing, and nothing panicked.

### Bugs, worst first
**1. Parts that redirect can take memory by the square of the log: 8 GB for a file of 5 MB.** A site
is crawled twice. Each page has a lost picture, and these all redirect to one address whose content
differs at each fetch, as an error page with a clock does.

    awk -v n=16000 'BEGIN { print "url,fetched,status,fingerprint,modified,parent,location"
      for (m = 3; m <= 4; m++) for (i = 0; i < n; i++) {
        t = sprintf("20260%d01%02d%02d%02d", m, i / 1800, i / 30 % 60, i % 30 * 2)
        print "http://e/p" i "," t ",200,p,,,"
        print "http://e/i" i "," t ",302,,,http://e/p" i ",/gone"
        print "http://e/gone," t ",200,g" t ",,http://e/i" i "," } }' > lost.csv
    tmp/main judge lost.csv --brief

- *Right:* tens of megabytes, as it takes (45 MB) if `/gone` never changes. These are 96,000 rows, and
  README.md gives 600 MB for a million. Its costly kinds are frames, pages and a page's own hops, and
  this log has no frame, no page that redirects, and three items in each capture.
- *Did:* the right labels, in 0.5 GB for 4,000 pages, 2 GB for 8,000 and 8 GB for 16,000, even with
  `--url` for one page. At that rate 32,000 pages need 32 GB, which I didn't run.
- It's the same if `/gone` keeps its content but has a new modification date at each fetch.
- One crawl is enough if the pages share a tracking pixel. For each page `/pN`, 5 seconds apart, its
  part `/ad` redirects to `/tN`, which a second later redirects to `/ad`, which a second later gives
  the same 200. Each hop's parent is the one before. 16,000 pages (64,000 rows) took 8 GB.

**2. An address with a space just before its `#` isn't normalized, so a capture can be wrongly
consistent, with no warning.** An earlier closing note mentions it, but README.md and NOTES.md don't.

    url,fetched,status,fingerprint,modified,parent
    http://e/f.eot? #iefix,20260301100000,200,A,,http://e/
    http://e/old,20260303100000,200,o,,
    http://e/f.eot?%20,20260303100000,200,B,,http://e/old
    http://e/,20260304100000,200,p,,
    http://e/f.eot? #iefix,20260305100000,200,A,,http://e/

- *Right:* `http://e/` is possible. README.md drops fragments and escapes a space after the host, so
  the font is one address that went A, B, A, and SPEC.md keeps those spells apart. The program says
  possible if that space is written `%20`.
- *Did:* consistent, with A "known live" from March 1 to 5, across the fetch of B.
- Likewise the page `http://e/a #top` loses the parts whose parent is `http://e/a%20` (consistent, with
  a warning), and a redirect to `/a #top` misses the download of `http://e/a%20` (incomplete).

**3. A log is refused if two columns that the program doesn't use have the same name.** This is minor.

    url,fetched,status,fingerprint,modified,parent,note,note
    http://e/,20260301100000,200,p,,,a,b

- *Right:* one consistent capture, since README.md says that other columns are ignored.
- *Did:* "two columns have the same name", and exit code 2.

### For the owner to decide
These follow the written rules or limits, but could hurt a user. I saw each one. The first six give
"consistent" with no warning.

1. **Should a 304 be trusted when the log shows that the last download is out of date?** A picture is
   downloaded as A on March 1, and has bare 304s on the 7th and 9th. With `--trust-304`, a page of the
   8th is consistent with A even if a 304 on the 3rd gave another fingerprint. So is a page of the 6th
   if the 304 on the 9th says that the picture was modified on the 5th, after A was downloaded.
2. **Should one empty download claim all later empty 304s?** A page once gives a 200 with no bytes,
   and then its real content. A later 304 with the digest of no bytes is a consistent capture of the
   *empty* page, even with `--trust-304`, though the real content was downloaded last.
3. **Should a target get the parts that are logged under its redirect?** `/` redirects to `/new`, whose
   row has no parent, and a 404 picture has the parent `/`. Then `/` is incomplete, but the same fetch
   of `/new` is consistent, as "the logs name no parts". `--all-parts` doesn't change that.
4. **Should `--brief` say when parts were left out?** A 404 part that's fetched for a page's first
   version, after its second was, leaves the first consistent. Only the longer reports hint at it.
5. **Should a last row with no line ending get a warning?** If a log is cut just after a row's last
   comma, that part becomes a page, and its own page is consistent without it.
6. A lost picture that redirects to an error page with a 200 counts as content, as README.md says.
7. A page whose parts spell its Unicode host as `xn--` is consistent without them, with a warning.
8. **Is it acceptable that `--trust-304` makes a recrawl one of the costly kinds?** 32,000 pages that
   share two ever-changing counters, crawled again with bare 304s (192,000 rows), take 0.25 s without
   the option and 121 s with it. README.md lists the kind, but says that the option adds about a second.
9. **Should a cookie check count as a loop?** A page that redirects to `/c`, which redirects back, is
   incomplete with "redirect loop", though the page is downloaded at the next fetch.
10. These give a worse label than the content deserves, as README.md or NOTES.md says: a target's bare
    304 before its download, a first date that a later fetch contradicts, a 304 whose fingerprint was
    never downloaded, and a picture that has since redirected to an error.
