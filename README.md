# Did This Page Ever Exist

A page is often archived one day and its pictures days later, so a replay may show something that
nobody ever saw. `existed` is a command for archivists who want to know whether it does. It reads
crawl logs, works out when each version of each address was live, picks the best parts for every
*capture* (a fetch of a page), and says whether they were ever online together.

## Judging a log
Build the command with Stet, from the top of this repository:

    stet release -o out/existed

A log is a CSV file with a row for each fetch. In this one, a page is fetched on March 1 and again on
March 7, and its picture is fetched in between:

    cat examples/river.csv

    url,fetched,status,fingerprint,modified,parent
    http://elm.example/,2026-03-01T10:00:00Z,200,home1,,
    http://elm.example/river.jpg,2026-03-06T18:00:00Z,200,river2,2026-03-05T06:00:00Z,http://elm.example/
    http://elm.example/,2026-03-07T11:00:00Z,200,home2,2026-03-03T16:00:00Z,

`judge` gives each capture a label:

    out/existed judge examples/river.csv --brief

    mismatched  2026-03-01T10:00:00Z  http://elm.example/
    consistent  2026-03-07T11:00:00Z  http://elm.example/
    2 captures: 1 consistent, 0 possible, 1 mismatched, 0 incomplete

The server's dates say that the page changed on March 3, and that this picture only appeared on
March 5. So nobody saw the first version of the page with that picture, but the second was online
with it.

| Label | Meaning |
|-|-|
| consistent | The page and all its parts are known to have been live at one moment. |
| possible | There's a moment that nothing rules out, but the evidence doesn't cover it. |
| mismatched | There's content for every part, but no full set can have been live with the page. |
| incomplete | The page or one of its parts has no content, because it only gave errors, was never fetched, or redirects to no content. This label wins over mismatched. |

Without `--brief`, the report lists the version that was picked for each part, with its evidence.
[examples/village.txt](examples/village.txt) is the report for a log that earns all four labels. The
other command, `spells`, lists when each version of each address was live.

    out/existed judge examples/village.csv
    out/existed judge examples/village.csv --url http://elm.example/flood
    out/existed spells examples/village.csv --json

Both commands take several logs, `-` for standard input, `--url` for one address, `--json` for a line
of JSON for each result, and [`--trust-304`](#trusting-bare-304s) for a site that was crawled again.
The exit code is 0 whatever the labels are, 2 for a bad log or command line, 3 if the output couldn't
be written, and 141 if its pipe was closed, as by `| head`.

## How far to trust a label
It's proved that a capture is consistent only if the log has evidence for the page and all its parts
at one moment, that an error response never stands in for content, and that an address which changed
and changed back keeps its two spells apart. It's only tested that the best parts are picked, and so
are comparing addresses, printing the reports and nearly all of reading a log.
[What's proved and what's tested](#whats-proved-and-whats-tested) has the details.

A label is only as good as its log, and [Limits](#limits) lists the ways in which a log can mislead.
The rest of this page is the fine print.

## The log
A log is a CSV file with a header and a row for each fetch, in any order, and `-` means an empty
cell. Columns that aren't listed here are ignored, but a log is refused if two columns have the same
name, even unused ones.

| Column | Holds |
|-|-|
| `url` | The whole address. |
| `fetched` | A time, as `2026-03-01T10:00:00Z`, `20260301100000` or an HTTP date. |
| `status` | The HTTP status. Leave it and `fingerprint` empty for a part that was noticed but not fetched. |
| `fingerprint` | Any digest of the content, written the same way in every log. |
| `modified` | The server's Last-Modified time, if it gave one. |
| `parent` | The page, frame or style sheet that *embeds* this address, and not one that only links to it. It's empty for a page, and each such row is a capture. |
| `parent_fingerprint` | Which version of the parent embeds it. This column may be left out. |
| `location` | Where a redirect leads, which may be relative to `url`. This column may be left out. |

A capture's parts are the ones that the log names, so something that several pages embed needs a row
for each. Without a `parent_fingerprint`, a part belongs to the version of its parent that was last
fetched by then. `judge --all-parts` counts it for every version, which is the stricter test. A
download with no parts in the log *borrows* those of the nearest download on each side that has some.

Addresses in `url`, `parent`, `location` and `--url` are compared without their fragments, default
ports, `.` and `..`, or the case of the scheme and host. A space or a non-ASCII letter after the host
is escaped, even just before the `#`. In a path or a query, the escape of an ASCII letter, a digit or
one of `-._~` is that character, and `|`, `^`, `{` and `}` are always escaped. Every other escape stays
one and is printed in capitals, so `a%2fb` is `a%2Fb` but not `a/b`. Text that isn't a whole and valid
URL, such as one with a backslash in its path, is compared as it's written, as fingerprints are.

## What counts as evidence
Only a 200 or a 203 brings content, and such a fetch is a *download*.

A *spell* is a run of fetches of one version. It ends when the address has another version, is gone
(404, 410) or has moved without a `location` (301, 308). A version is **known** to be live when it's
fetched, back to its modification date, and between two fetches in a row. It's **possibly** live
until a fetch or a date shows otherwise. Other errors leave a gap in what's known, but rule nothing
out. So a verdict trusts servers' dates, and can't see a change that was undone between two fetches
without a trace.

A 304 that gives a fingerprint is a fetch of that version. One that gives none is *bare*, and by
default it says nothing. One with the digest of no bytes counts as bare, unless some log has a
download of that address with exactly that fingerprint. Those digests are SHA-1 in base 32 or hex, and
MD5 and SHA-256 in hex, in any case of letters, alone or after a label that ends in a colon, such as
`sha1:`.

**Write a revisit as a 304.** Web archives' indexes give one a fingerprint and `-` for its status. The
log can't show whether such a row was a fetch, so it's refused like any bad row.

## Trusting bare 304s
A crawler that asks only for what has changed may log a bare 304 for the rest. Each unchanged page is
then incomplete, and unchanged parts earn no evidence. Here [the first crawl](examples/first-crawl.csv)
downloads a page and its logo, and [the second](examples/second-crawl.csv) gets a bare 304 for each:

    out/existed judge examples/first-crawl.csv examples/second-crawl.csv --brief

    consistent  2026-03-02T10:00:00Z  http://elm.example/
    incomplete  2026-03-09T10:00:00Z  http://elm.example/
    2 captures: 1 consistent, 0 possible, 0 mismatched, 1 incomplete

    out/existed judge examples/first-crawl.csv examples/second-crawl.csv --brief --trust-304

    consistent  2026-03-02T10:00:00Z  http://elm.example/
    consistent  2026-03-09T10:00:00Z  http://elm.example/
    2 captures: 2 consistent, 0 possible, 0 mismatched, 0 incomplete

With `--trust-304`, a bare 304 is a fetch of the version that was last downloaded from its address
(200 or 203), in that second or earlier, in any of the logs. It counts like a 304 that gives that
fingerprint: as evidence, with any date that it gives, as a page's capture, and as the fetch that a
redirect leads to. A failed fetch in between still leaves its gap.

The 304 stays bare if nothing was downloaded by then, or two versions were in the second of the last
download. It also does if its address gave a redirect, or a 304 with another fingerprint, from that
second to its own, both included. Trust resumes with the next download. A 404, any other failure or a
date doesn't keep it bare.

**A log can't show which copy the crawler held.** If that copy's download was left out of the logs,
the 304 vouches for the wrong version, and a capture may be consistent on content that had changed.

## Redirects
A row with a `location` and the status 301, 302, 303, 307 or 308 is a *redirect*, and that location
is its *target*. It's a version of its address like any other, but has no date, and is told apart by
its target alone. So even a 302 ends the spell before it, and each hop needs evidence of its own. In
[examples/moved.csv](examples/moved.csv), the logo is old enough, but its redirect was seen too late:

    out/existed judge examples/moved.csv

    possible    2026-04-01T10:00:00Z  http://elm.example/
      Everything may have been live from 2026-03-20T08:00:00Z on. As of 2026-04-01T10:00:00Z:
      live         http://elm.example/           redirect  fetched 2026-04-01T10:00:00Z, known live at 2026-04-01T10:00:00Z -> https://elm.example/
      live         https://elm.example/          home2     fetched 2026-04-01T10:00:00Z, known live from 2026-03-20T08:00:00Z to 2026-04-01T10:00:00Z
      unconfirmed  https://elm.example/logo.png  redirect  fetched 2026-04-03T09:00:00Z, known live at 2026-04-03T09:00:00Z -> https://cdn.example/logo.png
      live         https://cdn.example/logo.png  logo1     fetched 2026-04-03T09:00:00Z, known live from 2026-01-10T08:00:00Z to 2026-04-03T09:00:00Z

    1 capture: 0 consistent, 1 possible, 0 mismatched, 0 incomplete

In JSON, `"redirect"` with the target takes the place of `"fingerprint"`.

- **A part** may be picked as a redirect or as a download, whichever fits best. A redirect's target is
  a part too, with no limit on hops. Redirects that go round in a loop bring no content.
- **A page** that redirects is a capture under its own address, and its whole chain is the page. Each
  hop is held to its target's first fetch in that second or later, or the best of several in one
  second. If there's none, or it brought neither content nor a redirect, or the chain returns to an
  address, the capture is incomplete. A target's row with no parent is a capture of its own too.
- **A row whose parent redirects** is a part of that redirect, if it has no `parent_fingerprint` and
  that's the version last fetched by then (or the first, if none was). It counts for the parent's
  downloads as well, unless it's for the redirect's target, or for an address that the target leads to
  through any redirects in the logs, whenever they were fetched. That holds under `--all-parts` too.
  Redirects neither borrow nor lend parts, and `--all-parts` adds none to them.

## Limits
These can make a capture **wrongly consistent**. Only the last gets a warning.

- A part is credited to the wrong version if it was fetched for an old copy of its page after a newer
  copy was, so a capture may be consistent on too short a list of parts. The full report notes when
  parts were left out, but `--brief` doesn't. A `parent_fingerprint` or `--all-parts` avoids it.
- If a crawler logs a page just after its parts, each version's parts go to the version before it, so
  a version whose picture was lost may be consistent.
- The parts that are logged under a page's redirect don't count for its target's own capture, even
  with `--all-parts`, so that capture may be consistent without them.
- A picture that's logged under a page's old address after a move counts for both the redirect and the
  old downloads, since the log can't show which it's for. That can change an old capture's label either
  way: the picture may not fit, or the download may stop borrowing a part that didn't.
- A redirect to an error page that answers 200 can't be told from a real move, so that page counts as
  the content.
- If a log is cut off just after a row's last comma, that row may lose its parent and become a page,
  and its real page is judged without it.
- A modification date that's after its fetch is ignored, so if a server's clock is fast, a file that
  was written again leaves no gap in the evidence.
- `--trust-304` trusts a bare 304 even if its date says that the file was modified after the last
  download.
- `--trust-304` vouches for the wrong version if the copy that the crawler held isn't in the logs.
- Once an address has given a download of no bytes, each 304 with that digest is a fetch of the empty
  version, even with `--trust-304` and after real content was downloaded.
- An address that isn't a valid URL, such as one with a backslash in its path, has a separate history
  for each spelling, so a change under one spelling doesn't end a spell under another.
- A Unicode host and its `xn--` form are two addresses. A parent that's spelled the other way gets a
  warning, but its page is judged without those parts.

These can give a capture **a worse label than it deserves**.

- Parts with one-off addresses pile up: if an unchanging frame embeds `/px?1`, `/px?2` and so on, every
  capture with that frame needs them all, and one that failed makes them all incomplete. The same
  happens if a shared picture takes two hops to a signed address that's logged under the picture.
- A beacon that answers 204, as it's meant to, has no content, so it makes its page incomplete.
- A page that redirects to a cookie check and back is incomplete for its loop, even if its next fetch
  is a download.
- A page that redirects is incomplete if its target's first fetch is a 304 that stays bare, even if a
  download follows.
- A page's 503 and its 200 in one second are two captures, and the one with the 503 is incomplete.
- When fetches of the same content disagree on its date, the first fetch's counts. So a capture may
  be mismatched though a later fetch gives an earlier date that would fit.
- A 304 whose fingerprint was never downloaded, and isn't a digest of no bytes, is another version.
  It ends the spell before it, and the parts that follow count for the version before it, either of
  which can make a capture mismatched.
- Mismatched and incomplete count alike when parts are picked: if nothing fits, they're matched to the
  time of the capture. So a picture that by then redirected to an error or a loop makes its capture
  incomplete, though a copy that's too old would make it mismatched.
- Where fetches in one second give a page several chains, and none can have been live, each hop is
  only tried by the first way that leads to it. So it may be incomplete, though another way would be
  mismatched.

These may just be a surprise.

- A picture that changed after its page's fetch is only possible, as the page may have stayed up
  until then. It's mismatched once the log shows that the page had changed or gone first.
- If every row has a parent, as when a tool makes each page its own, the answer is "0 captures", with
  no warning and exit code 0.
- A page's row with no status hides a 404 in the same second, and the report says "never fetched".

## What's proved and what's tested
The proofs start from the rows as they were read, and stop at each capture's *finding*: its label and
the versions that were picked, before they're printed. They take the log at its word, and take two
addresses that were read differently to be different. They cover runs that finish, and don't rule out
a crash or running out of memory.

One thing is proved of reading a log ([src/crawl_log.stet](src/crawl_log.stet)): a row that gives a
fingerprint is accepted only if it has a status.

These are proved of the two steps that change 304s before anything else is worked out
([src/empty_digests.stet](src/empty_digests.stet), [src/bare_304s.stet](src/bare_304s.stet)):
- A 304 with the digest of no bytes becomes a bare 304, unless its address was downloaded with that
  fingerprint. Recognizing those digests is only tested.
- Trusting gives a bare 304 the fingerprint that was last downloaded from its own address, in that
  second or earlier. It stays bare just when there was no download by then, or a redirect or another
  version was seen from the second of the last one to its own.
- A trusted 304 only repeats the version that was last seen at its address, and one that stays bare
  can't end a spell.
- Neither step changes anything else in any row, and no 304 is trusted without `--trust-304`. That the
  option does trust them, empty digests included and across all the logs, is only tested.

From here on, a trusted 304 counts as a fetch of the version that it was given. Nothing proves that
the crawler really held that version.

These are proved of every finding ([src/rules.stet](src/rules.stet)):
- It's about a page's row in the log, and has the version that this row showed. If the row showed
  neither a redirect nor anything that was ever downloaded, no other copy stands in.
- If the page redirects, each hop has what its target showed when it was next fetched, in the same
  second or later. If that was no content or redirect, or there's no such fetch, no other copy stands in.
- Every version in it is a redirect that its own address gave, or was downloaded from there with a
  200 or 203, so an error status never stands in for content.
- It has every redirect's target, and every part that the log gives any version in it, at any depth.
  A download with no parts of its own gets some, if another download of its address has any. A row
  that names its own address as its parent doesn't count as a part.
- It's incomplete exactly when something in it has no content, or is a redirect that never leads to a
  download. Outside the page's chain, a part has no content only if it never gave a download or a
  redirect.
- It's consistent only if the page, each part and each hop have evidence for one common time. For the
  page and its hops, that evidence is from the spell of the fetch that they're held to.
- That evidence is from the address's own rows. It starts at a fetch of the version, or at a
  modification date that a download or a 304 gave it, and ends at a fetch of it. Every fetch in between
  showed that version, or shared its second with one that did, apart from bare 304s.

These are proved of the spells, parts and labels behind those:
- Each download and each redirect is in a spell. No spell runs across another version or the address
  being gone, so a version that comes back has a separate one.
- The time when a spell was possibly live includes all of its evidence. It stops short of any fetch,
  before or after the spell, that showed a version or that the address was gone. It's cut short only
  by a fetch that showed something else, by the date of the version that came next, or by its own date.
- A download with no parts of its own has all those of the nearest download on each side that has
  some, and keeps them under `--all-parts`. Targets aside, a redirect has just the parts that the
  log gives it, and no version has a part that no row names for its address.
- A row under a redirect is left out of its parent's downloads just when it's for the target, or for an
  address that the logs' redirects lead to from there.
- A capture is possible only for a time in which nothing that was picked is ruled out, and
  mismatched only if there's no such time for those picks.
- A finding is worked out for each fetch of a page that's judged.

These are only tested, against brute-force models that work from the rows of random logs:
- The picks are the best, among a part's versions and among a target's fetches in one second. So it
  isn't proved that a capture which is called possible, mismatched or incomplete couldn't have had a
  better label. Here mismatched and incomplete count alike.
- The right one of a version's dates is believed, a new date on unchanged content leaves a gap in the
  evidence, and known times are as long as they can be.
- A capture is listed just once, has no more parts than it should, and marks just the addresses that
  are in a redirect loop.

These are only tested too:
- `--all-parts` turns on the stricter test, and never gives a better label.
- Memory grows in step with the log when many parts redirect to one address that keeps changing.
- The order of rows, their split into files and the spelling of escapes make no difference.
- Logs are read, addresses compared, locations resolved, pages chosen and warnings given as this page
  says.
- The printed reports have every finding, the right word for each label, and the right words, times
  and notes beside each part.

Every run checks that an address's rows were sorted by time.

## Speed
A log of a million rows usually takes about 4 seconds and 600 MB, or 5 seconds if half of them are
redirects. The kinds in this table cost far more, since the work is the product of two counts.

| The log has | Example | Takes |
|-|-|-|
| long-lived pages that share two parts which change at each fetch | 16,000 pages | 12 s |
| long-lived frames or redirects that share two such parts | 16,000 frames | 11 s, 4.3 GB |
| long-lived parts that redirect to one such address by a shared hop which often fails, if that address is logged under them | 64,000 parts | 8 s |
| a page that redirects and has two parts that change at each fetch, if its target gives two versions in one second each time | 8,000 captures | 12 s |
| pages that share an unchanging frame, which has a part with a one-off address for each | 8,000 pages | 4 s |
| a page with many captures and many parts | 8,000 of each | 7 s |
| a page with many versions that borrow their parts | 50,000 versions, 200 parts | 2 s, 540 MB |
| a page with many versions and parts, under `--all-parts` | 4,000 of each | 2 s, 250 MB |
| a chain of frames that each embed both of their neighbors | 8,000 frames | 4 s |
| moved pages that lead to thousands of addresses, each with its own part that thousands of others lead to | 8,000 pages | 12 s |

`--trust-304` usually adds up to about a second. But it makes the pages of a recrawl long-lived, which
can turn a log into the first of those kinds: 8,000 pages took 6.8 s with it, and 0.1 s without.

A page's later hops cost as frames do, if they're logged under its first address. And the time doubles
with each fork in a page's chain that's within one second, if the chain later comes back to both of
its branches: 16 such forks take half a second.

## Changing the program
[NOTES.md](NOTES.md) has the rules that must always hold. `stet prove` checks the claims, and
`stet test --scripts` runs the tests. A log passes through the modules in src/ in this order:

1. `crawl_log` reads the rows, and `revisits` decides what each 304 says.
2. `archive` arranges them by address. `timeline` finds the spells, `hops` marks the rows that are only
   steps of a redirect, and `parts` gives each version its parts.
3. `availability` finds when each part was *whole*, which means live with all of its own parts.
4. `plans` chooses each capture's chain of redirects and its moment, `picks` picks the parts for that
   moment, and `assembly` labels the result.
5. `findings` says what there is to report, and `text_report` or `json_report` words it.

What's proved of a finding is stated in `rules`, in the words of `terms`. Some modules keep the terms
of their own claims in src/specs/, and their lemmas in src/lemmas/. The tests in src/commands/ run
whole commands, and src/model.tests compares the program with slow models.
