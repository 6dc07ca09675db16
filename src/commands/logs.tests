// Reading logs, and refusing bad ones.
import random
import server/scenarios { CommandResult, run_command, write_file }
import ../crawl_log
import ../model { Kind }
import ./tool { as_csv, expect_same_answers, header, printed, redirect_header, refused, with_tool }

test "several logs and standard input are read together" with scenarios {
  with_tool(() => {
    more = "{header}http://a.org/ad.png,20260501000000,200,ad1,soon,\n"
    expect run_command("spells log - --url HTTP://A.org/ad.png", input: more) == CommandResult {
      stdout: """
        http://a.org/ad.png
          spell 1  ad1            fetched 1 time
                   known live     at 2026-05-01T00:00:00Z
                   possibly live  from 2026-04-01T10:00:02Z on

        """,
      stderr: "existed: -:2: warning: ignoring the modified date \"soon\"\n",
    }
  })
}

test "rows are read back as they were written" (seed: u32, kind: Kind) {
  rows = kind.log(seed, 4)
  expect crawl_log.parse(as_csv(rows)) == crawl_log.Log { rows }
}

test "the order of rows and their split into files change nothing" (seed: u32, kind: Kind)
    with scenarios {
  var rows = kind.log(seed, 4), rng = random.new(seed)
  with_tool(() => {
    write_file("all", as_csv(rows))
    rng.shuffle(edit rows)
    cuts = [rng.below(rows.size + 1), rng.below(rows.size + 1)].sorted()
    write_file("first", as_csv(rows[..cuts[0]]))
    write_file("last", as_csv(rows[cuts[1]..]))
    expect_same_answers("first - last", "all", input: as_csv(rows[cuts[0]..cuts[1]]))
  })
}

test "bad input gives a message and no findings" with scenarios {
  with_tool(() => {
    write_file("bad", "{header}a,20260301100000,200,,,\nb,20260301100000,OK,f,,\n")
    write_file("binary", [u8(0xff)])
    expect run_command("spells log bad") == refused("""
      existed: bad:2: a successful fetch needs a fingerprint
      existed: bad:3: the status should be a number, not "OK"
      existed: stopped for 2 errors in the logs
      """)
    expect run_command("spells x") == refused(`existed: "x": no such file or folder`)
    expect run_command("spells binary") == refused("existed: binary isn't UTF-8 text")
    expect run_command("spells log --url x") == refused("existed: the logs have no row for x")
    expect run_command("spells").exit_code == 2
  })
}

test "a row with a fingerprint but no status is refused" with scenarios {
  with_tool(() => {
    log = redirect_header + """
      http://elm.example/logo.png,2026-03-01T10:00:00Z,200,A,,http://elm.example/,
      http://elm.example/logo.png,2026-03-03T10:00:00Z,-,B,,http://elm.example/,
      http://elm.example/,2026-03-04T10:00:00Z,200,home1,,,
      http://elm.example/logo.png,2026-03-05T10:00:00Z,200,A,,http://elm.example/,
      """
    expect run_command("{each("judge", "spells")} -", input: log) == refused("""
      existed: -:3: there's a fingerprint but no status: write a revisit as a 304
      existed: stopped for 1 error in the logs
      """)
  })
}

test "a revisit counts as a 304, and a part that wasn't fetched needs no status" with scenarios {
  with_tool(() => {
    log = redirect_header + """
      http://elm.example/logo.png,2026-03-01T10:00:00Z,200,A,,http://elm.example/,
      http://elm.example/logo.png,2026-03-03T10:00:00Z,304,B,,http://elm.example/,
      http://elm.example/,2026-03-04T10:00:00Z,200,home1,,,
      http://elm.example/logo.png,2026-03-05T10:00:00Z,200,A,,http://elm.example/,
      http://elm.example/fair,2026-03-04T10:00:00Z,200,fair1,,,
      http://elm.example/fair.png,2026-03-04T10:00:00Z,-,-,,http://elm.example/fair,
      """
    expect run_command("judge - --brief", input: log) == printed("""
      possible    2026-03-04T10:00:00Z  http://elm.example/
      incomplete  2026-03-04T10:00:00Z  http://elm.example/fair
      2 captures: 0 consistent, 1 possible, 0 mismatched, 1 incomplete
      """)
  })
}

test "each log has its own columns and ways to write a time" with scenarios {
  with_tool(() => {
    log = header + """
      http://elm.example/,20260301100000,200,home1,,
      http://elm.example/s.css,20260301100000,200,css1,,http://elm.example/
      http://elm.example/,20260308100000,200,home2,20260302100000,
      http://elm.example/s.css,20260308100000,200,css2,,http://elm.example/
      """
    write_file("first", log)
    more = """
      Parent,parent_fingerprint,URL,note,status,fingerprint,fetched,modified
      http://elm.example/s.css,css1,http://elm.example/old.woff,late,404,,"Mon, 09 Mar 2026 10:00:00 GMT",
      http://elm.example/s.css,css2,http://elm.example/new.woff,,200,font2,2026-03-09T11:00:00+01:00,"Sat, 07 Mar 2026 10:00:00 GMT"
      """
    expect run_command("judge first - --brief", input: more) == printed("""
      incomplete  2026-03-01T10:00:00Z  http://elm.example/
      consistent  2026-03-08T10:00:00Z  http://elm.example/
      2 captures: 1 consistent, 0 possible, 0 mismatched, 1 incomplete
      """)
  })
}

test "two columns with the same name are refused, even unused ones" with scenarios {
  with_tool(() => {
    log = """
      url,fetched,status,fingerprint,modified,parent,note,note
      http://elm.example/,2026-03-01T10:00:00Z,200,home1,,,a,b
      """
    expect run_command("judge -", input: log) == refused("""
      existed: -:1: two columns have the same name
      existed: stopped for 1 error in the logs
      """)
  })
}
