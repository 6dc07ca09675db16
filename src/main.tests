// These tests run the real main on a simulated machine.
import random
import tasks
import server/scenarios { CommandResult, run_command, start_command, write_file }
import ./commands/tool { as_csv, header, no_bytes, printed, redirect_header, refused, with_tool }
import ./helpers
import ./model { Kind, as_trusted, random_log }

const village_log: [u8] = embed "../examples/village.csv"
const village_report: [u8] = embed "../examples/village.txt"

test "the example has a capture with each label" with scenarios {
  with_tool(() => {
    write_file("village", village_log)
    expect run_command("judge village") == CommandResult { stdout: village_report.utf8_lossy() }
  })
}

const moved_log: [u8] = embed "../examples/moved.csv"
const moved_report: [u8] = embed "../examples/moved.txt"

test "the example of redirects has one for a page and one for a part" with scenarios {
  with_tool(() => {
    write_file("moved", moved_log)
    expect run_command("judge moved") == CommandResult { stdout: moved_report.utf8_lossy() }
  })
}

test "--all-parts counts the parts of a page's other versions" with scenarios {
  with_tool(() => {
    expect run_command("judge log").stdout
      .contains("Note: --all-parts would count 1 more part from other versions of http://a.org/.")
    expect run_command("judge log --brief") == printed("""
      consistent  2026-03-01T10:00:00Z  http://a.org/
      incomplete  2026-04-01T10:00:00Z  http://a.org/
      2 captures: 1 consistent, 0 possible, 0 mismatched, 1 incomplete
      """)
    expect run_command("judge log --brief --all-parts") == printed("""
      incomplete  2026-03-01T10:00:00Z  http://a.org/
      incomplete  2026-04-01T10:00:00Z  http://a.org/
      2 captures: 0 consistent, 0 possible, 0 mismatched, 2 incomplete
      """)
  })
}

test "--all-parts keeps a part that a version borrowed" with scenarios {
  with_tool(() => {
    log = "parent_fingerprint,{header}" + """
      ,p,20260101000000,200,A,,
      ,p,20260102000000,200,B,,
      B,lost,20260102000001,404,,,p
      ,p,20260103000000,200,C,,
      ,logo,20260103000001,200,L,20250101000000,p
      """
    expect run_command("judge - --brief{each("", " --all-parts")}", input: log) == printed("""
      incomplete  2026-01-01T00:00:00Z  p
      incomplete  2026-01-02T00:00:00Z  p
      consistent  2026-01-03T00:00:00Z  p
      3 captures: 1 consistent, 0 possible, 0 mismatched, 2 incomplete
      """)
  })
}

test "--url judges one page, which may have no parts or no content" with scenarios {
  with_tool(() => {
    write_file("more", "{header}b,20260301100000,200,b1,,\nb,20260302100000,500,b1,,\n")
    expect run_command("judge log more --url b") == printed("""
      consistent  2026-03-01T10:00:00Z  b
        The logs name no parts. The page was live at 2026-03-01T10:00:00Z.
        live  b  b1  fetched 2026-03-01T10:00:00Z, known live at 2026-03-01T10:00:00Z

      incomplete  2026-03-02T10:00:00Z  b
        The logs have no content for some of it. As of the page's fetch:
        missing  b  -  no content (status 500)

      2 captures: 1 consistent, 0 possible, 0 mismatched, 1 incomplete
      """)
    expect run_command("judge log --url http://a.org/ad.png")
      == refused("existed: http://a.org/ad.png was only fetched as a part of something else")
  })
}

test "a part whose parent isn't in the logs gets a warning" with scenarios {
  with_tool(() => {
    expect run_command("judge -", input: "{header}x,20260301100000,200,x1,,typo") == CommandResult {
      stdout: "0 captures: 0 consistent, 0 possible, 0 mismatched, 0 incomplete\n",
      stderr: "existed: warning: some rows name a parent that the logs don't hold: typo\n",
    }
  })
}

test "addresses are padded to the widest that's at most 80 columns" with scenarios {
  with_tool(() => {
    log = header + """
      http://a.example/one,2026-03-05T10:00:00Z,200,P1,,
      http://a.example/aaaaaaaaaaaaaaaaaaaaaaaaaaaaaaaaaaaaaaaaaaaaaaaaaaaaaaaaaaa.png,2026-03-05T10:00:00Z,200,AAA,,http://a.example/one
      http://a.example/bbbbbbbbbbbbbbbbbbbbbbbbbbbbbbbbbbbbbbbbbbbbbbbbbbbbbbbbbbbb.png,2026-03-05T10:00:00Z,200,B,,http://a.example/one
      http://a.example/two,2026-03-05T10:00:00Z,200,P2,,
      http://a.example/logo.png,2026-03-05T10:00:00Z,200,L,,http://a.example/two
      http://a.example/t.gif?id=7777777777777777777777777777777777777777777777777777777777777777777777777777777777777777777777777777,2026-03-05T10:00:00Z,404,,,http://a.example/two
      """
    expect run_command("judge -", input: log) == printed("""
      consistent  2026-03-05T10:00:00Z  http://a.example/one
        Everything was live at 2026-03-05T10:00:00Z.
        live  http://a.example/one                                                              P1   fetched 2026-03-05T10:00:00Z, known live at 2026-03-05T10:00:00Z
        live  http://a.example/aaaaaaaaaaaaaaaaaaaaaaaaaaaaaaaaaaaaaaaaaaaaaaaaaaaaaaaaaaa.png  AAA  fetched 2026-03-05T10:00:00Z, known live at 2026-03-05T10:00:00Z
        live  http://a.example/bbbbbbbbbbbbbbbbbbbbbbbbbbbbbbbbbbbbbbbbbbbbbbbbbbbbbbbbbbbb.png  B    fetched 2026-03-05T10:00:00Z, known live at 2026-03-05T10:00:00Z

      incomplete  2026-03-05T10:00:00Z  http://a.example/two
        The logs have no content for some of it. As of the page's fetch:
        live     http://a.example/two       P2  fetched 2026-03-05T10:00:00Z, known live at 2026-03-05T10:00:00Z
        live     http://a.example/logo.png  L   fetched 2026-03-05T10:00:00Z, known live at 2026-03-05T10:00:00Z
        missing  http://a.example/t.gif?id=7777777777777777777777777777777777777777777777777777777777777777777777777777777777777777777777777777  -   no content (status 404)

      2 captures: 1 consistent, 0 possible, 0 mismatched, 1 incomplete
      """)
  })
}

test "a part's redirect and its target are both listed" with scenarios {
  with_tool(() => {
    log = redirect_header + """
      http://elm.example/,2026-03-05T10:00:00Z,200,home1,2026-03-01T10:00:00Z,,
      http://elm.example/logo.png,2026-03-02T10:00:00Z,301,moved1,,http://elm.example/,https://cdn.example/logo.png
      http://elm.example/logo.png,2026-03-06T10:00:00Z,308,moved2,,http://elm.example/,HTTPS://CDN.example:443/logo.png#top
      https://cdn.example/logo.png,2026-03-06T10:00:00Z,200,logo1,2026-01-01T00:00:00Z,http://elm.example/logo.png,
      """
    expect run_command("judge -", input: log) == printed("""
      consistent  2026-03-05T10:00:00Z  http://elm.example/
        Everything was live from 2026-03-02T10:00:00Z to 2026-03-05T10:00:00Z.
        live  http://elm.example/           home1     fetched 2026-03-05T10:00:00Z, known live from 2026-03-01T10:00:00Z to 2026-03-05T10:00:00Z
        live  http://elm.example/logo.png   redirect  fetched 2026-03-06T10:00:00Z, known live from 2026-03-02T10:00:00Z to 2026-03-06T10:00:00Z -> https://cdn.example/logo.png
        live  https://cdn.example/logo.png  logo1     fetched 2026-03-06T10:00:00Z, known live from 2026-01-01T00:00:00Z to 2026-03-06T10:00:00Z

      1 capture: 1 consistent, 0 possible, 0 mismatched, 0 incomplete
      """)
  })
}

test "a part's redirects are followed, and need evidence of their own" with scenarios {
  with_tool(() => {
    log = redirect_header + """
      http://elm.example/a,2026-03-01T10:00:00Z,200,a1,,,
      http://elm.example/a.png,2026-03-04T10:00:00Z,301,,2026-01-01T00:00:00Z,http://elm.example/a,https://cdn.example/a.png
      https://cdn.example/a.png,2026-03-04T10:00:00Z,200,pa,2026-01-01T00:00:00Z,http://elm.example/a.png,
      http://elm.example/b,2026-03-06T10:00:00Z,200,b1,2026-03-05T10:00:00Z,,
      http://elm.example/b.png,2026-03-01T10:00:00Z,301,,,http://elm.example/b,https://cdn.example/b.png
      http://elm.example/b.png,2026-03-03T10:00:00Z,404,,,http://elm.example/b,
      https://cdn.example/b.png,2026-03-07T10:00:00Z,200,pb,2026-01-01T00:00:00Z,http://elm.example/b.png,
      http://elm.example/c,2026-03-01T10:00:00Z,200,c1,,,
      http://elm.example/c.png,2026-03-01T10:00:00Z,302,body,,http://elm.example/c,/sorry
      http://elm.example/sorry,2026-03-01T10:00:00Z,404,oops,,http://elm.example/c.png,
      http://elm.example/d,2026-03-01T10:00:00Z,200,d1,,,
      http://elm.example/d.png,2026-03-01T10:00:00Z,301,,,http://elm.example/d,
      https://cdn.example/d.png,2026-03-01T10:00:00Z,200,pd,2026-01-01T00:00:00Z,http://elm.example/d.png,
      http://elm.example/e,2026-03-01T10:00:00Z,200,e1,,,
      http://elm.example/e.png,2026-03-01T10:00:00Z,200,pe,,http://elm.example/e,/nowhere
      http://elm.example/f,2026-03-01T10:00:00Z,200,f1,,,
      http://elm.example/old/f.png,2026-03-01T10:00:00Z,303,,,http://elm.example/f,../new/f.png
      http://elm.example/new/f.png,2026-03-01T10:00:00Z,307,,,http://elm.example/f,//cdn.example/f.png
      http://cdn.example/f.png,2026-03-02T10:00:00Z,200,pf,2026-01-01T00:00:00Z,http://elm.example/f,
      http://elm.example/g,2026-03-05T10:00:00Z,200,g1,2026-03-01T10:00:00Z,,
      http://elm.example/g.png,2026-03-02T10:00:00Z,200,pg,,http://elm.example/g,
      http://elm.example/g.png,2026-03-05T10:00:00Z,301,,,http://elm.example/g,https://cdn.example/g.png
      """
    expect run_command("judge - --brief", input: log) == printed("""
      possible    2026-03-01T10:00:00Z  http://elm.example/a
      mismatched  2026-03-06T10:00:00Z  http://elm.example/b
      incomplete  2026-03-01T10:00:00Z  http://elm.example/c
      incomplete  2026-03-01T10:00:00Z  http://elm.example/d
      consistent  2026-03-01T10:00:00Z  http://elm.example/e
      consistent  2026-03-01T10:00:00Z  http://elm.example/f
      consistent  2026-03-05T10:00:00Z  http://elm.example/g
      7 captures: 3 consistent, 1 possible, 1 mismatched, 2 incomplete
      """)
  })
}

test "spells lists redirects, and not targets that have no row" with scenarios {
  with_tool(() => {
    log = redirect_header + """
      http://elm.example/logo.png,2026-03-01T10:00:00Z,200,logo1,,http://elm.example/,
      http://elm.example/logo.png,2026-03-03T10:00:00Z,302,,,http://elm.example/,/down
      http://elm.example/logo.png,2026-03-05T10:00:00Z,200,logo1,,http://elm.example/,
      http://elm.example/logo.png,2026-03-07T10:00:00Z,301,x,2026-03-06T10:00:00Z,http://elm.example/,https://cdn.example/logo.png
      http://elm.example/logo.png,2026-03-09T10:00:00Z,302,y,,http://elm.example/,https://cdn.example/logo.png
      """
    expect run_command("spells - --url http://elm.example/logo.png", input: log) == printed("""
      http://elm.example/logo.png
        spell 1  logo1          fetched 1 time
                 known live     at 2026-03-01T10:00:00Z
                 possibly live  until 2026-03-03T09:59:59Z
        spell 2  redirect       fetched 1 time -> http://elm.example/down
                 known live     at 2026-03-03T10:00:00Z
                 possibly live  from 2026-03-01T10:00:01Z to 2026-03-05T09:59:59Z
        spell 3  logo1          fetched 1 time
                 known live     at 2026-03-05T10:00:00Z
                 possibly live  from 2026-03-03T10:00:01Z to 2026-03-07T09:59:59Z
        spell 4  redirect       fetched 2 times -> https://cdn.example/logo.png
                 known live     from 2026-03-07T10:00:00Z to 2026-03-09T10:00:00Z
                 possibly live  from 2026-03-05T10:00:01Z on
      """)
    expect run_command("spells -", input: log)
      == run_command("spells - --url http://elm.example/logo.png", input: log)
    expect run_command("spells - --url http://elm.example/down", input: log)
      == refused("existed: the logs have no row for http://elm.example/down")
    expect run_command("spells - --json", input: log).stdout
      .contains(`},{"redirect":"http://elm.example/down","fetched":["2026-03-03T10:00:00Z"],`)
  })
}

test "rows whose parent redirects count for the redirect and for the downloads" with scenarios {
  with_tool(() => {
    log = redirect_header + """
      http://elm.example/p,2026-03-01T10:00:00Z,200,p1,,,
      http://elm.example/p,2026-03-02T10:00:00Z,302,,,,/down
      http://elm.example/down,2026-03-02T10:00:00Z,200,down1,,http://elm.example/p,
      http://elm.example/p.png,2026-03-03T10:00:00Z,404,,,http://elm.example/p,
      http://elm.example/q,2026-03-01T10:00:00Z,200,q1,,,
      http://elm.example/logo.png,2026-03-01T10:00:00Z,200,logo1,,http://elm.example/q,
      http://elm.example/logo.png,2026-03-08T10:00:00Z,301,,,http://elm.example/q,https://cdn.example/logo.png
      https://cdn.example/logo.png,2026-03-08T10:00:00Z,404,,,http://elm.example/logo.png,
      http://elm.example/r,2026-03-01T10:00:00Z,301,,,,/r/
      http://elm.example/r/,2026-03-01T10:00:00Z,200,r1,,http://elm.example/r,
      http://elm.example/r.png,2026-03-02T10:00:00Z,404,,,http://elm.example/r,
      http://elm.example/s,2026-03-01T10:00:00Z,200,s1,,,
      http://elm.example/s.png,2026-03-01T10:00:00Z,404,,,http://elm.example/s,
      http://elm.example/s,2026-03-08T10:00:00Z,301,,,,/t
      http://elm.example/t,2026-03-08T10:00:00Z,200,t1,,http://elm.example/s,
      """
    expect run_command("judge - --brief --all-parts", input: log) == printed("""
      incomplete  2026-03-01T10:00:00Z  http://elm.example/p
      incomplete  2026-03-02T10:00:00Z  http://elm.example/p
      consistent  2026-03-01T10:00:00Z  http://elm.example/q
      incomplete  2026-03-01T10:00:00Z  http://elm.example/r
      incomplete  2026-03-01T10:00:00Z  http://elm.example/s
      consistent  2026-03-08T10:00:00Z  http://elm.example/s
      6 captures: 2 consistent, 0 possible, 0 mismatched, 4 incomplete
      """)
  })
}

test "a site's move leaves its old captures as they were" with scenarios {
  with_tool(() => {
    log = redirect_header + """
      http://elm.example/,2020-01-01T10:00:00Z,200,home1,,,
      http://elm.example/,2021-01-01T10:00:00Z,404,,,,
      http://elm.example/,2026-03-01T10:00:00Z,301,,,,https://elm.example/
      https://elm.example/,2026-03-01T10:00:00Z,301,,,http://elm.example/,https://www.elm.example/
      https://www.elm.example/,2026-03-01T10:00:00Z,200,home2,2026-02-01T10:00:00Z,http://elm.example/,
      """
    expect run_command("judge -{each("", " --all-parts")}", input: log) == printed("""
      consistent  2020-01-01T10:00:00Z  http://elm.example/
        The logs name no parts. The page was live at 2020-01-01T10:00:00Z.
        live  http://elm.example/  home1  fetched 2020-01-01T10:00:00Z, known live at 2020-01-01T10:00:00Z

      incomplete  2021-01-01T10:00:00Z  http://elm.example/
        The logs have no content for some of it. As of the page's fetch:
        missing  http://elm.example/  -  no content (status 404)

      consistent  2026-03-01T10:00:00Z  http://elm.example/
        Everything was live at 2026-03-01T10:00:00Z.
        live  http://elm.example/       redirect  fetched 2026-03-01T10:00:00Z, known live at 2026-03-01T10:00:00Z -> https://elm.example/
        live  https://elm.example/      redirect  fetched 2026-03-01T10:00:00Z, known live at 2026-03-01T10:00:00Z -> https://www.elm.example/
        live  https://www.elm.example/  home2     fetched 2026-03-01T10:00:00Z, known live from 2026-02-01T10:00:00Z to 2026-03-01T10:00:00Z

      3 captures: 2 consistent, 0 possible, 0 mismatched, 1 incomplete
      """)
  })
}

test "no hop of a move counts for the old downloads, but a picture does" with scenarios {
  with_tool(() => {
    log = redirect_header + """
      http://elm.example/a,2020-01-01T10:00:00Z,200,a1,,,
      http://elm.example/a.png,2020-01-01T10:00:00Z,200,pa,,http://elm.example/a,
      http://elm.example/a,2026-03-01T10:00:00Z,301,,,,/a2
      http://elm.example/a2,2026-03-01T10:00:00Z,302,,,http://elm.example/a,/a3
      http://elm.example/a3,2026-03-01T10:00:00Z,307,,,http://elm.example/a,/a4
      http://elm.example/a4,2026-03-01T10:00:00Z,404,,,http://elm.example/a,
      http://elm.example/b,2020-01-01T10:00:00Z,200,b1,,,
      http://elm.example/b.png,2020-01-01T10:00:00Z,404,,,http://elm.example/b,
      http://elm.example/b,2021-01-01T10:00:00Z,200,b2,,,
      http://elm.example/b,2026-03-01T10:00:00Z,301,,,,/b2
      http://elm.example/b2,2026-03-01T10:00:00Z,301,,,http://elm.example/b,/b3
      http://elm.example/b3,2026-03-01T10:00:00Z,200,b3,2019-01-01T10:00:00Z,http://elm.example/b,
      http://elm.example/c,2020-01-01T10:00:00Z,200,c1,,,
      http://elm.example/c,2026-03-01T10:00:00Z,301,,,,/c2
      http://elm.example/c2,2026-03-01T10:00:00Z,301,,,http://elm.example/c,/c3
      http://elm.example/c3,2026-03-01T10:00:00Z,200,c3,,http://elm.example/c,
      http://elm.example/c.png,2026-03-02T10:00:00Z,404,,,http://elm.example/c,
      """
    expect run_command("judge - --brief{each("", " --all-parts")}", input: log) == printed("""
      consistent  2020-01-01T10:00:00Z  http://elm.example/a
      incomplete  2026-03-01T10:00:00Z  http://elm.example/a
      incomplete  2020-01-01T10:00:00Z  http://elm.example/b
      incomplete  2021-01-01T10:00:00Z  http://elm.example/b
      consistent  2026-03-01T10:00:00Z  http://elm.example/b
      incomplete  2020-01-01T10:00:00Z  http://elm.example/c
      incomplete  2026-03-01T10:00:00Z  http://elm.example/c
      7 captures: 2 consistent, 0 possible, 0 mismatched, 5 incomplete
      """)
  })
}

test "a page in a loop is missing too" with scenarios {
  with_tool(() => {
    log = "{redirect_header}p,20260301100000,302,,,,p"
    expect run_command("judge -", input: log).stdout.lines()[2]
      == "  missing  p  -  no content (redirect loop)"
    expect run_command("judge - --json", input: log).stdout
      .contains(`"page":{"url":"p","standing":"missing"},"parts":[]}`)
  })
}

test "each address in a loop is missing, and has no status" with scenarios {
  with_tool(() => {
    log = redirect_header + """
      p,20260301100000,200,p1,,,
      x,20260301100000,302,,,p,y
      y,20260301100000,302,,,x,y
      """
    expect run_command("judge -", input: log).stdout.lines()[3..5] == [
      "  live     x  redirect  fetched 2026-03-01T10:00:00Z, known live at 2026-03-01T10:00:00Z -> y",
      "  missing  y  -         no content (redirect loop)",
    ]
    expect run_command("judge - --json", input: log).stdout
      .contains(`,{"url":"y","standing":"missing"}]}`)
  })
}

test "a loop, and a target that wasn't fetched late enough, are missing" with scenarios {
  with_tool(() => {
    log = redirect_header + """
      http://elm.example/,2026-03-01T10:00:00Z,200,home1,,,
      http://elm.example/a.css,2026-03-01T10:00:00Z,302,,,http://elm.example/,b.css
      http://elm.example/b.css,2026-03-01T10:00:00Z,302,,,http://elm.example/a.css,a.css
      https://oak.example/,2026-03-01T10:00:00Z,200,oak1,,,
      http://oak.example/,2026-03-08T10:00:00Z,301,,,,https://oak.example/
      """
    expect run_command("judge -", input: log) == printed("""
      incomplete  2026-03-01T10:00:00Z  http://elm.example/
        The logs have no content for some of it. As of the page's fetch:
        live     http://elm.example/       home1  fetched 2026-03-01T10:00:00Z, known live at 2026-03-01T10:00:00Z
        missing  http://elm.example/a.css  -      no content (redirect loop)
        missing  http://elm.example/b.css  -      no content (redirect loop)

      incomplete  2026-03-08T10:00:00Z  http://oak.example/
        The logs have no content for some of it. As of the page's fetch:
        live     http://oak.example/   redirect  fetched 2026-03-08T10:00:00Z, known live at 2026-03-08T10:00:00Z -> https://oak.example/
        missing  https://oak.example/  -         not fetched after the redirect

      consistent  2026-03-01T10:00:00Z  https://oak.example/
        The logs name no parts. The page was live at 2026-03-01T10:00:00Z.
        live  https://oak.example/  oak1  fetched 2026-03-01T10:00:00Z, known live at 2026-03-01T10:00:00Z

      3 captures: 1 consistent, 0 possible, 0 mismatched, 2 incomplete
      """)
    expect run_command("judge - --json --url http://oak.example/", input: log).stdout
      .ends_with(`"parts":[{"url":"https://oak.example/","standing":"missing"}]}` + "\n")
  })
}

test "a page that redirects is a capture of its whole chain" with scenarios {
  with_tool(() => {
    log = redirect_header + """
      http://elm.example/,2026-03-01T10:00:00Z,301,,,,https://elm.example/
      https://elm.example/,2026-03-01T10:00:00Z,200,home1,,http://elm.example/,
      https://elm.example/one.jpg,2026-03-02T10:00:00Z,404,,,https://elm.example/,
      http://elm.example/,2026-03-08T10:00:00Z,301,,,,https://elm.example/
      https://elm.example/,2026-03-08T10:00:00Z,503,,,http://elm.example/,
      http://elm.example/,2026-03-15T10:00:00Z,301,,,,https://elm.example/
      https://elm.example/,2026-03-16T10:00:00Z,200,home2,2026-03-12T10:00:00Z,http://elm.example/,
      https://elm.example/two.jpg,2026-03-17T10:00:00Z,200,two1,2026-01-01T00:00:00Z,https://elm.example/,
      http://oak.example/,2026-03-01T10:00:00Z,302,,,,https://oak.example/
      https://oak.example/,2026-03-02T10:00:00Z,200,oak1,,,
      """
    expect run_command("judge - --brief", input: log) == printed("""
      incomplete  2026-03-01T10:00:00Z  http://elm.example/
      incomplete  2026-03-08T10:00:00Z  http://elm.example/
      consistent  2026-03-15T10:00:00Z  http://elm.example/
      possible    2026-03-01T10:00:00Z  http://oak.example/
      consistent  2026-03-02T10:00:00Z  https://oak.example/
      5 captures: 2 consistent, 1 possible, 0 mismatched, 2 incomplete
      """)
    expect run_command("judge -", input: log).stdout.contains("-         no content (status 503)")
  })
}

test "--json gives a redirect's target in place of a fingerprint" with scenarios {
  with_tool(() => {
    log = redirect_header + """
      http://elm.example/,2026-03-01T10:00:00Z,301,,,,https://elm.example/
      https://elm.example/,2026-03-02T10:00:00Z,200,home1,2026-01-01T00:00:00Z,http://elm.example/,
      """
    expect run_command("judge - --json", input: log) == printed("""
      \{"url":"http://elm.example/","fetched":"2026-03-01T10:00:00Z","label":"consistent","together":\{"from":"2026-03-01T10:00:00Z","to":"2026-03-01T10:00:00Z"},"as_of":"2026-03-01T10:00:00Z","page":\{"url":"http://elm.example/","standing":"live","redirect":"https://elm.example/","fetched":"2026-03-01T10:00:00Z","known":\{"from":"2026-03-01T10:00:00Z","to":"2026-03-01T10:00:00Z"},"possible":\{"from":null,"to":null},"has_borrowed_parts":false,"parts_left_out":0},"parts":[\{"url":"https://elm.example/","standing":"live","fingerprint":"home1","fetched":"2026-03-02T10:00:00Z","known":\{"from":"2026-01-01T00:00:00Z","to":"2026-03-02T10:00:00Z"},"possible":\{"from":"2026-01-01T00:00:00Z","to":null},"has_borrowed_parts":false,"parts_left_out":0}]}
      """)
  })
}

test "spells lists each address" with scenarios {
  with_tool(() => {
    expect run_command("spells log") == printed("""
      http://a.org/
        spell 1  home1          fetched 1 time
                 known live     at 2026-03-01T10:00:00Z
                 possibly live  until 2026-03-19T23:59:59Z
        spell 2  home2          fetched 1 time
                 known live     from 2026-03-20T00:00:00Z to 2026-04-01T10:00:00Z
                 possibly live  from 2026-03-20T00:00:00Z on
      http://a.org/ad.png
        no content (status 404)
      http://a.org/logo.png
        spell 1  logo1          fetched 1 time
                 known live     from 2026-01-01T00:00:00Z to 2026-03-04T10:00:00Z
                 possibly live  from 2026-01-01T00:00:00Z on
      """)
  })
}

test "--json prints a line for each capture or address" with scenarios {
  with_tool(() => {
    [first, second] = run_command("judge log --json").stdout.lines() else panic("two captures")
    expect first
      == """
        \{"url":"http://a.org/","fetched":"2026-03-01T10:00:00Z","label":"consistent",
        "together":\{"from":"2026-03-01T10:00:00Z","to":"2026-03-01T10:00:00Z"},
        "as_of":"2026-03-01T10:00:00Z",
        "page":\{"url":"http://a.org/","standing":"live","fingerprint":"home1",
        "fetched":"2026-03-01T10:00:00Z",
        "known":\{"from":"2026-03-01T10:00:00Z","to":"2026-03-01T10:00:00Z"},
        "possible":\{"from":null,"to":"2026-03-19T23:59:59Z"},
        "has_borrowed_parts":false,"parts_left_out":1},
        "parts":[\{"url":"http://a.org/logo.png","standing":"live","fingerprint":"logo1",
        "fetched":"2026-03-04T10:00:00Z",
        "known":\{"from":"2026-01-01T00:00:00Z","to":"2026-03-04T10:00:00Z"},
        "possible":\{"from":"2026-01-01T00:00:00Z","to":null},
        "has_borrowed_parts":false,"parts_left_out":0}]}
        """.replace("\n", "")
    expect second.contains(`"label":"incomplete","as_of"`)
    expect second.ends_with(`[{"url":"http://a.org/ad.png","standing":"missing","status":404}]}`)
    expect run_command("spells log --json --url http://a.org/logo.png").stdout.trim_end()
      == """
        \{"url":"http://a.org/logo.png","spells":[\{"fingerprint":"logo1",
        "fetched":["2026-03-04T10:00:00Z"],
        "known":[\{"from":"2026-01-01T00:00:00Z","to":"2026-03-04T10:00:00Z"}],
        "possible":\{"from":"2026-01-01T00:00:00Z","to":null}}],"last_status":200}
        """.replace("\n", "")
    expect run_command("judge log --json --brief").exit_code == 2
  })
}

test "--json gives the span of a possible capture, and says if its parts are borrowed"
    with scenarios {
  with_tool(() => {
    log = header + """
      p,20260301100000,200,p1,,
      p,20260305100000,200,p2,,
      x,20260306100000,200,x1,20260303100000,p
      """
    first = run_command("judge - --json", input: log).stdout.lines()[0]
    expect first.contains(
      `"label":"possible","together":{"from":"2026-03-03T10:00:00Z","to":"2026-03-05T09:59:59Z"}`
    )
    expect first.contains(`"has_borrowed_parts":true,"parts_left_out":0},"parts":[`)
  })
}

test "several logs and standard input are read together" with scenarios {
  with_tool(() => {
    more = "{header}http://a.org/ad.png,20260501000000,200,ad1,soon,\n"
    expect run_command("spells log - --url HTTP://A.org/ad.png", input: more) == CommandResult {
      stdout: """
        http://a.org/ad.png
          spell 1  ad1            fetched 1 time
                   known live     at 2026-05-01T00:00:00Z
                   possibly live  from 2026-04-01T10:00:02Z on

        """,
      stderr: "existed: -:2: warning: ignoring the modified date \"soon\"\n",
    }
  })
}

test "rows are read back as they were written" (seed: u32, kind: Kind) {
  rows = kind.log(seed, 4)
  expect crawl_log.parse(as_csv(rows)) == crawl_log.Log { rows }
}

test "the order of rows and their split into files change nothing" (seed: u32, kind: Kind)
    with scenarios {
  var rows = kind.log(seed, 4), rng = random.new(seed)
  with_tool(() => {
    write_file("whole", as_csv(rows))
    rng.shuffle(edit rows)
    cuts = [rng.below(rows.size + 1), rng.below(rows.size + 1)].sorted()
    write_file("first", as_csv(rows[..cuts[0]]))
    write_file("last", as_csv(rows[cuts[1]..]))
    middle = as_csv(rows[cuts[0]..cuts[1]])
    for command in ["judge", "judge --all-parts --json", "spells"] {
      expected = run_command("{command} whole")
      expect expected.exit_code == 0
      expect run_command("{command} first - last", input: middle) == expected
    }
  })
}

test "bad input gives a message and no findings" with scenarios {
  with_tool(() => {
    write_file("bad", "{header}a,20260301100000,200,,,\nb,20260301100000,OK,f,,\n")
    write_file("binary", [u8(0xff)])
    expect run_command("spells log bad") == refused("""
      existed: bad:2: a successful fetch needs a fingerprint
      existed: bad:3: the status should be a number, not "OK"
      existed: stopped for 2 errors in the logs
      """)
    expect run_command("spells x") == refused(`existed: "x": no such file or folder`)
    expect run_command("spells binary") == refused("existed: binary isn't UTF-8 text")
    expect run_command("spells log --url x") == refused("existed: the logs have no row for x")
    expect run_command("spells").exit_code == 2
  })
}

test "a row with a fingerprint but no status is refused" with scenarios {
  with_tool(() => {
    log = redirect_header + """
      http://elm.example/logo.png,2026-03-01T10:00:00Z,200,A,,http://elm.example/,
      http://elm.example/logo.png,2026-03-03T10:00:00Z,-,B,,http://elm.example/,
      http://elm.example/,2026-03-04T10:00:00Z,200,home1,,,
      http://elm.example/logo.png,2026-03-05T10:00:00Z,200,A,,http://elm.example/,
      """
    expect run_command("{each("judge", "spells")} -", input: log) == refused("""
      existed: -:3: there's a fingerprint but no status: write a revisit as a 304
      existed: stopped for 1 error in the logs
      """)
  })
}

test "a revisit counts as a 304, and a part that wasn't fetched needs no status" with scenarios {
  with_tool(() => {
    log = redirect_header + """
      http://elm.example/logo.png,2026-03-01T10:00:00Z,200,A,,http://elm.example/,
      http://elm.example/logo.png,2026-03-03T10:00:00Z,304,B,,http://elm.example/,
      http://elm.example/,2026-03-04T10:00:00Z,200,home1,,,
      http://elm.example/logo.png,2026-03-05T10:00:00Z,200,A,,http://elm.example/,
      http://elm.example/fair,2026-03-04T10:00:00Z,200,fair1,,,
      http://elm.example/fair.png,2026-03-04T10:00:00Z,-,-,,http://elm.example/fair,
      """
    expect run_command("judge - --brief", input: log) == printed("""
      possible    2026-03-04T10:00:00Z  http://elm.example/
      incomplete  2026-03-04T10:00:00Z  http://elm.example/fair
      2 captures: 0 consistent, 1 possible, 0 mismatched, 1 incomplete
      """)
  })
}

// Judges the page p, and fails if that takes more than 2 MB beyond the archive itself.
fn judge_in_little_memory(script: Str, options: Judge) -> List<Label> {
  rows = helpers.rows(script)
  log: ProofOnly<List<Row>> = proof_only(rows)
  archive = Archive.of(rows, options.credit())
  assembler = Assembler(archive)
  page = archive.find("p") else panic("every script has p")
  tasks.isolated(limits: tasks.Limits { memory: 2 << 20 }, () => {
    options.report_page(assembler, page, log, _ => {})
  })
}

test "a page with a new part at each fetch is judged in little memory" {
  script = List.filled_by(600, at => "p {at} 200 A, pixel{at} {at} 200 X ~0 <p").join(",")
  options = Judge { url: none, brief: true, all_parts: false, trust_304: false, json: false }
  expect judge_in_little_memory(script, options) == List.filled(600, Label.consistent)
}

test "only one capture's parts are held at a time, however they're found and printed" {
  count = 400
  script = each(
    List.filled_by(count, at => "p {at} 200 A, x{at} 0 200 X <p"),
    List.filled_by(count, at => "p {at} 200 A{at}, x{at} 0 200 X <p"),
    List.filled_by(count, at => "p {at} 200 A, css 0 200 C <p, x{at} 0 200 X <css"),
  ).join(",")
  (brief, json) = each((true, false), (false, false), (false, true))
  options = Judge { url: none, brief, all_parts: false, trust_304: false, json }
  expect judge_in_little_memory(script, options).size == count
}

test "a log can't send escape codes to the terminal" with scenarios {
  with_tool(() => {
    log = "{header}a\u{1b}c,20260301100000,200,\u{1b}c,\u{1b}c,"
    result = run_command("{each("judge", "spells")} -", input: log)
    expect result.exit_code == 0 and not (result.stdout + result.stderr).contains("\u{1b}")
  })
}

test "a target can't send escape codes to the terminal, or widen another line" with scenarios {
  with_tool(() => {
    target = "\u{1b}c" + "x".repeat(1000)
    log = "{redirect_header}a,20260301100000,302,,,,{target}\na,20260302100000,200,A,,,"
    result = run_command("{each("judge", "spells")} -", input: log)
    expect result.exit_code == 0 and not result.stdout.contains("\u{1b}")
    expect result.stdout.lines().all(line => line.size < 100 or line.contains(target[1..]))
  })
}

test "a reader that goes away ends the tool with 141" with scenarios {
  with_tool(() => {
    process = start_command("spells log")
    process.close_output()
    expect process.wait_for_exit(1m) == 141
  })
}
