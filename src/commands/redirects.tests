// Parts and pages that redirect.
import server/scenarios { run_command }
import ./tool { printed, redirect_header, refused, with_tool }

test "a part's redirect and its target are both listed" with scenarios {
  with_tool(() => {
    log = redirect_header + """
      http://elm.example/,2026-03-05T10:00:00Z,200,home1,2026-03-01T10:00:00Z,,
      http://elm.example/logo.png,2026-03-02T10:00:00Z,301,moved1,,http://elm.example/,https://cdn.example/logo.png
      http://elm.example/logo.png,2026-03-06T10:00:00Z,308,moved2,,http://elm.example/,HTTPS://CDN.example:443/logo.png#top
      https://cdn.example/logo.png,2026-03-06T10:00:00Z,200,logo1,2026-01-01T00:00:00Z,http://elm.example/logo.png,
      """
    expect run_command("judge -", input: log) == printed("""
      consistent  2026-03-05T10:00:00Z  http://elm.example/
        Everything was live from 2026-03-02T10:00:00Z to 2026-03-05T10:00:00Z.
        live  http://elm.example/           home1     fetched 2026-03-05T10:00:00Z, known live from 2026-03-01T10:00:00Z to 2026-03-05T10:00:00Z
        live  http://elm.example/logo.png   redirect  fetched 2026-03-06T10:00:00Z, known live from 2026-03-02T10:00:00Z to 2026-03-06T10:00:00Z -> https://cdn.example/logo.png
        live  https://cdn.example/logo.png  logo1     fetched 2026-03-06T10:00:00Z, known live from 2026-01-01T00:00:00Z to 2026-03-06T10:00:00Z

      1 capture: 1 consistent, 0 possible, 0 mismatched, 0 incomplete
      """)
  })
}

test "a part's redirects are followed, and need evidence of their own" with scenarios {
  with_tool(() => {
    log = redirect_header + """
      http://elm.example/a,2026-03-01T10:00:00Z,200,a1,,,
      http://elm.example/a.png,2026-03-04T10:00:00Z,301,,2026-01-01T00:00:00Z,http://elm.example/a,https://cdn.example/a.png
      https://cdn.example/a.png,2026-03-04T10:00:00Z,200,pa,2026-01-01T00:00:00Z,http://elm.example/a.png,
      http://elm.example/b,2026-03-06T10:00:00Z,200,b1,2026-03-05T10:00:00Z,,
      http://elm.example/b.png,2026-03-01T10:00:00Z,301,,,http://elm.example/b,https://cdn.example/b.png
      http://elm.example/b.png,2026-03-03T10:00:00Z,404,,,http://elm.example/b,
      https://cdn.example/b.png,2026-03-07T10:00:00Z,200,pb,2026-01-01T00:00:00Z,http://elm.example/b.png,
      http://elm.example/c,2026-03-01T10:00:00Z,200,c1,,,
      http://elm.example/c.png,2026-03-01T10:00:00Z,302,body,,http://elm.example/c,/sorry
      http://elm.example/sorry,2026-03-01T10:00:00Z,404,oops,,http://elm.example/c.png,
      http://elm.example/d,2026-03-01T10:00:00Z,200,d1,,,
      http://elm.example/d.png,2026-03-01T10:00:00Z,301,,,http://elm.example/d,
      https://cdn.example/d.png,2026-03-01T10:00:00Z,200,pd,2026-01-01T00:00:00Z,http://elm.example/d.png,
      http://elm.example/e,2026-03-01T10:00:00Z,200,e1,,,
      http://elm.example/e.png,2026-03-01T10:00:00Z,200,pe,,http://elm.example/e,/nowhere
      http://elm.example/f,2026-03-01T10:00:00Z,200,f1,,,
      http://elm.example/old/f.png,2026-03-01T10:00:00Z,303,,,http://elm.example/f,../new/f.png
      http://elm.example/new/f.png,2026-03-01T10:00:00Z,307,,,http://elm.example/f,//cdn.example/f.png
      http://cdn.example/f.png,2026-03-02T10:00:00Z,200,pf,2026-01-01T00:00:00Z,http://elm.example/f,
      http://elm.example/g,2026-03-05T10:00:00Z,200,g1,2026-03-01T10:00:00Z,,
      http://elm.example/g.png,2026-03-02T10:00:00Z,200,pg,,http://elm.example/g,
      http://elm.example/g.png,2026-03-05T10:00:00Z,301,,,http://elm.example/g,https://cdn.example/g.png
      """
    expect run_command("judge - --brief", input: log) == printed("""
      possible    2026-03-01T10:00:00Z  http://elm.example/a
      mismatched  2026-03-06T10:00:00Z  http://elm.example/b
      incomplete  2026-03-01T10:00:00Z  http://elm.example/c
      incomplete  2026-03-01T10:00:00Z  http://elm.example/d
      consistent  2026-03-01T10:00:00Z  http://elm.example/e
      consistent  2026-03-01T10:00:00Z  http://elm.example/f
      consistent  2026-03-05T10:00:00Z  http://elm.example/g
      7 captures: 3 consistent, 1 possible, 1 mismatched, 2 incomplete
      """)
  })
}

test "a page that redirects is a capture of its whole chain" with scenarios {
  with_tool(() => {
    log = redirect_header + """
      http://elm.example/,2026-03-01T10:00:00Z,301,,,,https://elm.example/
      https://elm.example/,2026-03-01T10:00:00Z,200,home1,,http://elm.example/,
      https://elm.example/one.jpg,2026-03-02T10:00:00Z,404,,,https://elm.example/,
      http://elm.example/,2026-03-08T10:00:00Z,301,,,,https://elm.example/
      https://elm.example/,2026-03-08T10:00:00Z,503,,,http://elm.example/,
      http://elm.example/,2026-03-15T10:00:00Z,301,,,,https://elm.example/
      https://elm.example/,2026-03-16T10:00:00Z,200,home2,2026-03-12T10:00:00Z,http://elm.example/,
      https://elm.example/two.jpg,2026-03-17T10:00:00Z,200,two1,2026-01-01T00:00:00Z,https://elm.example/,
      http://oak.example/,2026-03-01T10:00:00Z,302,,,,https://oak.example/
      https://oak.example/,2026-03-02T10:00:00Z,200,oak1,,,
      """
    expect run_command("judge - --brief", input: log) == printed("""
      incomplete  2026-03-01T10:00:00Z  http://elm.example/
      incomplete  2026-03-08T10:00:00Z  http://elm.example/
      consistent  2026-03-15T10:00:00Z  http://elm.example/
      possible    2026-03-01T10:00:00Z  http://oak.example/
      consistent  2026-03-02T10:00:00Z  https://oak.example/
      5 captures: 2 consistent, 1 possible, 0 mismatched, 2 incomplete
      """)
    expect run_command("judge -", input: log).stdout.contains("-         no content (status 503)")
  })
}

test "spells lists redirects, and not targets that have no row" with scenarios {
  with_tool(() => {
    log = redirect_header + """
      http://elm.example/logo.png,2026-03-01T10:00:00Z,200,logo1,,http://elm.example/,
      http://elm.example/logo.png,2026-03-03T10:00:00Z,302,,,http://elm.example/,/down
      http://elm.example/logo.png,2026-03-05T10:00:00Z,200,logo1,,http://elm.example/,
      http://elm.example/logo.png,2026-03-07T10:00:00Z,301,x,2026-03-06T10:00:00Z,http://elm.example/,https://cdn.example/logo.png
      http://elm.example/logo.png,2026-03-09T10:00:00Z,302,y,,http://elm.example/,https://cdn.example/logo.png
      """
    expect run_command("spells - --url http://elm.example/logo.png", input: log) == printed("""
      http://elm.example/logo.png
        spell 1  logo1          fetched 1 time
                 known live     at 2026-03-01T10:00:00Z
                 possibly live  until 2026-03-03T09:59:59Z
        spell 2  redirect       fetched 1 time -> http://elm.example/down
                 known live     at 2026-03-03T10:00:00Z
                 possibly live  from 2026-03-01T10:00:01Z to 2026-03-05T09:59:59Z
        spell 3  logo1          fetched 1 time
                 known live     at 2026-03-05T10:00:00Z
                 possibly live  from 2026-03-03T10:00:01Z to 2026-03-07T09:59:59Z
        spell 4  redirect       fetched 2 times -> https://cdn.example/logo.png
                 known live     from 2026-03-07T10:00:00Z to 2026-03-09T10:00:00Z
                 possibly live  from 2026-03-05T10:00:01Z on
      """)
    expect run_command("spells -", input: log)
      == run_command("spells - --url http://elm.example/logo.png", input: log)
    expect run_command("spells - --url http://elm.example/down", input: log)
      == refused("existed: the logs have no row for http://elm.example/down")
    expect run_command("spells - --json", input: log).stdout
      .contains(`},{"redirect":"http://elm.example/down","fetched":["2026-03-03T10:00:00Z"],`)
  })
}

test "--json gives a redirect's target in place of a fingerprint" with scenarios {
  with_tool(() => {
    log = redirect_header + """
      http://elm.example/,2026-03-01T10:00:00Z,301,,,,https://elm.example/
      https://elm.example/,2026-03-02T10:00:00Z,200,home1,2026-01-01T00:00:00Z,http://elm.example/,
      """
    expect run_command("judge - --json", input: log) == printed("""
      \{"url":"http://elm.example/","fetched":"2026-03-01T10:00:00Z","label":"consistent","together":\{"from":"2026-03-01T10:00:00Z","to":"2026-03-01T10:00:00Z"},"as_of":"2026-03-01T10:00:00Z","page":\{"url":"http://elm.example/","standing":"live","redirect":"https://elm.example/","fetched":"2026-03-01T10:00:00Z","known":\{"from":"2026-03-01T10:00:00Z","to":"2026-03-01T10:00:00Z"},"possible":\{"from":null,"to":null},"has_borrowed_parts":false,"parts_left_out":0},"parts":[\{"url":"https://elm.example/","standing":"live","fingerprint":"home1","fetched":"2026-03-02T10:00:00Z","known":\{"from":"2026-01-01T00:00:00Z","to":"2026-03-02T10:00:00Z"},"possible":\{"from":"2026-01-01T00:00:00Z","to":null},"has_borrowed_parts":false,"parts_left_out":0}]}
      """)
  })
}

test "rows whose parent redirects count for the redirect and for the downloads" with scenarios {
  with_tool(() => {
    log = redirect_header + """
      http://elm.example/p,2026-03-01T10:00:00Z,200,p1,,,
      http://elm.example/p,2026-03-02T10:00:00Z,302,,,,/down
      http://elm.example/down,2026-03-02T10:00:00Z,200,down1,,http://elm.example/p,
      http://elm.example/p.png,2026-03-03T10:00:00Z,404,,,http://elm.example/p,
      http://elm.example/q,2026-03-01T10:00:00Z,200,q1,,,
      http://elm.example/logo.png,2026-03-01T10:00:00Z,200,logo1,,http://elm.example/q,
      http://elm.example/logo.png,2026-03-08T10:00:00Z,301,,,http://elm.example/q,https://cdn.example/logo.png
      https://cdn.example/logo.png,2026-03-08T10:00:00Z,404,,,http://elm.example/logo.png,
      http://elm.example/r,2026-03-01T10:00:00Z,301,,,,/r/
      http://elm.example/r/,2026-03-01T10:00:00Z,200,r1,,http://elm.example/r,
      http://elm.example/r.png,2026-03-02T10:00:00Z,404,,,http://elm.example/r,
      http://elm.example/s,2026-03-01T10:00:00Z,200,s1,,,
      http://elm.example/s.png,2026-03-01T10:00:00Z,404,,,http://elm.example/s,
      http://elm.example/s,2026-03-08T10:00:00Z,301,,,,/t
      http://elm.example/t,2026-03-08T10:00:00Z,200,t1,,http://elm.example/s,
      """
    expect run_command("judge - --brief --all-parts", input: log) == printed("""
      incomplete  2026-03-01T10:00:00Z  http://elm.example/p
      incomplete  2026-03-02T10:00:00Z  http://elm.example/p
      consistent  2026-03-01T10:00:00Z  http://elm.example/q
      incomplete  2026-03-01T10:00:00Z  http://elm.example/r
      incomplete  2026-03-01T10:00:00Z  http://elm.example/s
      consistent  2026-03-08T10:00:00Z  http://elm.example/s
      6 captures: 2 consistent, 0 possible, 0 mismatched, 4 incomplete
      """)
  })
}

test "a site's move leaves its old captures as they were" with scenarios {
  with_tool(() => {
    log = redirect_header + """
      http://elm.example/,2020-01-01T10:00:00Z,200,home1,,,
      http://elm.example/,2021-01-01T10:00:00Z,404,,,,
      http://elm.example/,2026-03-01T10:00:00Z,301,,,,https://elm.example/
      https://elm.example/,2026-03-01T10:00:00Z,301,,,http://elm.example/,https://www.elm.example/
      https://www.elm.example/,2026-03-01T10:00:00Z,200,home2,2026-02-01T10:00:00Z,http://elm.example/,
      """
    expect run_command("judge -{each("", " --all-parts")}", input: log) == printed("""
      consistent  2020-01-01T10:00:00Z  http://elm.example/
        The logs name no parts. The page was live at 2020-01-01T10:00:00Z.
        live  http://elm.example/  home1  fetched 2020-01-01T10:00:00Z, known live at 2020-01-01T10:00:00Z

      incomplete  2021-01-01T10:00:00Z  http://elm.example/
        The logs have no content for some of it. As of the page's fetch:
        missing  http://elm.example/  -  no content (status 404)

      consistent  2026-03-01T10:00:00Z  http://elm.example/
        Everything was live at 2026-03-01T10:00:00Z.
        live  http://elm.example/       redirect  fetched 2026-03-01T10:00:00Z, known live at 2026-03-01T10:00:00Z -> https://elm.example/
        live  https://elm.example/      redirect  fetched 2026-03-01T10:00:00Z, known live at 2026-03-01T10:00:00Z -> https://www.elm.example/
        live  https://www.elm.example/  home2     fetched 2026-03-01T10:00:00Z, known live from 2026-02-01T10:00:00Z to 2026-03-01T10:00:00Z

      3 captures: 2 consistent, 0 possible, 0 mismatched, 1 incomplete
      """)
  })
}

test "no hop of a move counts for the old downloads, but a picture does" with scenarios {
  with_tool(() => {
    log = redirect_header + """
      http://elm.example/a,2020-01-01T10:00:00Z,200,a1,,,
      http://elm.example/a.png,2020-01-01T10:00:00Z,200,pa,,http://elm.example/a,
      http://elm.example/a,2026-03-01T10:00:00Z,301,,,,/a2
      http://elm.example/a2,2026-03-01T10:00:00Z,302,,,http://elm.example/a,/a3
      http://elm.example/a3,2026-03-01T10:00:00Z,307,,,http://elm.example/a,/a4
      http://elm.example/a4,2026-03-01T10:00:00Z,404,,,http://elm.example/a,
      http://elm.example/b,2020-01-01T10:00:00Z,200,b1,,,
      http://elm.example/b.png,2020-01-01T10:00:00Z,404,,,http://elm.example/b,
      http://elm.example/b,2021-01-01T10:00:00Z,200,b2,,,
      http://elm.example/b,2026-03-01T10:00:00Z,301,,,,/b2
      http://elm.example/b2,2026-03-01T10:00:00Z,301,,,http://elm.example/b,/b3
      http://elm.example/b3,2026-03-01T10:00:00Z,200,b3,2019-01-01T10:00:00Z,http://elm.example/b,
      http://elm.example/c,2020-01-01T10:00:00Z,200,c1,,,
      http://elm.example/c,2026-03-01T10:00:00Z,301,,,,/c2
      http://elm.example/c2,2026-03-01T10:00:00Z,301,,,http://elm.example/c,/c3
      http://elm.example/c3,2026-03-01T10:00:00Z,200,c3,,http://elm.example/c,
      http://elm.example/c.png,2026-03-02T10:00:00Z,404,,,http://elm.example/c,
      """
    expect run_command("judge - --brief{each("", " --all-parts")}", input: log) == printed("""
      consistent  2020-01-01T10:00:00Z  http://elm.example/a
      incomplete  2026-03-01T10:00:00Z  http://elm.example/a
      incomplete  2020-01-01T10:00:00Z  http://elm.example/b
      incomplete  2021-01-01T10:00:00Z  http://elm.example/b
      consistent  2026-03-01T10:00:00Z  http://elm.example/b
      incomplete  2020-01-01T10:00:00Z  http://elm.example/c
      incomplete  2026-03-01T10:00:00Z  http://elm.example/c
      7 captures: 2 consistent, 0 possible, 0 mismatched, 5 incomplete
      """)
  })
}

test "a page in a loop is missing too" with scenarios {
  with_tool(() => {
    log = "{redirect_header}p,20260301100000,302,,,,p"
    expect run_command("judge -", input: log).stdout.lines()[2]
      == "  missing  p  -  no content (redirect loop)"
    expect run_command("judge - --json", input: log).stdout
      .contains(`"page":{"url":"p","standing":"missing"},"parts":[]}`)
  })
}

test "each address in a loop is missing, and has no status" with scenarios {
  with_tool(() => {
    log = redirect_header + """
      p,20260301100000,200,p1,,,
      x,20260301100000,302,,,p,y
      y,20260301100000,302,,,x,y
      """
    expect run_command("judge -", input: log).stdout.lines()[3..5] == [
      "  live     x  redirect  fetched 2026-03-01T10:00:00Z, known live at 2026-03-01T10:00:00Z -> y",
      "  missing  y  -         no content (redirect loop)",
    ]
    expect run_command("judge - --json", input: log).stdout
      .contains(`,{"url":"y","standing":"missing"}]}`)
  })
}

test "a loop, and a target that wasn't fetched late enough, are missing" with scenarios {
  with_tool(() => {
    log = redirect_header + """
      http://elm.example/,2026-03-01T10:00:00Z,200,home1,,,
      http://elm.example/a.css,2026-03-01T10:00:00Z,302,,,http://elm.example/,b.css
      http://elm.example/b.css,2026-03-01T10:00:00Z,302,,,http://elm.example/a.css,a.css
      https://oak.example/,2026-03-01T10:00:00Z,200,oak1,,,
      http://oak.example/,2026-03-08T10:00:00Z,301,,,,https://oak.example/
      """
    expect run_command("judge -", input: log) == printed("""
      incomplete  2026-03-01T10:00:00Z  http://elm.example/
        The logs have no content for some of it. As of the page's fetch:
        live     http://elm.example/       home1  fetched 2026-03-01T10:00:00Z, known live at 2026-03-01T10:00:00Z
        missing  http://elm.example/a.css  -      no content (redirect loop)
        missing  http://elm.example/b.css  -      no content (redirect loop)

      incomplete  2026-03-08T10:00:00Z  http://oak.example/
        The logs have no content for some of it. As of the page's fetch:
        live     http://oak.example/   redirect  fetched 2026-03-08T10:00:00Z, known live at 2026-03-08T10:00:00Z -> https://oak.example/
        missing  https://oak.example/  -         not fetched after the redirect

      consistent  2026-03-01T10:00:00Z  https://oak.example/
        The logs name no parts. The page was live at 2026-03-01T10:00:00Z.
        live  https://oak.example/  oak1  fetched 2026-03-01T10:00:00Z, known live at 2026-03-01T10:00:00Z

      3 captures: 1 consistent, 0 possible, 0 mismatched, 2 incomplete
      """)
    expect run_command("judge - --json --url http://oak.example/", input: log).stdout
      .ends_with(`"parts":[{"url":"https://oak.example/","standing":"missing"}]}` + "\n")
  })
}

test "in one second, a target's best version counts, but a page's failure is a capture too"
    with scenarios {
  with_tool(() => {
    log = """
      url,fetched,status,fingerprint,modified,parent,location,parent_fingerprint
      http://elm.example/,2026-03-01T10:00:00Z,301,,,,/home,
      http://elm.example/home,2026-03-01T10:00:00Z,200,A,,http://elm.example/,,
      http://elm.example/home,2026-03-01T10:00:00Z,200,B,,http://elm.example/,,
      http://elm.example/a.png,2026-03-01T10:00:00Z,404,,,http://elm.example/home,,A
      http://elm.example/b.png,2026-03-02T10:00:00Z,200,b1,2026-01-01T00:00:00Z,http://elm.example/home,,B
      http://elm.example/news,2026-03-01T10:00:00Z,503,,,,,
      http://elm.example/news,2026-03-01T10:00:00Z,200,news1,,,,
      """
    expect run_command("judge - --brief", input: log) == printed("""
      consistent  2026-03-01T10:00:00Z  http://elm.example/
      incomplete  2026-03-01T10:00:00Z  http://elm.example/news
      consistent  2026-03-01T10:00:00Z  http://elm.example/news
      3 captures: 2 consistent, 0 possible, 0 mismatched, 1 incomplete
      """)
  })
}

test "pictures that redirect to one changing address each get the version of their own time"
    with scenarios {
  with_tool(() => {
    log = redirect_header + """
      http://elm.example/gone,2026-03-02T10:00:00Z,200,g2,,http://elm.example/a.png,
      http://elm.example/gone,2026-03-04T10:00:00Z,200,g4,,http://elm.example/a.png,
      http://elm.example/gone,2026-03-06T10:00:00Z,200,g6,,http://elm.example/a.png,
      http://elm.example/gone,2026-03-08T10:00:00Z,200,g8,,http://elm.example/a.png,
      http://elm.example/gone,2026-03-10T10:00:00Z,200,g10,,http://elm.example/a.png,
      http://elm.example/a,2026-03-05T12:00:00Z,200,a1,2026-03-03T11:00:00Z,,
      http://elm.example/a.png,2026-03-01T10:00:00Z,302,,,http://elm.example/a,/gone
      http://elm.example/a.png,2026-03-11T10:00:00Z,302,,,http://elm.example/a,/gone
      http://elm.example/b,2026-03-06T12:00:00Z,200,b1,2026-03-05T11:00:00Z,,
      http://elm.example/b.png,2026-03-01T10:00:00Z,302,,,http://elm.example/b,/gone
      http://elm.example/b.png,2026-03-11T10:00:00Z,302,,,http://elm.example/b,/gone
      http://elm.example/c,2026-03-07T12:00:00Z,200,c1,2026-03-07T11:00:00Z,,
      http://elm.example/c.png,2026-03-01T10:00:00Z,302,,,http://elm.example/c,/gone
      http://elm.example/c.png,2026-03-11T10:00:00Z,302,,,http://elm.example/c,/gone
      """
    expect run_command("judge - --brief", input: log) == printed("""
      consistent  2026-03-05T12:00:00Z  http://elm.example/a
      consistent  2026-03-06T12:00:00Z  http://elm.example/b
      possible    2026-03-07T12:00:00Z  http://elm.example/c
      3 captures: 2 consistent, 1 possible, 0 mismatched, 0 incomplete
      """)
  })
}
