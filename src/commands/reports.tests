// What the commands print, in words and as JSON.
import server/scenarios { run_command, start_command, write_file }
import ./tool { header, printed, redirect_header, refused, with_tool }

test "--url judges one page, which may have no parts or no content" with scenarios {
  with_tool(() => {
    write_file("more", "{header}b,20260301100000,200,b1,,\nb,20260302100000,500,b1,,\n")
    expect run_command("judge log more --url b") == printed("""
      consistent  2026-03-01T10:00:00Z  b
        The logs name no parts. The page was live at 2026-03-01T10:00:00Z.
        live  b  b1  fetched 2026-03-01T10:00:00Z, known live at 2026-03-01T10:00:00Z

      incomplete  2026-03-02T10:00:00Z  b
        The logs have no content for some of it. As of the page's fetch:
        missing  b  -  no content (status 500)

      2 captures: 1 consistent, 0 possible, 0 mismatched, 1 incomplete
      """)
    expect run_command("judge log --url http://a.org/ad.png")
      == refused("existed: http://a.org/ad.png was only fetched as a part of something else")
  })
}

test "spells lists each address" with scenarios {
  with_tool(() => {
    expect run_command("spells log") == printed("""
      http://a.org/
        spell 1  home1          fetched 1 time
                 known live     at 2026-03-01T10:00:00Z
                 possibly live  until 2026-03-19T23:59:59Z
        spell 2  home2          fetched 1 time
                 known live     from 2026-03-20T00:00:00Z to 2026-04-01T10:00:00Z
                 possibly live  from 2026-03-20T00:00:00Z on
      http://a.org/ad.png
        no content (status 404)
      http://a.org/logo.png
        spell 1  logo1          fetched 1 time
                 known live     from 2026-01-01T00:00:00Z to 2026-03-04T10:00:00Z
                 possibly live  from 2026-01-01T00:00:00Z on
      """)
  })
}

test "--json prints a line for each capture or address" with scenarios {
  with_tool(() => {
    [first, second] = run_command("judge log --json").stdout.lines() else panic("two captures")
    expect first
      == """
        \{"url":"http://a.org/","fetched":"2026-03-01T10:00:00Z","label":"consistent",
        "together":\{"from":"2026-03-01T10:00:00Z","to":"2026-03-01T10:00:00Z"},
        "as_of":"2026-03-01T10:00:00Z",
        "page":\{"url":"http://a.org/","standing":"live","fingerprint":"home1",
        "fetched":"2026-03-01T10:00:00Z",
        "known":\{"from":"2026-03-01T10:00:00Z","to":"2026-03-01T10:00:00Z"},
        "possible":\{"from":null,"to":"2026-03-19T23:59:59Z"},
        "has_borrowed_parts":false,"parts_left_out":1},
        "parts":[\{"url":"http://a.org/logo.png","standing":"live","fingerprint":"logo1",
        "fetched":"2026-03-04T10:00:00Z",
        "known":\{"from":"2026-01-01T00:00:00Z","to":"2026-03-04T10:00:00Z"},
        "possible":\{"from":"2026-01-01T00:00:00Z","to":null},
        "has_borrowed_parts":false,"parts_left_out":0}]}
        """.replace("\n", "")
    expect second.contains(`"label":"incomplete","as_of"`)
    expect second.ends_with(`[{"url":"http://a.org/ad.png","standing":"missing","status":404}]}`)
    expect run_command("spells log --json --url http://a.org/logo.png").stdout.trim_end()
      == """
        \{"url":"http://a.org/logo.png","spells":[\{"fingerprint":"logo1",
        "fetched":["2026-03-04T10:00:00Z"],
        "known":[\{"from":"2026-01-01T00:00:00Z","to":"2026-03-04T10:00:00Z"}],
        "possible":\{"from":"2026-01-01T00:00:00Z","to":null}}],"last_status":200}
        """.replace("\n", "")
    expect run_command("judge log --json --brief").exit_code == 2
  })
}

test "--json gives the span of a possible capture, and says if its parts are borrowed"
    with scenarios {
  with_tool(() => {
    log = header + """
      p,20260301100000,200,p1,,
      p,20260305100000,200,p2,,
      x,20260306100000,200,x1,20260303100000,p
      """
    first = run_command("judge - --json", input: log).stdout.lines()[0]
    expect first.contains(
      `"label":"possible","together":{"from":"2026-03-03T10:00:00Z","to":"2026-03-05T09:59:59Z"}`
    )
    expect first.contains(`"has_borrowed_parts":true,"parts_left_out":0},"parts":[`)
  })
}

test "addresses are padded to the widest that's at most 80 columns" with scenarios {
  with_tool(() => {
    log = header + """
      http://a.example/one,2026-03-05T10:00:00Z,200,P1,,
      http://a.example/aaaaaaaaaaaaaaaaaaaaaaaaaaaaaaaaaaaaaaaaaaaaaaaaaaaaaaaaaaa.png,2026-03-05T10:00:00Z,200,AAA,,http://a.example/one
      http://a.example/bbbbbbbbbbbbbbbbbbbbbbbbbbbbbbbbbbbbbbbbbbbbbbbbbbbbbbbbbbbb.png,2026-03-05T10:00:00Z,200,B,,http://a.example/one
      http://a.example/two,2026-03-05T10:00:00Z,200,P2,,
      http://a.example/logo.png,2026-03-05T10:00:00Z,200,L,,http://a.example/two
      http://a.example/t.gif?id=7777777777777777777777777777777777777777777777777777777777777777777777777777777777777777777777777777,2026-03-05T10:00:00Z,404,,,http://a.example/two
      """
    expect run_command("judge -", input: log) == printed("""
      consistent  2026-03-05T10:00:00Z  http://a.example/one
        Everything was live at 2026-03-05T10:00:00Z.
        live  http://a.example/one                                                              P1   fetched 2026-03-05T10:00:00Z, known live at 2026-03-05T10:00:00Z
        live  http://a.example/aaaaaaaaaaaaaaaaaaaaaaaaaaaaaaaaaaaaaaaaaaaaaaaaaaaaaaaaaaa.png  AAA  fetched 2026-03-05T10:00:00Z, known live at 2026-03-05T10:00:00Z
        live  http://a.example/bbbbbbbbbbbbbbbbbbbbbbbbbbbbbbbbbbbbbbbbbbbbbbbbbbbbbbbbbbbb.png  B    fetched 2026-03-05T10:00:00Z, known live at 2026-03-05T10:00:00Z

      incomplete  2026-03-05T10:00:00Z  http://a.example/two
        The logs have no content for some of it. As of the page's fetch:
        live     http://a.example/two       P2  fetched 2026-03-05T10:00:00Z, known live at 2026-03-05T10:00:00Z
        live     http://a.example/logo.png  L   fetched 2026-03-05T10:00:00Z, known live at 2026-03-05T10:00:00Z
        missing  http://a.example/t.gif?id=7777777777777777777777777777777777777777777777777777777777777777777777777777777777777777777777777777  -   no content (status 404)

      2 captures: 1 consistent, 0 possible, 0 mismatched, 1 incomplete
      """)
  })
}

test "a log can't send escape codes to the terminal" with scenarios {
  with_tool(() => {
    log = "{header}a\u{1b}c,20260301100000,200,\u{1b}c,\u{1b}c,"
    result = run_command("{each("judge", "spells")} -", input: log)
    expect result.exit_code == 0 and not (result.stdout + result.stderr).contains("\u{1b}")
  })
}

test "a target can't send escape codes to the terminal, or widen another line" with scenarios {
  with_tool(() => {
    target = "\u{1b}c" + "x".repeat(1000)
    log = "{redirect_header}a,20260301100000,302,,,,{target}\na,20260302100000,200,A,,,"
    result = run_command("{each("judge", "spells")} -", input: log)
    expect result.exit_code == 0 and not result.stdout.contains("\u{1b}")
    expect result.stdout.lines().all(line => line.size < 100 or line.contains(target[1..]))
  })
}

test "a reader that goes away ends the tool with 141" with scenarios {
  with_tool(() => {
    process = start_command("spells log")
    process.close_output()
    expect process.wait_for_exit(1m) == 141
  })
}

test "a mismatched capture says which parts are too old or too new" with scenarios {
  with_tool(() => {
    log = header + """
      http://elm.example/,2026-03-10T10:00:00Z,200,home1,2026-03-08T10:00:00Z,
      http://elm.example/flood.jpg,2026-03-01T10:00:00Z,200,flood1,,http://elm.example/
      http://elm.example/flood.jpg,2026-03-05T10:00:00Z,404,,,http://elm.example/
      http://elm.example/map.png,2026-03-20T10:00:00Z,200,map1,2026-03-15T10:00:00Z,http://elm.example/
      """
    expect run_command("judge -", input: log) == printed("""
      mismatched  2026-03-10T10:00:00Z  http://elm.example/
        No full set of parts can have been live with the page. As of its fetch:
        live     http://elm.example/           home1   fetched 2026-03-10T10:00:00Z, known live from 2026-03-08T10:00:00Z to 2026-03-10T10:00:00Z
        too old  http://elm.example/flood.jpg  flood1  fetched 2026-03-01T10:00:00Z, known live at 2026-03-01T10:00:00Z
        too new  http://elm.example/map.png    map1    fetched 2026-03-20T10:00:00Z, known live from 2026-03-15T10:00:00Z to 2026-03-20T10:00:00Z

      1 capture: 0 consistent, 0 possible, 1 mismatched, 0 incomplete
      """)
  })
}

test "spells --json gives gaps in the evidence, and the status of an address without content"
    with scenarios {
  with_tool(() => {
    log = header + """
      http://elm.example/a.png,2026-03-01T10:00:00Z,200,A,1980-01-01T00:00:00Z,http://elm.example/
      http://elm.example/a.png,2026-03-02T10:00:00Z,503,oops,,http://elm.example/
      http://elm.example/a.png,2026-03-03T10:00:00Z,200,A,,http://elm.example/
      http://elm.example/a.png,2026-03-04T10:00:00Z,304,A,,http://elm.example/
      http://elm.example/a.png,2026-03-06T10:00:00Z,410,,,http://elm.example/
      http://elm.example/b.png,2026-03-01T10:00:00Z,206,B,,http://elm.example/
      """
    expect run_command("spells - --json", input: log) == printed("""
      \{"url":"http://elm.example/a.png","spells":[\{"fingerprint":"A","fetched":["2026-03-01T10:00:00Z","2026-03-03T10:00:00Z","2026-03-04T10:00:00Z"],"known":[\{"from":"2026-03-01T10:00:00Z","to":"2026-03-01T10:00:00Z"},\{"from":"2026-03-03T10:00:00Z","to":"2026-03-04T10:00:00Z"}],"possible":\{"from":null,"to":"2026-03-06T09:59:59Z"}}],"last_status":410}
      \{"url":"http://elm.example/b.png","spells":[],"last_status":206}
      """)
  })
}
