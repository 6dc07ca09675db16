// These tests run the real main on a simulated machine.
import random
import tasks
import server/scenarios { CommandResult, run_command, start_command, write_file }
import ./commands/tool { as_csv, header, no_bytes, printed, redirect_header, refused, with_tool }
import ./helpers
import ./model { Kind, as_trusted, random_log }

const village_log: [u8] = embed "../examples/village.csv"
const village_report: [u8] = embed "../examples/village.txt"

test "the example has a capture with each label" with scenarios {
  with_tool(() => {
    write_file("village", village_log)
    expect run_command("judge village") == CommandResult { stdout: village_report.utf8_lossy() }
  })
}

const moved_log: [u8] = embed "../examples/moved.csv"
const moved_report: [u8] = embed "../examples/moved.txt"

test "the example of redirects has one for a page and one for a part" with scenarios {
  with_tool(() => {
    write_file("moved", moved_log)
    expect run_command("judge moved") == CommandResult { stdout: moved_report.utf8_lossy() }
  })
}

test "--all-parts counts the parts of a page's other versions" with scenarios {
  with_tool(() => {
    expect run_command("judge log").stdout
      .contains("Note: --all-parts would count 1 more part from other versions of http://a.org/.")
    expect run_command("judge log --brief") == printed("""
      consistent  2026-03-01T10:00:00Z  http://a.org/
      incomplete  2026-04-01T10:00:00Z  http://a.org/
      2 captures: 1 consistent, 0 possible, 0 mismatched, 1 incomplete
      """)
    expect run_command("judge log --brief --all-parts") == printed("""
      incomplete  2026-03-01T10:00:00Z  http://a.org/
      incomplete  2026-04-01T10:00:00Z  http://a.org/
      2 captures: 0 consistent, 0 possible, 0 mismatched, 2 incomplete
      """)
  })
}

test "--all-parts keeps a part that a version borrowed" with scenarios {
  with_tool(() => {
    log = "parent_fingerprint,{header}" + """
      ,p,20260101000000,200,A,,
      ,p,20260102000000,200,B,,
      B,lost,20260102000001,404,,,p
      ,p,20260103000000,200,C,,
      ,logo,20260103000001,200,L,20250101000000,p
      """
    expect run_command("judge - --brief{each("", " --all-parts")}", input: log) == printed("""
      incomplete  2026-01-01T00:00:00Z  p
      incomplete  2026-01-02T00:00:00Z  p
      consistent  2026-01-03T00:00:00Z  p
      3 captures: 1 consistent, 0 possible, 0 mismatched, 2 incomplete
      """)
  })
}

test "--url judges one page, which may have no parts or no content" with scenarios {
  with_tool(() => {
    write_file("more", "{header}b,20260301100000,200,b1,,\nb,20260302100000,500,b1,,\n")
    expect run_command("judge log more --url b") == printed("""
      consistent  2026-03-01T10:00:00Z  b
        The logs name no parts. The page was live at 2026-03-01T10:00:00Z.
        live  b  b1  fetched 2026-03-01T10:00:00Z, known live at 2026-03-01T10:00:00Z

      incomplete  2026-03-02T10:00:00Z  b
        The logs have no content for some of it. As of the page's fetch:
        missing  b  -  no content (status 500)

      2 captures: 1 consistent, 0 possible, 0 mismatched, 1 incomplete
      """)
    expect run_command("judge log --url http://a.org/ad.png")
      == refused("existed: http://a.org/ad.png was only fetched as a part of something else")
  })
}

test "a part whose parent isn't in the logs gets a warning" with scenarios {
  with_tool(() => {
    expect run_command("judge -", input: "{header}x,20260301100000,200,x1,,typo") == CommandResult {
      stdout: "0 captures: 0 consistent, 0 possible, 0 mismatched, 0 incomplete\n",
      stderr: "existed: warning: some rows name a parent that the logs don't hold: typo\n",
    }
  })
}

test "addresses are padded to the widest that's at most 80 columns" with scenarios {
  with_tool(() => {
    log = header + """
      http://a.example/one,2026-03-05T10:00:00Z,200,P1,,
      http://a.example/aaaaaaaaaaaaaaaaaaaaaaaaaaaaaaaaaaaaaaaaaaaaaaaaaaaaaaaaaaa.png,2026-03-05T10:00:00Z,200,AAA,,http://a.example/one
      http://a.example/bbbbbbbbbbbbbbbbbbbbbbbbbbbbbbbbbbbbbbbbbbbbbbbbbbbbbbbbbbbb.png,2026-03-05T10:00:00Z,200,B,,http://a.example/one
      http://a.example/two,2026-03-05T10:00:00Z,200,P2,,
      http://a.example/logo.png,2026-03-05T10:00:00Z,200,L,,http://a.example/two
      http://a.example/t.gif?id=7777777777777777777777777777777777777777777777777777777777777777777777777777777777777777777777777777,2026-03-05T10:00:00Z,404,,,http://a.example/two
      """
    expect run_command("judge -", input: log) == printed("""
      consistent  2026-03-05T10:00:00Z  http://a.example/one
        Everything was live at 2026-03-05T10:00:00Z.
        live  http://a.example/one                                                              P1   fetched 2026-03-05T10:00:00Z, known live at 2026-03-05T10:00:00Z
        live  http://a.example/aaaaaaaaaaaaaaaaaaaaaaaaaaaaaaaaaaaaaaaaaaaaaaaaaaaaaaaaaaa.png  AAA  fetched 2026-03-05T10:00:00Z, known live at 2026-03-05T10:00:00Z
        live  http://a.example/bbbbbbbbbbbbbbbbbbbbbbbbbbbbbbbbbbbbbbbbbbbbbbbbbbbbbbbbbbbb.png  B    fetched 2026-03-05T10:00:00Z, known live at 2026-03-05T10:00:00Z

      incomplete  2026-03-05T10:00:00Z  http://a.example/two
        The logs have no content for some of it. As of the page's fetch:
        live     http://a.example/two       P2  fetched 2026-03-05T10:00:00Z, known live at 2026-03-05T10:00:00Z
        live     http://a.example/logo.png  L   fetched 2026-03-05T10:00:00Z, known live at 2026-03-05T10:00:00Z
        missing  http://a.example/t.gif?id=7777777777777777777777777777777777777777777777777777777777777777777777777777777777777777777777777777  -   no content (status 404)

      2 captures: 1 consistent, 0 possible, 0 mismatched, 1 incomplete
      """)
  })
}

test "spells lists each address" with scenarios {
  with_tool(() => {
    expect run_command("spells log") == printed("""
      http://a.org/
        spell 1  home1          fetched 1 time
                 known live     at 2026-03-01T10:00:00Z
                 possibly live  until 2026-03-19T23:59:59Z
        spell 2  home2          fetched 1 time
                 known live     from 2026-03-20T00:00:00Z to 2026-04-01T10:00:00Z
                 possibly live  from 2026-03-20T00:00:00Z on
      http://a.org/ad.png
        no content (status 404)
      http://a.org/logo.png
        spell 1  logo1          fetched 1 time
                 known live     from 2026-01-01T00:00:00Z to 2026-03-04T10:00:00Z
                 possibly live  from 2026-01-01T00:00:00Z on
      """)
  })
}

test "--json prints a line for each capture or address" with scenarios {
  with_tool(() => {
    [first, second] = run_command("judge log --json").stdout.lines() else panic("two captures")
    expect first
      == """
        \{"url":"http://a.org/","fetched":"2026-03-01T10:00:00Z","label":"consistent",
        "together":\{"from":"2026-03-01T10:00:00Z","to":"2026-03-01T10:00:00Z"},
        "as_of":"2026-03-01T10:00:00Z",
        "page":\{"url":"http://a.org/","standing":"live","fingerprint":"home1",
        "fetched":"2026-03-01T10:00:00Z",
        "known":\{"from":"2026-03-01T10:00:00Z","to":"2026-03-01T10:00:00Z"},
        "possible":\{"from":null,"to":"2026-03-19T23:59:59Z"},
        "has_borrowed_parts":false,"parts_left_out":1},
        "parts":[\{"url":"http://a.org/logo.png","standing":"live","fingerprint":"logo1",
        "fetched":"2026-03-04T10:00:00Z",
        "known":\{"from":"2026-01-01T00:00:00Z","to":"2026-03-04T10:00:00Z"},
        "possible":\{"from":"2026-01-01T00:00:00Z","to":null},
        "has_borrowed_parts":false,"parts_left_out":0}]}
        """.replace("\n", "")
    expect second.contains(`"label":"incomplete","as_of"`)
    expect second.ends_with(`[{"url":"http://a.org/ad.png","standing":"missing","status":404}]}`)
    expect run_command("spells log --json --url http://a.org/logo.png").stdout.trim_end()
      == """
        \{"url":"http://a.org/logo.png","spells":[\{"fingerprint":"logo1",
        "fetched":["2026-03-04T10:00:00Z"],
        "known":[\{"from":"2026-01-01T00:00:00Z","to":"2026-03-04T10:00:00Z"}],
        "possible":\{"from":"2026-01-01T00:00:00Z","to":null}}],"last_status":200}
        """.replace("\n", "")
    expect run_command("judge log --json --brief").exit_code == 2
  })
}

test "--json gives the span of a possible capture, and says if its parts are borrowed"
    with scenarios {
  with_tool(() => {
    log = header + """
      p,20260301100000,200,p1,,
      p,20260305100000,200,p2,,
      x,20260306100000,200,x1,20260303100000,p
      """
    first = run_command("judge - --json", input: log).stdout.lines()[0]
    expect first.contains(
      `"label":"possible","together":{"from":"2026-03-03T10:00:00Z","to":"2026-03-05T09:59:59Z"}`
    )
    expect first.contains(`"has_borrowed_parts":true,"parts_left_out":0},"parts":[`)
  })
}

test "several logs and standard input are read together" with scenarios {
  with_tool(() => {
    more = "{header}http://a.org/ad.png,20260501000000,200,ad1,soon,\n"
    expect run_command("spells log - --url HTTP://A.org/ad.png", input: more) == CommandResult {
      stdout: """
        http://a.org/ad.png
          spell 1  ad1            fetched 1 time
                   known live     at 2026-05-01T00:00:00Z
                   possibly live  from 2026-04-01T10:00:02Z on

        """,
      stderr: "existed: -:2: warning: ignoring the modified date \"soon\"\n",
    }
  })
}

test "rows are read back as they were written" (seed: u32, kind: Kind) {
  rows = kind.log(seed, 4)
  expect crawl_log.parse(as_csv(rows)) == crawl_log.Log { rows }
}

test "the order of rows and their split into files change nothing" (seed: u32, kind: Kind)
    with scenarios {
  var rows = kind.log(seed, 4), rng = random.new(seed)
  with_tool(() => {
    write_file("whole", as_csv(rows))
    rng.shuffle(edit rows)
    cuts = [rng.below(rows.size + 1), rng.below(rows.size + 1)].sorted()
    write_file("first", as_csv(rows[..cuts[0]]))
    write_file("last", as_csv(rows[cuts[1]..]))
    middle = as_csv(rows[cuts[0]..cuts[1]])
    for command in ["judge", "judge --all-parts --json", "spells"] {
      expected = run_command("{command} whole")
      expect expected.exit_code == 0
      expect run_command("{command} first - last", input: middle) == expected
    }
  })
}

test "bad input gives a message and no findings" with scenarios {
  with_tool(() => {
    write_file("bad", "{header}a,20260301100000,200,,,\nb,20260301100000,OK,f,,\n")
    write_file("binary", [u8(0xff)])
    expect run_command("spells log bad") == refused("""
      existed: bad:2: a successful fetch needs a fingerprint
      existed: bad:3: the status should be a number, not "OK"
      existed: stopped for 2 errors in the logs
      """)
    expect run_command("spells x") == refused(`existed: "x": no such file or folder`)
    expect run_command("spells binary") == refused("existed: binary isn't UTF-8 text")
    expect run_command("spells log --url x") == refused("existed: the logs have no row for x")
    expect run_command("spells").exit_code == 2
  })
}

test "a row with a fingerprint but no status is refused" with scenarios {
  with_tool(() => {
    log = redirect_header + """
      http://elm.example/logo.png,2026-03-01T10:00:00Z,200,A,,http://elm.example/,
      http://elm.example/logo.png,2026-03-03T10:00:00Z,-,B,,http://elm.example/,
      http://elm.example/,2026-03-04T10:00:00Z,200,home1,,,
      http://elm.example/logo.png,2026-03-05T10:00:00Z,200,A,,http://elm.example/,
      """
    expect run_command("{each("judge", "spells")} -", input: log) == refused("""
      existed: -:3: there's a fingerprint but no status: write a revisit as a 304
      existed: stopped for 1 error in the logs
      """)
  })
}

test "a revisit counts as a 304, and a part that wasn't fetched needs no status" with scenarios {
  with_tool(() => {
    log = redirect_header + """
      http://elm.example/logo.png,2026-03-01T10:00:00Z,200,A,,http://elm.example/,
      http://elm.example/logo.png,2026-03-03T10:00:00Z,304,B,,http://elm.example/,
      http://elm.example/,2026-03-04T10:00:00Z,200,home1,,,
      http://elm.example/logo.png,2026-03-05T10:00:00Z,200,A,,http://elm.example/,
      http://elm.example/fair,2026-03-04T10:00:00Z,200,fair1,,,
      http://elm.example/fair.png,2026-03-04T10:00:00Z,-,-,,http://elm.example/fair,
      """
    expect run_command("judge - --brief", input: log) == printed("""
      possible    2026-03-04T10:00:00Z  http://elm.example/
      incomplete  2026-03-04T10:00:00Z  http://elm.example/fair
      2 captures: 0 consistent, 1 possible, 0 mismatched, 1 incomplete
      """)
  })
}

// Judges the page p, and fails if that takes more than 2 MB beyond the archive itself.
fn judge_in_little_memory(script: Str, options: Judge) -> List<Label> {
  rows = helpers.rows(script)
  log: ProofOnly<List<Row>> = proof_only(rows)
  archive = Archive.of(rows, options.credit())
  assembler = Assembler(archive)
  page = archive.find("p") else panic("every script has p")
  tasks.isolated(limits: tasks.Limits { memory: 2 << 20 }, () => {
    options.report_page(assembler, page, log, _ => {})
  })
}

test "a page with a new part at each fetch is judged in little memory" {
  script = List.filled_by(600, at => "p {at} 200 A, pixel{at} {at} 200 X ~0 <p").join(",")
  options = Judge { url: none, brief: true, all_parts: false, trust_304: false, json: false }
  expect judge_in_little_memory(script, options) == List.filled(600, Label.consistent)
}

test "only one capture's parts are held at a time, however they're found and printed" {
  count = 400
  script = each(
    List.filled_by(count, at => "p {at} 200 A, x{at} 0 200 X <p"),
    List.filled_by(count, at => "p {at} 200 A{at}, x{at} 0 200 X <p"),
    List.filled_by(count, at => "p {at} 200 A, css 0 200 C <p, x{at} 0 200 X <css"),
  ).join(",")
  (brief, json) = each((true, false), (false, false), (false, true))
  options = Judge { url: none, brief, all_parts: false, trust_304: false, json }
  expect judge_in_little_memory(script, options).size == count
}

test "a log can't send escape codes to the terminal" with scenarios {
  with_tool(() => {
    log = "{header}a\u{1b}c,20260301100000,200,\u{1b}c,\u{1b}c,"
    result = run_command("{each("judge", "spells")} -", input: log)
    expect result.exit_code == 0 and not (result.stdout + result.stderr).contains("\u{1b}")
  })
}

test "a target can't send escape codes to the terminal, or widen another line" with scenarios {
  with_tool(() => {
    target = "\u{1b}c" + "x".repeat(1000)
    log = "{redirect_header}a,20260301100000,302,,,,{target}\na,20260302100000,200,A,,,"
    result = run_command("{each("judge", "spells")} -", input: log)
    expect result.exit_code == 0 and not result.stdout.contains("\u{1b}")
    expect result.stdout.lines().all(line => line.size < 100 or line.contains(target[1..]))
  })
}

test "a reader that goes away ends the tool with 141" with scenarios {
  with_tool(() => {
    process = start_command("spells log")
    process.close_output()
    expect process.wait_for_exit(1m) == 141
  })
}
