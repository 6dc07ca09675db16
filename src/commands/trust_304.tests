// What --trust-304 makes of a bare 304.
import random
import server/scenarios { run_command, write_file }
import ../model { Kind, as_trusted }
import ./tool { as_csv, header, no_bytes, printed, redirect_header, with_tool }

test "a page's bare 304 is a capture of its last download only with --trust-304" with scenarios {
  with_tool(() => {
    log = header + """
      http://elm.example/,2026-03-02T10:00:00Z,200,home1,2026-03-01T10:00:00Z,
      http://elm.example/logo.png,2026-03-03T10:00:00Z,200,logo1,2026-03-01T10:00:00Z,http://elm.example/
      http://elm.example/,2026-03-09T10:00:00Z,304,,,
      http://elm.example/logo.png,2026-03-10T10:00:00Z,304,,,http://elm.example/
      """
    expect run_command("judge - --trust-304", input: log) == printed("""
      consistent  2026-03-02T10:00:00Z  http://elm.example/
        Everything was live from 2026-03-01T10:00:00Z to 2026-03-09T10:00:00Z.
        live  http://elm.example/          home1  fetched 2026-03-02T10:00:00Z, known live from 2026-03-01T10:00:00Z to 2026-03-09T10:00:00Z
        live  http://elm.example/logo.png  logo1  fetched 2026-03-03T10:00:00Z, known live from 2026-03-01T10:00:00Z to 2026-03-10T10:00:00Z

      consistent  2026-03-09T10:00:00Z  http://elm.example/
        Everything was live from 2026-03-01T10:00:00Z to 2026-03-09T10:00:00Z.
        live  http://elm.example/          home1  fetched 2026-03-09T10:00:00Z, known live from 2026-03-01T10:00:00Z to 2026-03-09T10:00:00Z
        live  http://elm.example/logo.png  logo1  fetched 2026-03-10T10:00:00Z, known live from 2026-03-01T10:00:00Z to 2026-03-10T10:00:00Z

      2 captures: 2 consistent, 0 possible, 0 mismatched, 0 incomplete
      """)
    expect run_command("judge - --brief", input: log) == printed("""
      consistent  2026-03-02T10:00:00Z  http://elm.example/
      incomplete  2026-03-09T10:00:00Z  http://elm.example/
      2 captures: 1 consistent, 0 possible, 0 mismatched, 1 incomplete
      """)
  })
}

test "a trusted 304 may have the digest of no bytes, and its download be in another log"
    with scenarios {
  with_tool(() => {
    write_file(
      "new.csv",
      header + """
        http://elm.example/,2026-03-20T10:00:00Z,304,sha1:3I42H3S6NNFQ2MSVX7XZKYAYSCX5QBYJ,,
        http://elm.example/,2026-03-08T10:00:00Z,304,,,
        """,
    )
    write_file(
      "old.csv",
      header + """
        http://elm.example/,2026-03-01T10:00:00Z,200,home1,,
        http://elm.example/,2026-03-12T10:00:00Z,203,home2,,
        """,
    )
    expect run_command("spells new.csv old.csv --trust-304") == printed("""
      http://elm.example/
        spell 1  home1          fetched 2 times
                 known live     from 2026-03-01T10:00:00Z to 2026-03-08T10:00:00Z
                 possibly live  until 2026-03-12T09:59:59Z
        spell 2  home2          fetched 2 times
                 known live     from 2026-03-12T10:00:00Z to 2026-03-20T10:00:00Z
                 possibly live  from 2026-03-08T10:00:01Z on
      """)
  })
}

test "a part's trusted 304 is evidence" with scenarios {
  with_tool(() => {
    log = header + """
      http://elm.example/logo.png,2026-03-01T10:00:00Z,200,logo1,,http://elm.example/
      http://elm.example/,2026-03-05T10:00:00Z,200,home1,,
      http://elm.example/logo.png,2026-03-09T10:00:00Z,304,,,http://elm.example/
      """
    expect run_command("judge - --trust-304", input: log) == printed("""
      consistent  2026-03-05T10:00:00Z  http://elm.example/
        Everything was live at 2026-03-05T10:00:00Z.
        live  http://elm.example/          home1  fetched 2026-03-05T10:00:00Z, known live at 2026-03-05T10:00:00Z
        live  http://elm.example/logo.png  logo1  fetched 2026-03-01T10:00:00Z, known live from 2026-03-01T10:00:00Z to 2026-03-09T10:00:00Z

      1 capture: 1 consistent, 0 possible, 0 mismatched, 0 incomplete
      """)
  })
}

test "a failed fetch before a trusted 304 still leaves a gap" with scenarios {
  with_tool(() => {
    log = header + """
      http://elm.example/logo.png,2026-03-01T10:00:00Z,200,logo1,,http://elm.example/
      http://elm.example/,2026-03-05T10:00:00Z,200,home1,,
      http://elm.example/logo.png,2026-03-06T10:00:00Z,503,error1,,http://elm.example/
      http://elm.example/logo.png,2026-03-09T10:00:00Z,304,,,http://elm.example/
      """
    expect run_command("judge - --trust-304", input: log) == printed("""
      possible    2026-03-05T10:00:00Z  http://elm.example/
        Everything may have been live at any time. As of 2026-03-05T10:00:00Z:
        live         http://elm.example/          home1  fetched 2026-03-05T10:00:00Z, known live at 2026-03-05T10:00:00Z
        unconfirmed  http://elm.example/logo.png  logo1  fetched 2026-03-01T10:00:00Z, known live at 2026-03-01T10:00:00Z

      1 capture: 0 consistent, 1 possible, 0 mismatched, 0 incomplete
      """)
  })
}

test "a page's redirect may lead to a trusted 304" with scenarios {
  with_tool(() => {
    log = redirect_header + """
      https://elm.example/,2026-03-01T10:00:00Z,200,home1,,,
      http://elm.example/,2026-03-08T10:00:00Z,301,,,,https://elm.example/
      https://elm.example/,2026-03-08T10:00:00Z,304,,,http://elm.example/,
      """
    expect run_command("judge - --trust-304 --url http://elm.example/", input: log) == printed("""
      consistent  2026-03-08T10:00:00Z  http://elm.example/
        Everything was live at 2026-03-08T10:00:00Z.
        live  http://elm.example/   redirect  fetched 2026-03-08T10:00:00Z, known live at 2026-03-08T10:00:00Z -> https://elm.example/
        live  https://elm.example/  home1     fetched 2026-03-08T10:00:00Z, known live from 2026-03-01T10:00:00Z to 2026-03-08T10:00:00Z

      1 capture: 1 consistent, 0 possible, 0 mismatched, 0 incomplete
      """)
  })
}

test "a 304 stays bare before any download, and after two in one second" with scenarios {
  with_tool(() => {
    log = header + """
      http://elm.example/early,2026-03-01T10:00:00Z,304,,,
      http://elm.example/early,2026-03-02T10:00:00Z,200,e1,,
      http://elm.example/same,2026-03-03T10:00:00Z,304,,,
      http://elm.example/same,2026-03-03T10:00:00Z,200,s1,,
      http://elm.example/tie,2026-03-04T10:00:00Z,200,t1,,
      http://elm.example/tie,2026-03-04T10:00:00Z,200,t2,,
      http://elm.example/tie,2026-03-05T10:00:00Z,304,,,
      """
    expect run_command("judge - --brief --trust-304", input: log) == printed("""
      incomplete  2026-03-01T10:00:00Z  http://elm.example/early
      consistent  2026-03-02T10:00:00Z  http://elm.example/early
      consistent  2026-03-03T10:00:00Z  http://elm.example/same
      consistent  2026-03-04T10:00:00Z  http://elm.example/tie
      consistent  2026-03-04T10:00:00Z  http://elm.example/tie
      incomplete  2026-03-05T10:00:00Z  http://elm.example/tie
      6 captures: 4 consistent, 0 possible, 0 mismatched, 2 incomplete
      """)
  })
}

test "a 304 after a redirect stays bare, and doesn't end its spell" with scenarios {
  with_tool(() => {
    log = redirect_header + """
      x,20260301100000,200,A,,,
      x,20260302100000,302,,,,y
      x,20260303100000,304,{each("", no_bytes[0])},,,
      """
    expect run_command("spells - --trust-304", input: log) == printed("""
      x
        spell 1  A              fetched 1 time
                 known live     at 2026-03-01T10:00:00Z
                 possibly live  until 2026-03-02T09:59:59Z
        spell 2  redirect       fetched 1 time -> y
                 known live     at 2026-03-02T10:00:00Z
                 possibly live  from 2026-03-01T10:00:01Z on
      """)
  })
}

test "a 304 isn't trusted from a 304 with another fingerprint until the next download"
    with scenarios {
  with_tool(() => {
    log = redirect_header + """
      http://elm.example/again.png,2026-03-01T10:00:00Z,200,A,,http://elm.example/again,
      http://elm.example/again.png,2026-03-03T10:00:00Z,304,B,,http://elm.example/again,
      http://elm.example/again.png,2026-03-05T10:00:00Z,200,A,,http://elm.example/again,
      http://elm.example/again.png,2026-03-07T10:00:00Z,304,,,http://elm.example/again,
      http://elm.example/again,2026-03-08T10:00:00Z,200,again1,,,
      http://elm.example/again.png,2026-03-09T10:00:00Z,304,,,http://elm.example/again,
      http://elm.example/gone.png,2026-03-01T10:00:00Z,200,A,,http://elm.example/gone,
      http://elm.example/gone.png,2026-03-03T10:00:00Z,404,,,http://elm.example/gone,
      http://elm.example/gone.png,2026-03-07T10:00:00Z,304,,,http://elm.example/gone,
      http://elm.example/gone,2026-03-08T10:00:00Z,200,gone1,,,
      http://elm.example/gone.png,2026-03-09T10:00:00Z,304,,,http://elm.example/gone,
      http://elm.example/other.png,2026-03-01T10:00:00Z,200,A,,http://elm.example/other,
      http://elm.example/other.png,2026-03-03T10:00:00Z,304,B,,http://elm.example/other,
      http://elm.example/other.png,2026-03-07T10:00:00Z,304,,,http://elm.example/other,
      http://elm.example/other,2026-03-08T10:00:00Z,200,other1,,,
      http://elm.example/other.png,2026-03-09T10:00:00Z,304,,,http://elm.example/other,
      http://elm.example/own.png,2026-03-01T10:00:00Z,200,A,,http://elm.example/own,
      http://elm.example/own.png,2026-03-03T10:00:00Z,304,A,,http://elm.example/own,
      http://elm.example/own.png,2026-03-07T10:00:00Z,304,,,http://elm.example/own,
      http://elm.example/own,2026-03-08T10:00:00Z,200,own1,,,
      http://elm.example/own.png,2026-03-09T10:00:00Z,304,,,http://elm.example/own,
      http://elm.example/tie.png,2026-03-01T10:00:00Z,200,A,,http://elm.example/tie,
      http://elm.example/tie.png,2026-03-01T10:00:00Z,304,B,,http://elm.example/tie,
      http://elm.example/tie.png,2026-03-07T10:00:00Z,304,,,http://elm.example/tie,
      http://elm.example/tie,2026-03-08T10:00:00Z,200,tie1,,,
      http://elm.example/tie.png,2026-03-09T10:00:00Z,304,,,http://elm.example/tie,
      http://elm.example/then.png,2026-03-01T10:00:00Z,200,A,,http://elm.example/then,
      http://elm.example/then.png,2026-03-03T10:00:00Z,304,B,,http://elm.example/then,
      http://elm.example/then.png,2026-03-05T10:00:00Z,304,A,,http://elm.example/then,
      http://elm.example/then.png,2026-03-07T10:00:00Z,304,,,http://elm.example/then,
      http://elm.example/then,2026-03-08T10:00:00Z,200,then1,,,
      http://elm.example/then.png,2026-03-09T10:00:00Z,304,,,http://elm.example/then,
      """
    expect run_command("judge - --brief --trust-304", input: log) == printed("""
      consistent  2026-03-08T10:00:00Z  http://elm.example/again
      consistent  2026-03-08T10:00:00Z  http://elm.example/gone
      possible    2026-03-08T10:00:00Z  http://elm.example/other
      consistent  2026-03-08T10:00:00Z  http://elm.example/own
      possible    2026-03-08T10:00:00Z  http://elm.example/then
      possible    2026-03-08T10:00:00Z  http://elm.example/tie
      6 captures: 3 consistent, 3 possible, 0 mismatched, 0 incomplete
      """)
  })
}

test "a trusted 304 is like one with that fingerprint, under any options and in any order" (
  seed: u32,
  kind: Kind,
) with scenarios {
  var rows = kind.recrawl(seed, 4), rng = random.new(seed)
  with_tool(() => {
    write_file("filled", as_csv(as_trusted(rows)))
    rng.shuffle(edit rows)
    cut = rng.below(rows.size + 1)
    write_file("first", as_csv(rows[..cut]))
    write_file("last", as_csv(rows[cut..]))
    commands = [
      "judge",
      "judge --all-parts --json",
      "judge --brief --url 0",
      "spells",
      "spells --json --url 1",
    ]
    for command in commands {
      expected = run_command("{command} filled")
      expect expected.exit_code == 0 or command.contains("--url")
      expect run_command("{command} --trust-304 first last") == expected
    }
  })
}

test "a 404 in the second of a download ends its spell, so a trusted 304 begins another"
    with scenarios {
  with_tool(() => {
    log = header + """
      http://elm.example/,2026-03-01T10:00:00Z,200,A,,
      http://elm.example/,2026-03-01T10:00:00Z,404,,,
      http://elm.example/,2026-03-05T10:00:00Z,304,d41d8cd98f00b204e9800998ecf8427e,,
      """
    expect run_command("spells - --trust-304", input: log) == printed("""
      http://elm.example/
        spell 1  A              fetched 1 time
                 known live     at 2026-03-01T10:00:00Z
                 possibly live  until 2026-03-05T09:59:59Z
        spell 2  A              fetched 1 time
                 known live     at 2026-03-05T10:00:00Z
                 possibly live  from 2026-03-01T10:00:01Z on
      """)
  })
}
