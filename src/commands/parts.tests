// Which parts a capture has.
import server/scenarios { CommandResult, run_command }
import ./tool { header, printed, with_tool }

test "--all-parts counts the parts of a page's other versions" with scenarios {
  with_tool(() => {
    expect run_command("judge log").stdout
      .contains("Note: --all-parts would count 1 more part from other versions of http://a.org/.")
    expect run_command("judge log --brief") == printed("""
      consistent  2026-03-01T10:00:00Z  http://a.org/
      incomplete  2026-04-01T10:00:00Z  http://a.org/
      2 captures: 1 consistent, 0 possible, 0 mismatched, 1 incomplete
      """)
    expect run_command("judge log --brief --all-parts") == printed("""
      incomplete  2026-03-01T10:00:00Z  http://a.org/
      incomplete  2026-04-01T10:00:00Z  http://a.org/
      2 captures: 0 consistent, 0 possible, 0 mismatched, 2 incomplete
      """)
  })
}

test "--all-parts keeps a part that a version borrowed" with scenarios {
  with_tool(() => {
    log = "parent_fingerprint,{header}" + """
      ,p,20260101000000,200,A,,
      ,p,20260102000000,200,B,,
      B,lost,20260102000001,404,,,p
      ,p,20260103000000,200,C,,
      ,logo,20260103000001,200,L,20250101000000,p
      """
    expect run_command("judge - --brief{each("", " --all-parts")}", input: log) == printed("""
      incomplete  2026-01-01T00:00:00Z  p
      incomplete  2026-01-02T00:00:00Z  p
      consistent  2026-01-03T00:00:00Z  p
      3 captures: 1 consistent, 0 possible, 0 mismatched, 2 incomplete
      """)
  })
}

test "a part whose parent isn't in the logs gets a warning" with scenarios {
  with_tool(() => {
    expect run_command("judge -", input: "{header}x,20260301100000,200,x1,,typo") == CommandResult {
      stdout: "0 captures: 0 consistent, 0 possible, 0 mismatched, 0 incomplete\n",
      stderr: "existed: warning: some rows name a parent that the logs don't hold: typo\n",
    }
  })
}

test "the full report notes the parts that were borrowed or left out" with scenarios {
  with_tool(() => {
    log = header + """
      http://elm.example/,2026-03-01T10:00:00Z,200,home1,,
      http://elm.example/,2026-03-03T10:00:00Z,200,home2,,
      http://elm.example/a.png,2026-03-03T10:00:00Z,200,a1,2026-01-01T00:00:00Z,http://elm.example/
      http://elm.example/,2026-03-05T10:00:00Z,200,home3,,
      http://elm.example/b.png,2026-03-05T10:00:00Z,-,-,-,http://elm.example/
      """
    expect run_command("judge -", input: log) == printed("""
      consistent  2026-03-01T10:00:00Z  http://elm.example/
        Everything was live at 2026-03-01T10:00:00Z.
        live  http://elm.example/       home1  fetched 2026-03-01T10:00:00Z, known live at 2026-03-01T10:00:00Z
        live  http://elm.example/a.png  a1     fetched 2026-03-03T10:00:00Z, known live from 2026-01-01T00:00:00Z to 2026-03-03T10:00:00Z
        Note: no parts were logged for this version of http://elm.example/, so it has its neighbors'.
        Note: --all-parts would count 1 more part from other versions of http://elm.example/.

      consistent  2026-03-03T10:00:00Z  http://elm.example/
        Everything was live at 2026-03-03T10:00:00Z.
        live  http://elm.example/       home2  fetched 2026-03-03T10:00:00Z, known live at 2026-03-03T10:00:00Z
        live  http://elm.example/a.png  a1     fetched 2026-03-03T10:00:00Z, known live from 2026-01-01T00:00:00Z to 2026-03-03T10:00:00Z
        Note: --all-parts would count 1 more part from other versions of http://elm.example/.

      incomplete  2026-03-05T10:00:00Z  http://elm.example/
        The logs have no content for some of it. As of the page's fetch:
        live     http://elm.example/       home3  fetched 2026-03-05T10:00:00Z, known live at 2026-03-05T10:00:00Z
        missing  http://elm.example/b.png  -      never fetched
        Note: --all-parts would count 1 more part from other versions of http://elm.example/.

      3 captures: 2 consistent, 0 possible, 0 mismatched, 1 incomplete
      """)
  })
}
