// Which parts a capture has.
import server/scenarios { CommandResult, run_command }
import ./tool { header, printed, with_tool }

test "--all-parts counts the parts of a page's other versions" with scenarios {
  with_tool(() => {
    expect run_command("judge log").stdout
      .contains("Note: --all-parts would count 1 more part from other versions of http://a.org/.")
    expect run_command("judge log --brief") == printed("""
      consistent  2026-03-01T10:00:00Z  http://a.org/
      incomplete  2026-04-01T10:00:00Z  http://a.org/
      2 captures: 1 consistent, 0 possible, 0 mismatched, 1 incomplete
      """)
    expect run_command("judge log --brief --all-parts") == printed("""
      incomplete  2026-03-01T10:00:00Z  http://a.org/
      incomplete  2026-04-01T10:00:00Z  http://a.org/
      2 captures: 0 consistent, 0 possible, 0 mismatched, 2 incomplete
      """)
  })
}

test "--all-parts keeps a part that a version borrowed" with scenarios {
  with_tool(() => {
    log = "parent_fingerprint,{header}" + """
      ,p,20260101000000,200,A,,
      ,p,20260102000000,200,B,,
      B,lost,20260102000001,404,,,p
      ,p,20260103000000,200,C,,
      ,logo,20260103000001,200,L,20250101000000,p
      """
    expect run_command("judge - --brief{each("", " --all-parts")}", input: log) == printed("""
      incomplete  2026-01-01T00:00:00Z  p
      incomplete  2026-01-02T00:00:00Z  p
      consistent  2026-01-03T00:00:00Z  p
      3 captures: 1 consistent, 0 possible, 0 mismatched, 2 incomplete
      """)
  })
}

test "a part whose parent isn't in the logs gets a warning" with scenarios {
  with_tool(() => {
    expect run_command("judge -", input: "{header}x,20260301100000,200,x1,,typo") == CommandResult {
      stdout: "0 captures: 0 consistent, 0 possible, 0 mismatched, 0 incomplete\n",
      stderr: "existed: warning: some rows name a parent that the logs don't hold: typo\n",
    }
  })
}
