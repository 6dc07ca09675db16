// These tests run the real main on a simulated machine.
import server/scenarios { CommandResult, run_command, start_command, write_file }

const header = "url,fetched,status,fingerprint,modified,parent\n"

const site = header + """
  http://a.org/,2026-03-01T10:00:00Z,200,home1,,
  http://a.org/logo.png,2026-03-04T10:00:00Z,200,logo1,2026-01-01T00:00:00Z,http://a.org/
  http://a.org/,2026-04-01T10:00:00Z,200,home2,2026-03-20T00:00:00Z,
  http://a.org/ad.png,2026-04-01T10:00:01Z,404,oops,,http://a.org/
  """

fn with_tool(scene: fn()) {
  scenarios.run(main, autostart: false, files: [("log", site)], scene)
}

fn printed(lines: Str) -> CommandResult { CommandResult { stdout: "{lines}\n" } }

fn refused(lines: Str) -> CommandResult { CommandResult { exit_code: 2, stderr: "{lines}\n" } }

test "spells lists each address" with scenarios {
  with_tool(() => {
    expect run_command("spells log") == printed("""
      http://a.org/
        spell 1  home1          fetched 1 time
                 known live     at 2026-03-01T10:00:00Z
                 possibly live  until 2026-03-19T23:59:59Z
        spell 2  home2          fetched 1 time
                 known live     from 2026-03-20T00:00:00Z to 2026-04-01T10:00:00Z
                 possibly live  from 2026-03-20T00:00:00Z on
      http://a.org/ad.png
        no content (status 404)
      http://a.org/logo.png
        spell 1  logo1          fetched 1 time
                 known live     from 2026-01-01T00:00:00Z to 2026-03-04T10:00:00Z
                 possibly live  from 2026-01-01T00:00:00Z on
      """)
  })
}

test "several logs and standard input are read together" with scenarios {
  with_tool(() => {
    more = "{header}http://a.org/ad.png,20260501000000,200,ad1,soon,\n"
    expect run_command("spells log - --url HTTP://A.org/ad.png", input: more) == CommandResult {
      stdout: """
        http://a.org/ad.png
          spell 1  ad1            fetched 1 time
                   known live     at 2026-05-01T00:00:00Z
                   possibly live  from 2026-04-01T10:00:02Z on

        """,
      stderr: "existed: -:2: warning: ignoring the modified date \"soon\"\n",
    }
  })
}

test "bad input gives a message and no findings" with scenarios {
  with_tool(() => {
    write_file("bad", "{header}a,20260301100000,200,,,\nb,20260301100000,OK,f,,\n")
    write_file("binary", [u8(0xff)])
    expect run_command("spells log bad") == refused("""
      existed: bad:2: a successful fetch needs a fingerprint
      existed: bad:3: the status should be a number, not "OK"
      existed: stopped for 2 errors in the logs
      """)
    expect run_command("spells x") == refused(`existed: "x": no such file or folder`)
    expect run_command("spells binary") == refused("existed: binary isn't UTF-8 text")
    expect run_command("spells log --url x") == refused("existed: the logs have no row for x")
    expect run_command("spells").exit_code == 2
  })
}

test "a log can't send escape codes to the terminal" with scenarios {
  with_tool(() => {
    result = run_command("spells -", input: "{header}a\u{1b}c,20260301100000,200,\u{1b}c,\u{1b}c,")
    expect result.exit_code == 0 and not (result.stdout + result.stderr).contains("\u{1b}")
  })
}

test "a reader that goes away ends the tool with 141" with scenarios {
  with_tool(() => {
    process = start_command("spells log")
    process.close_output()
    expect process.wait_for_exit(1m) == 141
  })
}
