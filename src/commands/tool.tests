// What the tests in this folder share. They run the real main on a simulated machine.
import server/scenarios { CommandResult, run_command }
import ../crawl_log { Row }
import ../main
import ../times

pub const header = "url,fetched,status,fingerprint,modified,parent\n"
pub const redirect_header = "url,fetched,status,fingerprint,modified,parent,location\n"

const site = header + """
  http://a.org/,2026-03-01T10:00:00Z,200,home1,,
  http://a.org/logo.png,2026-03-04T10:00:00Z,200,logo1,2026-01-01T00:00:00Z,http://a.org/
  http://a.org/,2026-04-01T10:00:00Z,200,home2,2026-03-20T00:00:00Z,
  http://a.org/ad.png,2026-04-01T10:00:01Z,404,oops,,http://a.org/
  """

pub fn with_tool(scene: fn()) {
  scenarios.run(main.main, autostart: false, files: [("log", site)], scene)
}

pub fn printed(lines: Str) -> CommandResult { CommandResult { stdout: "{lines}\n" } }

pub fn refused(lines: Str) -> CommandResult { CommandResult { exit_code: 2, stderr: "{lines}\n" } }

// Each kind of report is the same for `logs` as for `expected_logs`. A - in either reads `input`.
pub fn expect_same_answers(logs: Str, expected_logs: Str, input: Str = "") {
  for command in ["judge", "judge --all-parts --json", "spells"] {
    expected = run_command("{command} {expected_logs}", input: input)
    expect expected.exit_code == 0
    expect run_command("{command} {logs}", input: input) == expected
  }
}

pub fn as_csv(rows: [Row]) -> Text {
  lines = rows.map(row => {
    cells: List<Text?> = [
      row.location,
      row.parent_fingerprint,
      row.address,
      times.format(row.at),
      row.status.map(status => "{status}"),
      row.fingerprint,
      row.modified.map(date => times.format(date)),
      row.parent,
    ]
    cells.map(cell => cell else "").join(",") + "\n"
  })

  "location,parent_fingerprint,{header}{lines.join("")}"
}

pub const no_bytes: List<Text> = [
  "3I42H3S6NNFQ2MSVX7XZKYAYSCX5QBYJ",
  "da39a3ee5e6b4b0d3255bfef95601890afd80709",
  "d41d8cd98f00b204e9800998ecf8427e",
  "e3b0c44298fc1c149afbf4c8996fb92427ae41e4649b934ca495991b7852b855",
]
