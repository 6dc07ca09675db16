// The examples that a new user is shown.
import server/scenarios { CommandResult, run_command, write_file }
import ./tool { with_tool }

const village_log: [u8] = embed "../../examples/village.csv"
const village_report: [u8] = embed "../../examples/village.txt"

test "the example has a capture with each label" with scenarios {
  with_tool(() => {
    write_file("village", village_log)
    expect run_command("judge village") == CommandResult { stdout: village_report.utf8_lossy() }
  })
}

const moved_log: [u8] = embed "../../examples/moved.csv"
const moved_report: [u8] = embed "../../examples/moved.txt"

test "the example of redirects has one for a page and one for a part" with scenarios {
  with_tool(() => {
    write_file("moved", moved_log)
    expect run_command("judge moved") == CommandResult { stdout: moved_report.utf8_lossy() }
  })
}
