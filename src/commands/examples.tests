// The examples that a new user is shown.
import server/scenarios { CommandResult, read_file, run_command, write_file }
import ./tool { with_tool }

const village_log: [u8] = embed "../../examples/village.csv"
const village_report: [u8] = embed "../../examples/village.txt"

test "the example has a capture with each label" with scenarios {
  with_tool(() => {
    write_file("village", village_log)
    expect run_command("judge village") == CommandResult { stdout: village_report.utf8_lossy() }
  })
}

const moved_log: [u8] = embed "../../examples/moved.csv"
const moved_report: [u8] = embed "../../examples/moved.txt"

test "the example of redirects has one for a page and one for a part" with scenarios {
  with_tool(() => {
    write_file("moved", moved_log)
    expect run_command("judge moved") == CommandResult { stdout: moved_report.utf8_lossy() }
  })
}

const readme: [u8] = embed "../../README.md"
const example_files = embed "../../examples/"

// A command in README.md, and the output that's shown below it, if any is.
data Example { command: Text, shown: Text = "" }

fn readme_examples() -> List<Example> {
  var examples = List<Example>(), is_below_command = false
  text = readme.utf8_lossy()
  for line in text.lines() {
    code = line.trim_prefix("    ")
    if line.starts_with("    out/existed ") or line.starts_with("    cat ") {
      examples.push(Example { command: code })
      is_below_command = true
    } else if line != "" and code == line {
      is_below_command = false
    } else if is_below_command {
      examples[examples.size - 1].shown += "{code}\n"
    }
  }

  examples
}

test "each command in README.md runs, and prints what's shown below it" with scenarios {
  examples = readme_examples()
  expect examples.any(
    example => example.command.contains("--trust-304") and not example.shown.is_blank()
  )
  with_tool(() => {
    for (name, bytes) in example_files { write_file("examples/{name}", bytes) }
    for example in examples {
      output = if example.command.strip_prefix("cat ") is some(path) {
        read_file(path) else panic("there's no {path}")
      } else {
        result = run_command(example.command.trim_prefix("out/existed "))
        expect result.exit_code == 0 and result.stderr == ""
        result.stdout
      }

      if not example.shown.is_blank() { expect output.trim() == example.shown.trim() }
    }
  })
}
