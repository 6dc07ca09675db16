// The command line. This is the only module that reads or prints.
import cli
import io
import system
import ./addresses
import ./archive { Archive }
import ./crawl_log { Row }
import ./text_report

// Judges from crawl logs whether a page and its parts were ever online together.
// A LOG is a CSV file, or - for standard input, with these columns:
// url, fetched, status, fingerprint, modified, parent.
type Command =
  | spells(logs: Logs, Spells)  // list when each version of each address was live

type Logs = List<cli.FileOrDash> where it.size > 0

data Spells {
  url: Text?,  // list only this address
}

Command is cli.Cli
Spells is cli.Cli { url as "--url URL" }

// Each case holds a message for the user.
type Failure = bad_input(Text) | lost_output(Text)

fn read_text(file: cli.FileOrDash) -> Text {
  bytes = io.reader_or_stdin(file.path()).read_all() catch e { fail Failure.bad_input("{e}") }
  bytes.into_text() else fail Failure.bad_input("{file.text()} isn't UTF-8 text")
}

fn read_logs(files: Logs) -> List<Row> {
  var rows = List<Row>(), error_count = 0
  for file in files {
    var log = crawl_log.parse(read_text(file))
    for remark in log.warnings {
      say("{file.text()}:{remark.line}: warning: {remark.message}")
    }

    for remark in log.errors { say("{file.text()}:{remark.line}: {remark.message}") }
    error_count += log.errors.size
    rows.append(take log.rows)
  }

  if error_count > 0 {
    fail Failure.bad_input("stopped for {error_count.with_noun("error", "errors")} in the logs")
  }

  rows
}

fn list_spells(logs: Logs, options: Spells) {
  archive = Archive.of(read_logs(logs), :last_fetched)
  resources = if options.url is some(url) {
    id = archive.find(addresses.normalize(url))
      else fail Failure.bad_input("the logs have no row for {url}")
    archive.resources[id..id + 1]
  } else {
    archive.resources[..]
  }

  io.with_stdout(add => {
    for resource in resources { add(text_report.history(resource)) }
  }) catch e {
    fail Failure.lost_output("the output is incomplete: {e}")
  }
}

fn say(message: Str) { io.print_error("existed: {system.unquoted_line(message)}") }

fn main() -> u8 {
  command = cli.read<Command>("existed") catch e { return cli.report(e) }
  match command {
    :spells(logs, options) => list_spells(logs, options)
  } catch failure {
    (exit_code, message) = match failure {
      :bad_input(message) => (u8(2), message)
      :lost_output(message) => (u8(3), message)
    }

    say(message)
    return exit_code
  }

  0
}
