// The command line. This is the only module that reads or prints.
import cli
import io
import system
import ./addresses
import ./archive { Archive, Id }
import ./bare_304s
import ./crawl_log { Row }
import ./findings { Finding }
import ./json_report
import ./parts { Credit }
import ./picks { Picker }
import ./plans
import ./revisits
import ./rules { is_archive_of, is_true_to }
import ./terms { is_answer, is_empty_304 }
import ./text_report
import ./verdict { Label }

// Judges from crawl logs whether a page and its parts were ever online together.
// A LOG is a CSV file, or - for standard input, with these columns:
// url, fetched, status, fingerprint, modified, parent and, to follow redirects, location.
type Command =
  | judge(logs: Logs, Judge)    // pick the parts for each capture of a page, and label it
  | spells(logs: Logs, Spells)  // list when each version of each address was live

type Logs = List<cli.FileOrDash> where it.size > 0

data Judge {
  url: Text?,       // judge only this page
  brief: Bool,      // print one line for each capture
  all_parts: Bool,  // count a part for every version of its parent, not just the last one fetched
  trust_304: Bool,  // count a bare 304 as a fetch of the version that was last downloaded
  json: Bool,       // print a line of JSON for each capture
} where not (brief and json), "--brief and --json can't be used together"

data Spells {
  url: Text?,       // list only this address
  trust_304: Bool,  // count a bare 304 as a fetch of the version that was last downloaded
  json: Bool,       // print a line of JSON for each address
}

Command is cli.Cli
Judge is cli.Cli { url as "--url URL" }
Spells is cli.Cli { url as "--url URL" }

// Each case holds a message for the user.
type Failure = bad_input(Text) | lost_output(Text)

fn read_text(file: cli.FileOrDash) -> Text {
  bytes = io.reader_or_stdin(file.path()).read_all() catch e { fail Failure.bad_input("{e}") }
  bytes.into_text() else fail Failure.bad_input("{file.text()} isn't UTF-8 text")
}

fn read_logs(files: Logs, trust_304: Bool) -> List<Row> {
  // No 304 still has the digest of no bytes, unless its address was downloaded with that. This is
  // about the rows after trusting, so it doesn't show that such a 304 never ends a spell (rule 8 in
  // NOTES.md), as one that was given the wrong fingerprint could. That rule is kept by two other
  // claims: `empty_digests.drop_from_304s` makes the 304 bare, and `bare_304s.trust` only has it
  // repeat the version that was last seen. model.tests tries the rule itself on random logs.
  claim if succeeds {
    every row in result { not (is_answer(row) and is_empty_304(result, row)) }
  }

  var rows = List<Row>(), error_count = 0
  for file in files {
    var log = crawl_log.parse(read_text(file))
    for remark in log.warnings {
      say("{file.text()}:{remark.line}: warning: {remark.message}")
    }

    for remark in log.errors { say("{file.text()}:{remark.line}: {remark.message}") }
    error_count += log.errors.size
    rows.append(take log.rows)
  }

  if error_count > 0 {
    fail Failure.bad_input("stopped for {error_count.with_noun("error", "errors")} in the logs")
  }

  revisits.interpret(edit rows, trust_304)
  rows
}

// The ids of all the addresses that have rows, or of just the one that the user asked for.
fn chosen_ids(archive: Archive, url: Text?) -> List<Id> {
  if url is some(address) {
    if archive.find(addresses.normalize(address)) is some(id) and archive.resources[id].has_rows {
      return [id]
    }

    fail Failure.bad_input("the logs have no row for {address}")
  }

  ids: List<Id> = List.filled_by(archive.resources.size, id => id)
  ids.filter(id => archive.resources[id].has_rows)
}

fn judge_captures(logs: Logs, options: Judge) {
  claim if not options.trust_304 { bare_304s.trust never called }

  credit = options.credit()
  rows = read_logs(logs, options.trust_304)
  log: ProofOnly<List<Row>> = proof_only(rows)
  archive = Archive.of(rows, credit)
  for warning in text_report.warnings(archive) { say(warning) }

  pages =
    chosen_ids(archive, options.url).filter(id => not archive.resources[id].captures.is_empty())
  if pages.is_empty() and options.url is some(url) {
    fail Failure.bad_input("{url} was only fetched as a part of something else")
  }

  picker = Picker(archive)
  io.with_stdout(add => {
    var labels = List<Label>()
    for page in pages { labels += options.report_page(picker, page, log, add) }

    if not options.json { add(text_report.totals(labels)) }
  }) catch e {
    fail lost_output(e)
  }
}

fn Judge.credit(self) -> Credit {
  if @all_parts { :every_version } else { :last_fetched }
}

// Returns the labels of the page's captures.
fn Judge.report_page(
  self,
  picker: Picker,
  page: Id,
  log: ProofOnly<List<Row>>,
  add: fn([u8]) fails io.Error,
) -> List<Label> {
  proved require is_archive_of(log, @credit(), picker.archive)

  var labels = List<Label>()
  for plan in plans.plan_page(picker, page) {
    assembly = plans.assemble(picker, page, plan)
    finding = Finding.of(picker.archive, assembly)
    proof rules.finding_is_true(log, @credit(), picker.archive, page, assembly, finding)
    add(@report(finding, log))
    labels.push(verdict.label(finding.verdict))
  }

  labels
}

fn Judge.report(self, finding: Finding, log: ProofOnly<List<Row>>) -> Text {
  proved require is_true_to(log, @credit(), finding)

  if @json { return json_report.capture(finding) }
  if @brief { text_report.headline(finding) } else { text_report.capture(finding) }
}

fn list_spells(logs: Logs, options: Spells) {
  claim if not options.trust_304 { bare_304s.trust never called }

  archive = Archive.of(read_logs(logs, options.trust_304), :last_fetched)
  ids = chosen_ids(archive, options.url)
  io.with_stdout(add => {
    for id in ids {
      resource = archive.resources[id]
      add(if options.json { json_report.history(resource) } else { text_report.history(resource) })
    }
  }) catch e {
    fail lost_output(e)
  }
}

fn lost_output(error: io.Error) -> Failure { :lost_output("the output is incomplete: {error}") }

fn say(message: Str) { io.print_error("existed: {system.unquoted_line(message)}") }

fn main() -> u8 {
  command = cli.read<Command>("existed") catch e { return cli.report(e) }
  match command {
    :judge(logs, options) => judge_captures(logs, options)
    :spells(logs, options) => list_spells(logs, options)
  } catch failure {
    (exit_code, message) = match failure {
      :bad_input(message) => (u8(2), message)
      :lost_output(message) => (u8(3), message)
    }

    say(message)
    return exit_code
  }

  0
}
