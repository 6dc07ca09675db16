// The memory that judging a page takes. The tests that run whole commands are in commands/.
import tasks
import ./helpers

// Judges the page p, and fails if that takes more than 2 MB beyond the archive itself.
fn judge_in_little_memory(script: Str, options: Judge) -> List<Label> {
  rows = helpers.rows(script)
  log: ProofOnly<List<Row>> = proof_only(rows)
  archive = Archive.of(rows, options.credit())
  picker = Picker(archive)
  page = helpers.page_in(archive)
  tasks.isolated(limits: tasks.Limits { memory: 2 << 20 }, () => {
    options.report_page(picker, page, log, _ => {})
  })
}

test "a page with a new part at each fetch is judged in little memory" {
  script = List.filled_by(600, at => "p {at} 200 A, pixel{at} {at} 200 X ~0 <p").join(",")
  options = Judge { url: none, brief: true, all_parts: false, trust_304: false, json: false }
  expect judge_in_little_memory(script, options) == List.filled(600, Label.consistent)
}

test "a page with many captures and a long chain is judged in little memory" {
  count = 400
  hops = List.filled_by(count, at => "p {at} 301 >h0, h{at} {count} 301 >h{at + 1}")
  script = "{hops.join(",")}, h{count} {count} 200 A"
  options = Judge { url: none, brief: true, all_parts: false, trust_304: false, json: false }
  expect judge_in_little_memory(script, options).size == count
}

test "only one capture's parts are held at a time, however they're found and printed" {
  count = 400
  script = each(
    List.filled_by(count, at => "p {at} 200 A, x{at} 0 200 X <p"),
    List.filled_by(count, at => "p {at} 200 A{at}, x{at} 0 200 X <p"),
    List.filled_by(count, at => "p {at} 200 A, css 0 200 C <p, x{at} 0 200 X <css"),
  ).join(",")
  (brief, json) = each((true, false), (false, false), (false, true))
  options = Judge { url: none, brief, all_parts: false, trust_304: false, json }
  expect judge_in_little_memory(script, options).size == count
}
