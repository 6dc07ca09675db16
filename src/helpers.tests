// Short ways to write and judge logs in tests.
import ./archive { Archive, Id }
import ./assembly { Assembly }
import ./crawl_log { Row }
import ./picks { Picker }
import ./plans
import ./spans { Span }
import ./times { Dated }
import ./versions { Version }

// Tests count seconds from the start of 2026.
pub fn second(count: Int) -> Dated { 1_767_225_600 + count }

pub fn span(from: Int, to: Int) -> Span { Span { from: second(from), to: second(to) } }

// Reads rows that are separated by commas. A row's words are an address, a second, a status and
// then any of: a fingerprint, ~ and the second when it was modified, < and its parent, = and its
// parent's fingerprint, and > and a location. A status of - means that it wasn't fetched.
pub fn rows(script: Str) -> List<Row> { script.split(',').map(line => row(line)) }

fn row(line: Str) -> Row {
  words = line.words().list()
  var parsed = Row {
    address: words[0],
    at: read_second(words[1]),
    status: words[2].to_int(),
    fingerprint: none,
    modified: none,
    parent: none,
  }

  for word in words[3..] {
    match word[0] {
      '~' => parsed.modified = read_second(word[1..])
      '<' => parsed.parent = word[1..]
      '=' => parsed.parent_fingerprint = word[1..]
      '>' => parsed.location = word[1..]
      else => parsed.fingerprint = word
    }
  }

  parsed
}

fn read_second(word: Str) -> Dated { second(word.to_int() else panic("a second is a number")) }

// Scripts call their page p.
pub fn page_in(archive: Archive) -> Id { archive.find("p") else panic("the script has no p") }

pub fn assemble_page(picker: Picker, page: Id) -> List<Assembly> {
  plans.plan_page(picker, page).map(plan => plans.assemble(picker, page, plan))
}

// A version as it's written in a script.
pub fn name(version: Version) -> Text {
  match version {
    :content(fingerprint) => fingerprint
    :redirect(target) => ">{target}"
  }
}
