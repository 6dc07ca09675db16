// Writes the findings for people to read.
import printf
import unicode
import ./archive { Resource }
import ./spans { Span }
import ./times

pub fn history(resource: Resource) -> Text {
  heading = "{printf.replace_control_chars(resource.address)}\n"
  if resource.spells.is_empty() { return "{heading}  {why_missing(resource.last_status)}\n" }

  var lines = List<List<Text>>()
  for number, spell in resource.spells {
    lines.push([
      "spell {number + 1}",
      spell.fingerprint,
      "fetched {spell.seen.size.with_noun("time", "times")}",
    ])
    for known in spell.known { lines.push(["", "known live", describe(known)]) }
    lines.push(["", "possibly live", describe(spell.possible)])
  }

  heading + indented_table(lines)
}

fn why_missing(status: Int?) -> Text {
  if status is some(code) { "no content (status {code})" } else { "never fetched" }
}

fn describe(span: Span) -> Text {
  match (span.start(), span.end()) {
    (some(from), some(to)) if from == to => "at {times.format(from)}"
    (some(from), some(to)) => "from {times.format(from)} to {times.format(to)}"
    (some(from), none) => "from {times.format(from)} on"
    (none, some(to)) => "until {times.format(to)}"
    (none, none) => "at any time"
  }
}

// format_table makes control characters harmless.
fn indented_table(lines: [List<Text>]) -> Text {
  unicode.format_table(lines.map(cells => [Text.new()] + cells), [])
}
