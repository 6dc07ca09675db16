// Writes the findings for people to read.
import printf
import unicode
import ./archive { Archive, Resource }
import ./findings { Finding, Item }
import ./spans { Span }
import ./times
import ./verdict { Label }
import ./versions { Version }

pub fn headline(finding: Finding) -> Text {
  label = verdict.label(finding.verdict).name.pad_end(10)
  "{label}  {times.format(finding.fetched)}  {printf.replace_control_chars(finding.page.address)}\n"
}

pub fn capture(finding: Finding) -> Text {
  items = [finding.page] + finding.parts
  var report = "{headline(finding)}  {explanation(finding)}\n"
  report += item_table(items)
  for item in items { report += notes(item) }
  report + "\n"
}

fn explanation(finding: Finding) -> Text {
  match finding.verdict {
    :consistent(span) if finding.parts.is_empty() =>
      "The logs name no parts. The page was live {describe(span)}."
    :consistent(span) => "Everything was live {describe(span)}."
    :possible(span) =>
      "Everything may have been live {describe(span)}. As of {times.format(finding.moment)}:"
    :mismatched => "No full set of parts can have been live with the page. As of its fetch:"
    :incomplete => "The logs have no content for some of it. As of the page's fetch:"
  }
}

const max_padded_columns = 80

// A table would pad every address to the widest, so the addresses are laid out apart from the rest.
// They still go through format_table, to be shown as in any other cell.
fn item_table(items: [Item]) -> Text {
  address_lines = unicode.format_table(items.map(item => [item.address]), [])
  detail_lines = unicode.format_table(items.map(item => detail_cells(item)), [])

  // lines() would drop a byte order mark that begins the first cell.
  addresses = address_lines.split('\n').list()
  details = detail_lines.split('\n').list()
  widths = addresses.map(address => unicode.display_width(address))
  address_width = widths.filter(width => width <= max_padded_columns).max() else 0
  standing_width = items.map(item => item.standing().words.size).max() else 0

  var text = ""
  for index, item in items {
    standing = item.standing().words.pad_end(standing_width)
    padding = " ".repeat(max(address_width - widths[index], 0))
    text += "  {standing}  {addresses[index]}{padding}  {details[index]}\n"
  }

  text
}

fn detail_cells(item: Item) -> List<Text> {
  match item.outcome {
    :picked(picked) => [
      name(picked.version),
      "fetched {times.format(picked.fetched)}, known live {describe(picked.evidence.known)}"
        + arrow(picked.version),
    ]
    :in_loop(_) => ["-", "no content (redirect loop)"]
    :no_later_fetch => ["-", "not fetched after the redirect"]
    :no_content(status) => ["-", why_missing(status)]
  }
}

fn notes(item: Item) -> Text {
  :picked(picked) = item.outcome else return ""
  address = printf.replace_control_chars(item.address)
  var text = ""
  if picked.has_borrowed_parts {
    text += "  Note: no parts were logged for this version of {address}, so it has its neighbors'.\n"
  }

  if picked.parts_left_out > 0 {
    count = picked.parts_left_out.with_noun("more part", "more parts")
    text += "  Note: --all-parts would count {count} from other versions of {address}.\n"
  }

  text
}

// These are in order, with no repeats.
pub fn warnings(archive: Archive) -> List<Text> {
  var lines = archive.unknown_parents.map(parent => {
    version = if parent.fingerprint is some(given) { " with fingerprint {given}" } else { "" }
    "warning: some rows name a parent that the logs don't hold: {parent.address}{version}"
  })

  lines.sort()
  lines.dedup()
  lines
}

pub fn totals(labels: [Label]) -> Text {
  counts =
    Label.all.map(label => "{labels.count(found => found == label).with_commas()} {label.name}")
  "{labels.size.with_noun("capture", "captures")}: {counts.join(", ")}\n"
}

pub fn history(resource: Resource) -> Text {
  heading = "{printf.replace_control_chars(resource.address)}\n"
  if resource.spells.is_empty() { return "{heading}  {why_missing(resource.last_status)}\n" }

  var lines = List<List<Text>>()
  for number, spell in resource.spells {
    lines.push([
      "spell {number + 1}",
      name(spell.version),
      "fetched {spell.seen.size.with_noun("time", "times")}{arrow(spell.version)}",
    ])
    for known in spell.known { lines.push(["", "known live", describe(known)]) }
    lines.push(["", "possibly live", describe(spell.possible)])
  }

  heading + indented_table(lines)
}

fn name(version: Version) -> Str { version.fingerprint() else "redirect" }

fn arrow(version: Version) -> Text {
  if version is :redirect(target) { " -> {target}" } else { "" }
}

fn why_missing(status: Int?) -> Text {
  if status is some(code) { "no content (status {code})" } else { "never fetched" }
}

fn describe(span: Span) -> Text {
  match (span.start(), span.end()) {
    (some(from), some(to)) if from == to => "at {times.format(from)}"
    (some(from), some(to)) => "from {times.format(from)} to {times.format(to)}"
    (some(from), none) => "from {times.format(from)} on"
    (none, some(to)) => "until {times.format(to)}"
    (none, none) => "at any time"
  }
}

// format_table makes control characters harmless.
fn indented_table(lines: [List<Text>]) -> Text {
  unicode.format_table(lines.map(cells => [Text.new()] + cells), [])
}
