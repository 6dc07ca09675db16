// Writes the findings for programs to read, as a line of JSON for each.
import json { Json }
import ./archive { Resource }
import ./findings { Finding, Item, Standing }
import ./spans { Span }
import ./times
import ./verdict { Label }

// An open end is null.
data SpanJson { from: Text?, to: Text? }
SpanJson is Json { writes_null = true }

data CaptureJson is Json {
  url: Text,
  fetched: Text,
  label: Label,
  together: SpanJson?,
  as_of: Text,
  page: ItemJson,
  parts: List<ItemJson>,
}

data ItemJson is Json {
  url: Text,
  standing: Standing,
  status: Int? = none,
  fingerprint: Text? = none,
  redirect: Text? = none,
  fetched: Text? = none,
  known: SpanJson? = none,
  possible: SpanJson? = none,
  has_borrowed_parts: Bool? = none,
  parts_left_out: Int? = none,
}

data HistoryJson is Json { url: Text, spells: List<SpellJson>, last_status: Int? }

data SpellJson is Json {
  fingerprint: Text?,
  redirect: Text?,
  fetched: List<Text>,
  known: List<SpanJson>,
  possible: SpanJson,
}

pub fn capture(finding: Finding) -> Text {
  json.encode(CaptureJson {
    url: finding.page.address,
    fetched: times.format(finding.fetched),
    label: verdict.label(finding.verdict),
    together: match finding.verdict {
      :consistent(span) | :possible(span) => span_json(span)
      :mismatched | :incomplete => none
    },
    as_of: times.format(finding.moment),
    page: item_json(finding.page),
    parts: finding.parts.map(part => item_json(part)),
  }) + "\n"
}

fn item_json(item: Item) -> ItemJson {
  listed = ItemJson { url: item.address, standing: item.standing() }
  match item.outcome {
    :picked(picked) => ItemJson {
      ..listed,
      fingerprint: picked.version.fingerprint(),
      redirect: picked.version.target(),
      fetched: times.format(picked.fetched),
      known: span_json(picked.evidence.known),
      possible: span_json(picked.evidence.possible),
      has_borrowed_parts: picked.has_borrowed_parts,
      parts_left_out: picked.parts_left_out,
    }
    :no_content(status) => ItemJson { ..listed, status }
    :in_loop(_) | :no_later_fetch => listed
  }
}

pub fn history(resource: Resource) -> Text {
  spells = resource.spells.map(spell => SpellJson {
    fingerprint: spell.version.fingerprint(),
    redirect: spell.version.target(),
    fetched: spell.seen.map(at => times.format(at)),
    known: spell.known.map(span => span_json(span)),
    possible: span_json(spell.possible),
  })

  json.encode(HistoryJson { url: resource.address, spells, last_status: resource.last_status })
    + "\n"
}

fn span_json(span: Span) -> SpanJson {
  SpanJson {
    from: span.start().map(at => times.format(at)),
    to: span.end().map(at => times.format(at)),
  }
}
