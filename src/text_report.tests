import random
import ./findings { Picked, Standing }
import ./helpers { rows, second, span }
import ./verdict { Evidence }

// A piece of an address, how it's printed, and the columns that it takes then.
const pieces: List<(Text, Text, Int)> = [
  ("a", "a", 1),
  ("é", "é", 1),
  ("e\u{301}", "e\u{301}", 1),
  ("例", "例", 2),
  ("\n", "\u{fffd}", 1),
  ("\u{202e}", "\u{fffd}", 1),
  ("\u{200e}", "", 0),
  ("\u{feff}", "\u{feff}", 0),
]

data Address { written: Text = "", printed: Text = "", columns: Int = 0 }

fn random_address(edit rng: random.Rng) -> Address {
  columns = [0, 1, 20, 40, 79, 80, 81, 300][rng.below(8)]
  var address = Address {}
  while address.written == "" or address.columns < columns {
    (written, printed, width) = pieces[rng.below(pieces.size)]
    address.written += written
    address.printed += printed
    address.columns += width
  }

  address
}

fn item_with(address: Text, standing: Standing, fingerprint: Text) -> Item {
  evidence = Evidence { known: span(0, 0), possible: span(0, 0) }
  picked = Picked {
    version: :content(fingerprint),
    standing,
    fetched: second(0),
    evidence,
    has_borrowed_parts: false,
    parts_left_out: 0,
  }

  Item { address, outcome: :picked(picked) }
}

test "each address is printed whole, and only those of up to 80 columns pad others" (seed: u32) {
  var rng = random.new(seed), addresses = List<Address>(), items = List<Item>()
  var fingerprints = List<Text>()
  for _ in 0..1 + rng.below(5) {
    address = random_address(edit rng)
    standing = [Standing.live, :too_old, :unconfirmed][rng.below(3)]
    fingerprint = "f".repeat(1 + rng.below(100))
    items.push(item_with(address.written, standing, fingerprint))
    fingerprints.push(fingerprint)
    addresses.push(address)
  }

  at = second(0)
  finding = Finding {
    fetched: at,
    moment: at,
    verdict: :mismatched,
    page: items[0],
    parts: items[1..],
  }

  lines = capture(finding).lines()[2..]
  expect lines.size == items.size + 1
  for index, item in items {
    address = addresses[index]
    var standing: Text = item.standing().words
    var fingerprint: Text = fingerprints[index]
    for other in items { standing = standing.pad_end(other.standing().words.size) }
    for other in fingerprints { fingerprint = fingerprint.pad_end(other.size) }

    var padding = ""
    while addresses.any(other => address.columns + padding.size < other.columns <= 80) {
      padding += " "
    }

    expect lines[index]
      == "  {standing}  {address.printed}{padding}  {fingerprint}  "
        + "fetched 2026-01-01T00:00:00Z, known live at 2026-01-01T00:00:00Z"
  }
}

test "each unknown parent gets one warning, and those are in order" {
  archive =
    Archive.of(rows("p 1 200 A, x 2 - <q, y 2 - <q, y 2 - <p =B, z 2 - <p =B"), :last_fetched)
  expect warnings(archive) == [
    "warning: some rows name a parent that the logs don't hold: p with fingerprint B",
    "warning: some rows name a parent that the logs don't hold: q",
  ]
}
