// Gives the spellings of one address a single form, so that a part finds its page.
import unicode
import url

// Leaves out what a server never sees, such as a fragment or the case of the host. Text that isn't
// a whole URL is kept as it's written.
pub fn normalize(address: Str) -> Text {
  // The # is kept for now, since the url library refuses text that ends in a space.
  sent = if address.find('#') is some(at) { address[..at + 1] } else { address }
  normalize_url(sent) else normalize_around_host(sent) else address
}

// The address that a Location header means, when it's sent by `base`, which is in its normal form.
pub fn resolve(base: Str, location: Str) -> Text { normalize(join(base, location) else location) }

// It's none if there's nothing to join. The url library would refuse text that `normalize` accepts,
// such as a host that isn't ASCII, so this only puts the pieces together.
fn join(base: Str, reference: Str) -> Text? {
  if scheme_of(reference) is not none { return none }
  scheme = try scheme_of(base)
  sent = base.cut('#').0
  rest = try sent.strip_prefix("{scheme}://")
  origin = sent[..sent.size - rest.size + (rest.find_in(after_authority) else rest.size)]
  path = sent[origin.size..].cut('?').0
  match reference.bytes {
    ['/', '/', ..] => "{scheme}:{reference}"
    ['/', ..] => "{origin}{reference}"
    ['?', ..] => "{origin}{path}{reference}"
    ['#', ..] | [] => sent
    else => "{origin}{path.cut_last('/').0}/{reference}"
  }
}

const scheme_chars = ascii_set_where(c => c.is_letter() or c.is_digit() or c is '+' | '-' | '.')

fn scheme_of(address: Str) -> Str? {
  end = address.skip(0, scheme_chars)
  if address.get(end) == ':' and address[0].is_letter() { address[..end] } else { none }
}

fn normalize_url(address: Str) -> Text? {
  // Resolving escapes spaces, lowers the case of the scheme and host, and removes `.` and `..`.
  resolved = try url.resolve(address, address)
  var parts = try url.parse(resolved)
  if parts.port == default_port(parts.raw_scheme else "") { parts.port = none }
  if parts.raw_host is not none and parts.path == "" { parts.path = "/" }
  path = normalize_escapes(escape_marks(parts.path))
  query = parts.query.map(query => normalize_escapes(escape_marks(query)))
  url.Parts { ..parts, path, query, fragment: none }.text()
}

// Some tools escape these and some don't, and the url library accepts both.
const marks = ascii_set(`|^{}`)

fn escape_marks(text: Str) -> Text {
  var escaped = "", rest = text
  while rest.find_in(marks) is some(at) {
    escaped += rest[..at] + rest[at..at + 1].percent_encode()
    rest = rest[at + 1..]
  }

  escaped + rest
}

// Decodes the escapes of letters, digits and `-._~`, and writes the others in capitals.
fn normalize_escapes(text: Str) -> Text {
  (start, rest) = text.cut('%')
  var normal: Text = start, stray: Size? = none
  for piece in (rest else return normal).split('%') {
    if escaped_byte(piece) is some(byte) {
      normal += [byte].percent_encode() + piece[2..]
    } else {
      normal += "%{piece}"
      stray = normal.size - piece.size
    }

    // A query may have a % that begins no escape. Decoding mustn't make one of it, as in %%32F.
    if stray is some(after) and escaped_byte(normal[after..]) is not none {
      normal.insert(after, "25")
      stray = none
    }
  }

  normal
}

// The byte that's meant, if this text after a % begins with two hex digits.
fn escaped_byte(text: Str) -> u8? { u8(try (try text.slice(0, 2)).parse_digits(16)) }

table default_port(scheme: Str) -> u16? {
  "http" or "ws"   => 80
  "https" or "wss" => 443
  "ftp"            => 21
  else             => none
}

// The url library refuses a host that isn't ASCII, so this gives it a stand-in.
fn normalize_around_host(address: Str) -> Text? {
  (scheme, after_scheme) = address.cut(':')
  rest = try (try after_scheme).strip_prefix("//")
  authority = rest[..(rest.find_in(after_authority) else rest.size)]
  host = try Url.raw_parts("//{authority}")?.host
  start = scheme.size + "://".size + ((authority.find_last('@') else -1) + 1)
  normal = try normalize_url("{address[..start]}x{address[start + host.size..]}")
  "{normal[..start]}{unicode.lower(host)}{normal[start + 1..]}"
}

const after_authority = ascii_set("/?#")

expect normalize("HTTP://Example.ORG:80") == "http://example.org/"
expect normalize("https://example.org:443/a/../b c.svg#icon") == "https://example.org/b%20c.svg"

test "addresses that a server can tell apart stay apart" {
  address = each(
    "https://example.org/Logo.png",
    "https://example.org/logo.png?v=2",
    "https://example.org:80/",
    "http://www.example.org/a/",
    "https://münchen.example/",
    "logo.png",
  )
  expect normalize(address) == address
}

test "each spelling of an address has the same form, whatever its scheme and host" {
  (scheme, port) = each(("http", 80), ("https", 443), ("ftp", 21), ("ws", 80), ("wss", 443))
  host = each("example.org", "münchen.example", "пример.рф", "例え.jp", "10.0.0.1", "[::a]")
  user = each("", "Ann@")
  (path, spelled) =
    each(("/", ""), ("/B?Q", "/a/../B?Q"), ("/?a/../b", "?a/../b"), ("/%C3%A9", "/é"))
  origin = each("{scheme}://{user}{host}", "{scheme.upper_ascii()}://{user}{unicode.upper(host)}")
  address = "{origin}{each("", ":{port}")}{spelled}{each("", "#top")}"
  expect normalize(address) == "{scheme}://{user}{host}{path}"
  expect normalize("{origin}:8080{spelled}") == "{scheme}://{user}{host}:8080{path}"
}
