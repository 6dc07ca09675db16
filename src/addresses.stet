// Gives the spellings of one address a single form, so that a part finds its page.
import unicode
import url

// Leaves out what a server never sees, such as a fragment or the case of the host. Text that isn't
// a whole URL is kept as it's written.
pub fn normalize(address: Str) -> Text { normalize_url(address.cut('#').0) else address }

fn normalize_url(address: Str) -> Text? {
  // Resolving escapes spaces, lowers the case of the scheme and host, and removes `.` and `..`.
  resolved = try url.resolve(address, address)
  var parts = try url.parse(resolved)
  if (parts.raw_scheme, parts.port) is (some("http"), some(80)) | (some("https"), some(443)) {
    parts.port = none
  }

  if parts.raw_host is not none and parts.path == "" { parts.path = "/" }
  parts.text()
}

expect normalize("HTTP://Example.ORG:80") == "http://example.org/"
expect normalize("https://example.org:443/a/../b c.svg#icon") == "https://example.org/b%20c.svg"

test "addresses that a server can tell apart stay apart" {
  address = each(
    "https://example.org/Logo.png",
    "https://example.org/logo.png?v=2",
    "https://example.org:80/",
    "http://www.example.org/a/",
    "https://münchen.example/",
    "logo.png",
  )
  expect normalize(address) == address
}

test "each spelling of an address has the same form, whatever its scheme and host" {
  (scheme, port) = each(("http", 80), ("https", 443), ("ftp", 21), ("ws", 80), ("wss", 443))
  host = each("example.org", "münchen.example", "пример.рф", "例え.jp", "10.0.0.1", "[::a]")
  user = each("", "Ann@")
  (path, spelled) =
    each(("/", ""), ("/B?Q", "/a/../B?Q"), ("/?a/../b", "?a/../b"), ("/%C3%A9", "/é"))
  origin = each("{scheme}://{user}{host}", "{scheme.upper_ascii()}://{user}{unicode.upper(host)}")
  address = "{origin}{each("", ":{port}")}{spelled}{each("", "#top")}"
  expect normalize(address) == "{scheme}://{user}{host}{path}"
  expect normalize("{origin}:8080{spelled}") == "{scheme}://{user}{host}:8080{path}"
}
