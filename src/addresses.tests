import random

test "odd text is normalized without a panic, and only once" (seed: u32) {
  pieces = "http:,X:,//,://,/,?,#,@,:,80,É,İ,a,..,%, ,[,],\\,\u{7f}".split(',').list()
  var rng = random.new(seed), address = ""
  for _ in 0..rng.below(12) { address += pieces[rng.below(pieces.size)] }
  normal = normalize(each("", "http://") + address)
  expect normalize(normal) == normal
}

test "odd escapes are normalized without a panic, and only once" (seed: u32) {
  pieces = "%,%,2,e,F,é,|,/,?,.,%25,%32,%65,%46,%2e,%2f".split(',').list()
  var rng = random.new(seed), address = ""
  for _ in 0..rng.below(12) { address += pieces[rng.below(pieces.size)] }
  normal = normalize(each("http://a/", "http://a/?", "http://é/", "x:") + address)
  expect normalize(normal) == normal
}

const unreserved = "ABCDEFGHIJKLMNOPQRSTUVWXYZabcdefghijklmnopqrstuvwxyz0123456789-._~"

test "every spelling of every escape has one form, in a path or a query" {
  start = each("http://a.org/x", "http://a.org/?x", "http://münchen.example/x", "data:,x")
  for code in 0..256 {
    digits = code.hex(2).upper_ascii()
    expected = if unreserved.bytes.has(u8(code)) { "{Char(u8(code))}" } else { "%{digits}" }
    for high in [copy digits[..1], digits[..1].lower_ascii()] {
      for low in [copy digits[1..], digits[1..].lower_ascii()] {
        expect normalize("{start}%{high}{low}") == start + expected
      }
    }
  }
}

test "four marks are the same as their escapes, whatever else the address has" {
  start = each("http://a.org/", "http://a.org/?", "http://münchen.example/", "data:,")
  (other, printed) = each(("", ""), ("é", "%C3%A9"), (" x", "%20x"))
  expect normalize(start + each(`|^{a}|[]`, `%7c%5E{a%7d|[]`) + other)
    == "{start}%7C%5E%7Ba%7D%7C[]{printed}"
}

// The spellings of some characters, with the one that's printed first.
const spellings: List<Text> = [
  "~ %7E %7e",
  ". %2E %2e",
  "2 %32",
  "5 %35",
  "7 %37",
  "e %65",
  "E %45",
  "F %46",
  "%25",
  "/",
  "%2F %2f",
  "?",
  "%3F %3f",
  "&",
  "%26",
  "+",
  "%2B %2b",
  "%C3%A9 %c3%a9 %c3%A9 é",
  "%7C %7c |",
  "%5E %5e ^",
  `%7B %7b {`,
  `%7D %7d }`,
]

test "a run of escapes is read once, however each is spelled" (seed: u32) {
  var rng = random.new(seed), plain = "", spelled = ""
  for _ in 0..rng.below(12) {
    choices = spellings[rng.below(spellings.size)].words().list()
    plain += choices[0]
    spelled += choices[rng.below(choices.size)]
  }

  expect normalize("http://a.org/?{spelled}") == "http://a.org/?{plain}"

  // A path also loses its `.` and `..`.
  expect normalize("http://a.org/{spelled}") == url.resolve("http://a.org/", "./{plain}")
}

test "escaping any of its spaces, or changing its fragment, leaves an address the same" (
  seed: u32,
) {
  pieces = " , , ,a,/,?,.,..,é,\u{a0},%,%2,%20,|,[,\",:,@".split(',').list()
  var rng = random.new(seed), written = "", respelled = "", escaped = ""
  for _ in 0..rng.below(8) {
    piece = pieces[rng.below(pieces.size)]
    written += piece
    respelled += if rng.below(2) == 0 { piece.replace(" ", "%20") } else { piece }
    escaped += piece.replace(" ", "%20")
  }

  fragments = ["#", "#top", "# a ", "##", "#\t"]
  (first, second) = (fragments[rng.below(5)], fragments[rng.below(5)])
  for start in ["http://a.org/", "HTTP://a.org:80?", "http://ann@münchen.example/", "data:,"] {
    expected = normalize(start + escaped)
    expect normalize(start + written + first) == expected
    expect normalize(start + respelled + second) == expected
  }

  for start in ["/x", "x/", "?", "//b.org/", "https://b.org/"] {
    expected = resolve("http://a.org/b/c", start + escaped)
    expect resolve("http://a.org/b/c", start + written + first) == expected
  }
}

test "a % that begins no escape is never made to begin one" {
  start = each("http://a.org/", "http://a.org/?")
  expect normalize(start + each("%%32%46", "%2%46", "%%32F")) == "{start}%252F"
  expect normalize("http://a.org/?a=5%&b=%%7e%2%7a%") == "http://a.org/?a=5%&b=%~%2z%"
}

test "escapes are kept as they're written in a user's name, and in text that isn't a URL" {
  address = each("http://%61nn%2f@a.org/", "/%7eann/%2f", "a.org/%7e", `http://a.org/\%7e%2f`)
  expect normalize(address) == address
}

test "a location is resolved against its address, and then normalized" {
  host = each("a.org", "ann@a.org:8080", "münchen.example")
  (location, target) = each(
    ("HTTPS://B.org:443/x y#top", "https://b.org/x%20y"),
    ("//bücher.example", "http://bücher.example/"),
    ("/%7ex|", "http://{host}/~x%7C"),
    ("é.png", "http://{host}/a/%C3%A9.png"),
    ("../../c?d/../e", "http://{host}/c?d/../e"),
    ("10:30.png", "http://{host}/a/10:30.png"),
    ("?r", "http://{host}/a/b?r"),
    ("#top", "http://{host}/a/b?q/"),
    ("/x #y", "http://{host}/x%20"),
    (`/x\y`, "http://{host}" + `/x\y`),
  )
  expect resolve("http://{host}/a/b?q/", location) == target
}

test "a location is kept as it's written if its address isn't a URL" {
  location = each("b", "/b", "//b", "?b")
  expect resolve(each("a", "a.org/x", "/x", "//a.org/x"), location) == location
}

test "a location is resolved as the url library would, wherever that can" (seed: u32) {
  pieces = "https:,//,/,/,?,#,@,:,80,é,a,a,.,..,%2e,%, ,|".split(',').list()
  var rng = random.new(seed), base = "http://a.org/", location = ""
  for _ in 0..rng.below(6) { base += pieces[rng.below(pieces.size)] }
  for _ in 0..rng.below(6) { location += pieces[rng.below(pieces.size)] }
  target = resolve(normalize(base), location)
  expect normalize(target) == target
  if url.resolve(normalize(base), location) is some(expected) {
    expect target == normalize(expected)
  }
}
