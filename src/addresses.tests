import random

test "odd text is normalized without a panic, and only once" (seed: u32) {
  pieces = "http:,X:,//,://,/,?,#,@,:,80,É,İ,a,..,%, ,[,],\\,\u{7f}".split(',').list()
  var rng = random.new(seed), address = ""
  for _ in 0..rng.below(12) { address += pieces[rng.below(pieces.size)] }
  normal = normalize(each("", "http://") + address)
  expect normalize(normal) == normal
}

test "odd escapes are normalized without a panic, and only once" (seed: u32) {
  pieces = "%,%,2,e,F,é,|,/,?,.,%25,%32,%65,%46,%2e,%2f".split(',').list()
  var rng = random.new(seed), address = ""
  for _ in 0..rng.below(12) { address += pieces[rng.below(pieces.size)] }
  normal = normalize(each("http://a/", "http://a/?", "http://é/", "x:") + address)
  expect normalize(normal) == normal
}

const unreserved = "ABCDEFGHIJKLMNOPQRSTUVWXYZabcdefghijklmnopqrstuvwxyz0123456789-._~"

test "every spelling of every escape has one form, in a path or a query" {
  start = each("http://a.org/x", "http://a.org/?x", "http://münchen.example/x", "data:,x")
  for code in 0..256 {
    digits = code.hex(2).upper_ascii()
    expected = if unreserved.bytes.has(u8(code)) { "{Char(u8(code))}" } else { "%{digits}" }
    for high in [copy digits[..1], digits[..1].lower_ascii()] {
      for low in [copy digits[1..], digits[1..].lower_ascii()] {
        expect normalize("{start}%{high}{low}") == start + expected
      }
    }
  }
}

test "four marks are the same as their escapes, whatever else the address has" {
  start = each("http://a.org/", "http://a.org/?", "http://münchen.example/", "data:,")
  (other, printed) = each(("", ""), ("é", "%C3%A9"), (" x", "%20x"))
  expect normalize(start + each(`|^{a}|[]`, `%7c%5E{a%7d|[]`) + other)
    == "{start}%7C%5E%7Ba%7D%7C[]{printed}"
}

// The spellings of some characters, with the one that's printed first.
const spellings: List<Text> = [
  "~ %7E %7e",
  ". %2E %2e",
  "2 %32",
  "5 %35",
  "7 %37",
  "e %65",
  "E %45",
  "F %46",
  "%25",
  "/",
  "%2F %2f",
  "?",
  "%3F %3f",
  "&",
  "%26",
  "+",
  "%2B %2b",
  "%C3%A9 %c3%a9 %c3%A9 é",
  "%7C %7c |",
  "%5E %5e ^",
  `%7B %7b {`,
  `%7D %7d }`,
]

test "a run of escapes is read once, however each is spelled" (seed: u32) {
  var rng = random.new(seed), plain = "", spelled = ""
  for _ in 0..rng.below(12) {
    choices = spellings[rng.below(spellings.size)].words().list()
    plain += choices[0]
    spelled += choices[rng.below(choices.size)]
  }

  expect normalize("http://a.org/?{spelled}") == "http://a.org/?{plain}"

  // A path also loses its `.` and `..`.
  expect normalize("http://a.org/{spelled}") == url.resolve("http://a.org/", "./{plain}")
}

test "a % that begins no escape is never made to begin one" {
  start = each("http://a.org/", "http://a.org/?")
  expect normalize(start + each("%%32%46", "%2%46", "%%32F")) == "{start}%252F"
  expect normalize("http://a.org/?a=5%&b=%%7e%2%7a%") == "http://a.org/?a=5%&b=%~%2z%"
}

test "escapes are kept as they're written in a user's name, and in text that isn't a URL" {
  address = each("http://%61nn%2f@a.org/", "/%7eann/%2f", "a.org/%7e", `http://a.org/\%7e%2f`)
  expect normalize(address) == address
}
