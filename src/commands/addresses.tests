// The spellings of one address.
import random
import server/scenarios { run_command, write_file }
import ../crawl_log { Row }
import ../model { Kind }
import ./tool { as_csv, expect_same_answers, header, printed, redirect_header, with_tool }

test "a part finds its page when the host isn't ASCII" with scenarios {
  with_tool(() => {
    log = header + """
      http://münchen.example/,20260101000000,200,home1,,
      http://münchen.example/lost.png,20260102000000,404,,,http://münchen.example
      """
    expect run_command("judge - --brief", input: log) == printed("""
      incomplete  2026-01-01T00:00:00Z  http://münchen.example/
      1 capture: 0 consistent, 0 possible, 0 mismatched, 1 incomplete
      """)
  })
}

test "a part finds its page however their escapes are spelled" with scenarios {
  with_tool(() => {
    log = header + """
      http://a.example/caf%c3%a9,2026-03-10T10:00:00Z,200,P1,,
      http://a.example/i.png,2026-03-10T10:00:01Z,404,,,http://a.example/café
      http://a.example/~ann/,2026-03-10T10:00:00Z,200,P2,,
      http://a.example/j.png,2026-03-10T10:00:01Z,404,,,http://a.example/%7Eann/
      http://a.example/find?q=a%2fb%2Dc,2026-03-10T10:00:00Z,200,P3,,
      http://a.example/k.png,2026-03-10T10:00:01Z,404,,,http://a.example/%66ind?q=a%2Fb-c
      """
    expect run_command("judge - --brief", input: log) == printed("""
      incomplete  2026-03-10T10:00:00Z  http://a.example/caf%C3%A9
      incomplete  2026-03-10T10:00:00Z  http://a.example/find?q=a%2Fb-c
      incomplete  2026-03-10T10:00:00Z  http://a.example/~ann/
      3 captures: 0 consistent, 0 possible, 0 mismatched, 3 incomplete
      """)
  })
}

test "a part finds its page whether or not its bars, carets and braces are escaped" with scenarios {
  with_tool(() => {
    log = header + """
      http://elm.example/?q=\{a^b},2026-03-01T10:00:00Z,200,home1,,
      http://fonts.example/css?family=Lato|Lora,2026-03-01T10:00:00Z,200,css1,,http://elm.example/?q=%7ba%5Eb%7D
      http://fonts.example/lato.woff,2026-03-01T10:00:00Z,404,,,http://fonts.example/css?family=Lato%7CLora
      """
    expect run_command("judge - --brief", input: log) == printed("""
      incomplete  2026-03-01T10:00:00Z  http://elm.example/?q=%7Ba%5Eb%7D
      1 capture: 0 consistent, 0 possible, 0 mismatched, 1 incomplete
      """)
  })
}

test "an escape that a server can tell from its character stays an escape" with scenarios {
  with_tool(() => {
    log = header + """
      http://a.example/a%2fb,2026-03-01T10:00:00Z,200,P1,,
      http://a.example/a/b,2026-03-02T10:00:00Z,200,P2,,
      http://a.example/%257e,2026-03-03T10:00:00Z,200,P3,,
      http://a.example/%7e,2026-03-04T10:00:00Z,200,P4,,
      http://a.example/q?x=1%262,2026-03-05T10:00:00Z,200,P5,,
      http://a.example/q?x=1&2,2026-03-06T10:00:00Z,200,P6,,
      """
    expect run_command("judge - --brief", input: log) == printed("""
      consistent  2026-03-03T10:00:00Z  http://a.example/%257e
      consistent  2026-03-01T10:00:00Z  http://a.example/a%2Fb
      consistent  2026-03-02T10:00:00Z  http://a.example/a/b
      consistent  2026-03-05T10:00:00Z  http://a.example/q?x=1%262
      consistent  2026-03-06T10:00:00Z  http://a.example/q?x=1&2
      consistent  2026-03-04T10:00:00Z  http://a.example/~
      6 captures: 6 consistent, 0 possible, 0 mismatched, 0 incomplete
      """)
  })
}

test "an address has one history under all its spellings, and --url takes any" with scenarios {
  with_tool(() => {
    log = header + """
      http://a.example/~ann/%c3%a9.png,2026-03-01T10:00:00Z,200,X,,http://a.example/
      http://a.example/%7eann/é.png,2026-03-02T10:00:00Z,200,Y,,http://a.example/
      http://a.example/%7Eann/%C3%a9%2Epng,2026-03-03T10:00:00Z,200,X,,http://a.example/
      http://a.example/,2026-03-01T10:00:00Z,200,P1,,
      """
    expect run_command("spells - --url http://a.example/~%61nn/%c3%A9.png", input: log)
      == printed("""
        http://a.example/~ann/%C3%A9.png
          spell 1  X              fetched 1 time
                   known live     at 2026-03-01T10:00:00Z
                   possibly live  until 2026-03-02T09:59:59Z
          spell 2  Y              fetched 1 time
                   known live     at 2026-03-02T10:00:00Z
                   possibly live  from 2026-03-01T10:00:01Z to 2026-03-03T09:59:59Z
          spell 3  X              fetched 1 time
                   known live     at 2026-03-03T10:00:00Z
                   possibly live  from 2026-03-02T10:00:01Z on
        """)
  })
}

test "an address with a space before its # has one history with the escaped form" with scenarios {
  with_tool(() => {
    log = redirect_header + """
      http://elm.example/f.eot? #iefix,2026-03-01T10:00:00Z,200,A,,http://elm.example/,
      http://elm.example/old,2026-03-03T10:00:00Z,200,old1,,,
      http://elm.example/f.eot?%20,2026-03-03T10:00:00Z,200,B,,http://elm.example/old,
      http://elm.example/,2026-03-04T10:00:00Z,200,home1,,,
      http://elm.example/f.eot? #iefix,2026-03-05T10:00:00Z,200,A,,http://elm.example/,
      """
    expect run_command("judge -", input: log) == printed("""
      possible    2026-03-04T10:00:00Z  http://elm.example/
        Everything may have been live from 2026-03-01T10:00:01Z to 2026-03-05T09:59:59Z. As of 2026-03-04T10:00:00Z:
        live         http://elm.example/           home1  fetched 2026-03-04T10:00:00Z, known live at 2026-03-04T10:00:00Z
        unconfirmed  http://elm.example/f.eot?%20  B      fetched 2026-03-03T10:00:00Z, known live at 2026-03-03T10:00:00Z

      consistent  2026-03-03T10:00:00Z  http://elm.example/old
        Everything was live at 2026-03-03T10:00:00Z.
        live  http://elm.example/old        old1  fetched 2026-03-03T10:00:00Z, known live at 2026-03-03T10:00:00Z
        live  http://elm.example/f.eot?%20  B     fetched 2026-03-03T10:00:00Z, known live at 2026-03-03T10:00:00Z

      2 captures: 1 consistent, 1 possible, 0 mismatched, 0 incomplete
      """)
  })
}

test "spaces before a # are escaped in each column and in --url" with scenarios {
  with_tool(() => {
    log = redirect_header + """
      http://elm.example/a%20%20,2026-03-01T10:00:00Z,301,,,,/b #top
      http://elm.example/b%20,2026-03-01T10:00:00Z,200,b1,,http://elm.example/a  #x,
      HTTP://elm.example:80/c #,2026-03-01T10:00:00Z,404,,,http://elm.example/b #y,
      """
    expect run_command(`judge - --url "http://elm.example/a  #top"`, input: log) == printed("""
      incomplete  2026-03-01T10:00:00Z  http://elm.example/a%20%20
        The logs have no content for some of it. As of the page's fetch:
        live     http://elm.example/a%20%20  redirect  fetched 2026-03-01T10:00:00Z, known live at 2026-03-01T10:00:00Z -> http://elm.example/b%20
        live     http://elm.example/b%20     b1        fetched 2026-03-01T10:00:00Z, known live at 2026-03-01T10:00:00Z
        missing  http://elm.example/c%20     -         no content (status 404)

      1 capture: 0 consistent, 0 possible, 0 mismatched, 1 incomplete
      """)
  })
}

// Makes a URL of a random log's address, and lets `pick` choose how each piece is spelled.
fn as_url(address: Str, pick: fn(Int) -> Int) -> Text {
  pieces = [
    "~ %7e %7E",
    "{address} %3{address}",
    "%2F %2f",
    "?",
    "z %7a %7A",
    "%7C %7c |",
    "%C3%A9 %c3%a9 é",
  ]
  spelled = pieces.map(piece => piece.words().list()).map(choices => choices[pick(choices.size)])
  "http://a.org/{spelled.join("")}"
}

fn with_urls(rows: [Row], pick: fn(Int) -> Int) -> List<Row> {
  rows.map(row => Row {
    ..row,
    address: as_url(row.address, pick),
    parent: row.parent.map(parent => as_url(parent, pick)),
    location: row.location.map(location => as_url(location, pick)),
  })
}

test "respelling the escapes in any row, or in --url, changes nothing" (seed: u32, kind: Kind)
    with scenarios {
  rows = kind.log(seed, 4)
  var rng = random.new(seed)
  with_tool(() => {
    write_file("plain", as_csv(with_urls(rows, _ => 0)))
    write_file("respelled", as_csv(with_urls(rows, count => rng.below(count))))
    expect_same_answers("respelled", "plain")
    expect run_command("spells plain --url {as_url(rows[0].address, count => rng.below(count))}")
      == run_command("spells plain --url {as_url(rows[0].address, _ => 0)}")
  })
}
