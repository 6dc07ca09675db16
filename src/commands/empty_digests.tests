// A 304 with the digest of no bytes.
import random
import server/scenarios { run_command, write_file }
import ../crawl_log { Row }
import ../helpers
import ../model { random_log }
import ./tool { as_csv, expect_same_answers, header, no_bytes, printed, redirect_header, with_tool }

test "a 304 with the digest of no bytes says nothing, but one with another is a version"
    with scenarios {
  with_tool(() => {
    log = header + """
      http://a.example/news,2026-03-12T10:00:00Z,200,P1,2026-03-11T10:00:00Z,
      http://a.example/logo.png,2026-03-01T10:00:00Z,200,L,,http://a.example/news
      http://a.example/logo.png,2026-03-09T10:00:00Z,304,sha1:3I42H3S6NNFQ2MSVX7XZKYAYSCX5QBYJ,,http://a.example/news
      http://a.example/shop,2026-03-12T10:00:00Z,200,P2,2026-03-11T10:00:00Z,
      http://a.example/cart.png,2026-03-01T10:00:00Z,200,C,,http://a.example/shop
      http://a.example/cart.png,2026-03-09T10:00:00Z,304,sha1:3I42H3S6NNFQ2MSVX7XZKYAYSCX5QBYJ,,http://a.example/shop
      http://a.example/cart.png,2026-03-15T10:00:00Z,200,C,,http://a.example/shop
      http://a.example/team,2026-03-12T10:00:00Z,200,P3,2026-03-11T10:00:00Z,
      http://a.example/face.png,2026-03-01T10:00:00Z,200,F,,http://a.example/team
      http://a.example/face.png,2026-03-09T10:00:00Z,304,G,,http://a.example/team
      """
    expect run_command("judge - --brief", input: log) == printed("""
      possible    2026-03-12T10:00:00Z  http://a.example/news
      consistent  2026-03-12T10:00:00Z  http://a.example/shop
      mismatched  2026-03-12T10:00:00Z  http://a.example/team
      3 captures: 1 consistent, 1 possible, 1 mismatched, 0 incomplete
      """)
  })
}

test "a spell goes on past each digest of no bytes, in any case and with any label" with scenarios {
  with_tool(() => {
    log = header + """
      http://a.example/logo.png,2026-03-01T10:00:00Z,200,L,,
      http://a.example/logo.png,2026-03-02T10:00:00Z,304,3i42h3s6nnfq2msvx7xzkyayscx5qbyj,,
      http://a.example/logo.png,2026-03-03T10:00:00Z,304,SHA-1:DA39A3EE5E6B4B0D3255BFEF95601890AFD80709,,
      http://a.example/logo.png,2026-03-04T10:00:00Z,304,d41d8cd98f00b204e9800998ecf8427e,,
      http://a.example/logo.png,2026-03-05T10:00:00Z,304,sha256:e3b0c44298fc1c149afbf4c8996fb92427ae41e4649b934ca495991b7852b855,,
      http://a.example/logo.png,2026-03-06T10:00:00Z,200,L,,
      """
    expect run_command("spells -", input: log) == printed("""
      http://a.example/logo.png
        spell 1  L              fetched 2 times
                 known live     from 2026-03-01T10:00:00Z to 2026-03-06T10:00:00Z
                 possibly live  at any time
      """)
  })
}

test "a 304 still confirms a file that really is empty" with scenarios {
  with_tool(() => {
    log = header + """
      http://a.example/,2026-03-05T10:00:00Z,200,P1,,
      http://a.example/custom.css,2026-03-01T10:00:00Z,200,sha1:3I42H3S6NNFQ2MSVX7XZKYAYSCX5QBYJ,,http://a.example/
      http://a.example/custom.css,2026-03-09T10:00:00Z,304,sha1:3I42H3S6NNFQ2MSVX7XZKYAYSCX5QBYJ,,http://a.example/
      http://a.example/logo.png,2026-03-01T10:00:00Z,200,L,,http://a.example/
      http://a.example/logo.png,2026-03-03T10:00:00Z,304,sha1:3I42H3S6NNFQ2MSVX7XZKYAYSCX5QBYJ,,http://a.example/
      http://a.example/logo.png,2026-03-09T10:00:00Z,200,L,,http://a.example/
      """
    expect run_command("judge - --brief", input: log) == printed("""
      consistent  2026-03-05T10:00:00Z  http://a.example/
      1 capture: 1 consistent, 0 possible, 0 mismatched, 0 incomplete
      """)
  })
}

test "a download of an empty file counts from any of the logs" with scenarios {
  with_tool(() => {
    write_file("download", "{header}x,20260301100000,{each(200, 203)},{no_bytes[0]},,")
    write_file("revisit", "{header}x,20260309100000,304,{no_bytes[0]},,")
    expect run_command("spells {each("download revisit", "revisit download")}").stdout
      .contains("from 2026-03-01T10:00:00Z to 2026-03-09T10:00:00Z")
  })
}

test "a 304 with the digest of no bytes doesn't cut a redirect's spell in two" with scenarios {
  with_tool(() => {
    log = redirect_header + """
      http://elm.example/logo.png,2026-03-01T10:00:00Z,200,A,,http://elm.example/,
      http://elm.example/logo.png,2026-03-05T10:00:00Z,302,,,http://elm.example/,/new.png
      http://elm.example/logo.png,2026-03-07T10:00:00Z,304,sha1:3I42H3S6NNFQ2MSVX7XZKYAYSCX5QBYJ,,http://elm.example/,
      http://elm.example/logo.png,2026-03-09T10:00:00Z,302,,,http://elm.example/,/new.png
      """
    expect run_command("spells -{each("", " --trust-304")}", input: log) == printed("""
      http://elm.example/logo.png
        spell 1  A              fetched 1 time
                 known live     at 2026-03-01T10:00:00Z
                 possibly live  until 2026-03-05T09:59:59Z
        spell 2  redirect       fetched 2 times -> http://elm.example/new.png
                 known live     from 2026-03-05T10:00:00Z to 2026-03-09T10:00:00Z
                 possibly live  from 2026-03-01T10:00:01Z on
      """)
  })
}

test "a 304 with a digest of no bytes is a bare 304 in every way" (seed: u32) with scenarios {
  rows = random_log(seed, 4)
  var rng = random.new(seed), bare = List<Row>(), empty = List<Row>()
  for row in rows {
    digest = no_bytes[rng.below(4)]
    label = ["", "sha1:", "urn:SHA-1:"][rng.below(3)]
    fingerprint = label
      + if rng.below(2) == 0 { digest.lower_ascii() } else { digest.upper_ascii() }
    if rows.any(other => other.address == row.address and other.fingerprint == fingerprint) {
      continue
    }

    revisit = Row { ..row, at: helpers.second(rng.below(16)), status: 304, fingerprint: none }
    bare.push(revisit)
    empty.push(Row { ..revisit, fingerprint })
  }

  with_tool(() => {
    write_file("rest", as_csv(rows))
    write_file("bare", as_csv(bare))
    write_file("empty", as_csv(empty))
    expect_same_answers("rest empty", "rest bare")
  })
}
