import ./helpers { assemble_page, name, page_in, rows, second, span }

fn assemblies(archive: Archive) -> List<Assembly> {
  assemble_page(Picker(archive), page_in(archive))
}

fn verdicts(script: Str) -> List<Verdict> {
  assemblies(Archive.of(rows(script), :last_fetched)).map(assembly => assembly.verdict)
}

// The fingerprints that were picked for each capture of p, with a ! for what's missing.
fn picked(script: Str) -> Text {
  archive = Archive.of(rows(script), :last_fetched)
  assemblies(archive)
    .map(
      assembly => assembly.picks
        .map(pick => {
          index = pick.spell else return "!"
          name(archive.resources[pick.id].spells[index].version)
        })
        .join("")
    )
    .join(" ")
}

test "a picture that was fetched later is vouched for by its date" {
  expect verdicts("p 10 200 A, x 50 200 X ~5 <p") == [:consistent(span(10, 10))]
  expect verdicts("p 10 200 A, x 50 200 X <p") == [:possible(spans.all_time)]
}

test "a picture that's newer than the page is a mismatch once the page is seen to have changed" {
  script = "p 10 200 A, x 50 200 X ~30 <p"
  expect verdicts(script)[0] is :possible(_)
  expect verdicts("{script}, p 60 200 B ~31")[0] == :possible(span(30, 30))
  expect verdicts("{script}, p 60 200 B ~30")[0] == :mismatched
  expect verdicts("{script}, p 60 200 A")[0] == :consistent(span(30, 50))
}

test "the version that fits beats the one that was fetched closest" {
  expect picked("p 10 200 A ~2, x 3 200 X, x 11 200 Y ~11 <p") == "AX"
}

test "with no fit, the closest version is picked" {
  script = "p 20 200 A ~19, p 22 404, x 1 200 X, x 2 404, x 30 200 Y ~29 <p, x 40 200 Z"
  expect picked(script) == "AY !" and verdicts(script) == [:mismatched, :incomplete]
}

test "of two versions in one second, the one whose parts are known to be live is picked" {
  script = "p 10 200 A, css 10 200 C <p, css 10 200 D, old 20 200 O <css =C, new 10 200 N <css =D"
  expect picked(script) == "ADN" and verdicts(script) == [:consistent(span(10, 10))]
}

test "if no version is whole, one that may have been live beats a closer one that wasn't" {
  expect picked("p 29 200 A, css 1 200 C <p, css 30 200 D ~30, font 1 404 <css") == "AC!"
}

test "an error is never picked" {
  status = each(0, 206, 302, 404, 500)
  expect picked("p 10 200 A, x 10 {status} E <p") == "A!"
  expect verdicts("p 10 200 A, x 10 {status} E <p") == [:incomplete]
  expect picked("p 10 200 A, x 10 {status} E <p, x 90 200 X") == "AX"
  expect picked("p 5 200 A, p 10 {status} A") == "A !"
}

test "a version's two spells don't vouch for the time between them" {
  script = "p 20 200 A, x 10 200 X ~0 <p, x 30 200 X ~0"
  expect verdicts(script) == [:consistent(span(20, 20))] and picked(script) == "AX"
  expect verdicts("{script}, x 19 200 Y")[0] is :possible(_)
  expect picked("{script}, x 19 200 Y") == "AY"
}

test "each version of a style sheet brings its own parts" {
  script = """
    p 10 200 A, css 10 200 C <p, old 11 200 O ~0 <css,
    p 50 200 B, css 50 200 D <p, new 51 200 N ~40 <css
    """
  expect picked(script) == "ACO BDN"
  expect verdicts(script) == [:consistent(span(10, 10)), :consistent(span(50, 50))]
}

test "a part that embeds the page doesn't bring in a second copy" {
  expect picked("p 10 200 A, frame 10 200 F <p, p 10 200 A <frame, frame 10 - <frame") == "AF"
}

// A row for p#icon becomes such a row, once its fragment is dropped.
test "a page that only refers to itself isn't consistent for lack of parts" {
  script = "p 10 200 A, p 20 200 B, p 21 - <p, p 30 200 C, x 31 404 <p"
  expect picked(script) == "A! B! C!"
}

test "a fetch that's logged twice is one capture" {
  expect picked("p 10 200 A, p 10 200 B, p 10 200 A, p 20 200 A") == "A B A"
}

test "a redirect's target is a part too, and each hop needs its own evidence" {
  script = "p 10 200 A, x 10 301 >y <p, z 50 200 Z ~5"
  expect picked("{script}, y 10 302 >z") == "A>y>zZ"
  expect verdicts("{script}, y 10 302 >z <x") == [:consistent(span(10, 10))]
  expect verdicts("{script}, y 50 302 >z ~5 <x")[0] is :possible(_)
}

test "a redirect never stands in for content" {
  script = "p 10 200 A, x 10 301 X >y <p{each("", ", y 10 404 <x", ", y 10 301 <x")}"
  expect picked(script) == "A>y!" and verdicts(script) == [:incomplete]
}

test "a download is picked if it fits better than a redirect, and the other way round" {
  script = "p 10 200 A ~0, x 2 200 X <p, x 10 301 >y <p"
  expect picked(script) == "AX"
  expect picked("{script}, y 10 200 Y <x") == "A>yY"
}

test "redirects that go round in a loop bring no content" {
  script = "p 10 200 A, x 10 302 >{each("x", "y")} <p, y 10 302 >x <x"
  expect verdicts(script) == [:incomplete]
}

test "a loop is passed over for another moment, however deep it lies" {
  script = """
    p 30 200 A ~0, css 30 302 >d <p, d 30 302 >css, css 30 200 C, x 30 302 >y <css =C, y 30 302 >x,
    css 10 200 D, font 10 200 F <css
    """
  expect picked(script) == "ADF" and verdicts(script) == [:consistent(span(10, 10))]
}

test "of two redirects that both fit, the one that leads out of a loop is picked" {
  script = "p 10 200 A, x 9 302 >y <p, y 10 302 >x, x 20 302 >z, z 10 200 Z"
  expect picked(script) == "A>zZ" and verdicts(script)[0] is :possible(_)
}

test "a redirect may lead to something that embeds it" {
  script = "p 10 200 A, x 10 302 >css <p, css 10 200 C <x, x 10 - <css, y 10 302 >p <css"
  expect picked(script) == "A>cssC>p" and verdicts(script) == [:consistent(span(10, 10))]
}

test "a page's target is held to its first fetch from then on, and no other copy stands in" {
  script = "p 10 301 >t, t 5 200 A, t 30 200 C ~25"
  expect picked(script) == ">tC"
    and verdicts(script) == [:possible(Span { from: second(25), to: spans.far_future })]
  expect picked("{script}, t {each(10, 20)} 200 B") == ">tB"
  expect picked("{script}, t 20 {each(301, 304, 404, 503)}") == ">t!"
  expect picked("{script}, t 20 -") == ">tC"
  expect picked("p 10 301 >t{each("", ", t 9 200 A")}") == ">t!"
}

test "each hop of a page goes on from the time of the hop before" {
  expect picked("p 10 301 >t, t 20 301 >u, u 15 200 A, u 20 200 B") == ">t>uB"
}

test "the common moment is in the spell of each of a page's hops" {
  script = "p 10 301 >t, p 50 301 >t, t 20 200 A, t 30 200 A, t 55 200 B ~40, x 60 200 X ~25 <t =A"
  expect verdicts(script) == [:consistent(span(25, 30)), :consistent(span(40, 50))]
  expect verdicts("p 10 301 >t, p 12 404, t 20 200 A ~15")[0] == :mismatched
}

test "a page's chain that returns to an address is incomplete, even if that then has content" {
  script = "p 10 302 >t, t 10 302 >{each("p", "t")}, p 11 200 A <q, t 11 200 B"
  expect verdicts(script) == [:incomplete]
}

test "a part that leads into the page's chain gets the page's own copy" {
  expect picked("p 10 301 >t, a 10 302 >t <p, t 9 200 A, t 90 200 B") == ">t>tB"
}

test "of a target's fetches in one second, the one with the best label counts" {
  expect picked("p 10 301 >t, t 10 {each("404", "503", "302 >u")}, t 10 200 A") == ">tA"
  script = "p 10 301 >t, t 10 200 A, x 10 404 <t =A"
  expect picked("{script}, t 10 302 >u, u 10 200 U") == ">t>uU"
  expect picked("{script}, t 10 200 B, y 20 200 Y <t =B") == ">tBY"

  too_new = "{script}, t 10 200 B, y 20 200 Y ~15 <t =B, p 11 404"
  expect picked(too_new) == ">tBY !" and verdicts(too_new)[0] == :mismatched
}

test "of a target's fetches with the same label, the one with the closest moment counts" {
  script = "p 10 301 >t, t 10 200 A, t 10 200 B, x 30 200 X ~20 <t =A"
  expect picked("{script}, y 30 200 Y ~15 <t =B") == ">tBY"
  expect picked("{script}, y 30 200 Y ~20 <t =B") == ">tAX"
}

test "a hop is tried again by a way that doesn't pass the address that it leads to" {
  script =
    "p 10 301 >t, t 10 302 >a, t 10 302 >b, a 10 302 >m, b 10 302 >m, m 11 302 >a, a 11 200 A"
  expect picked(script) == ">t>b>m>aA"
}

test "of two ways to one download, the one that lacks no part counts" {
  script = "p 10 301 >t, p 11 404, t 10 302 >a, t 10 302 >b, a 10 302 >m, b 10 302 >m, m 10 200 M"
  expect verdicts("{script}, x 20 200 X ~15 <m, y 10 404 <{each("a", "b")}")[0] == :mismatched
}

test "a page with very many chains is judged without trying each" {
  rungs = List.filled_by(
    60,
    i => "t{i} 10 302 >a{i}, t{i} 10 302 >b{i}, a{i} 10 302 >t{i + 1}, b{i} 10 302 >t{i + 1}",
  )
  end = each("t60 10 404", "t60 10 302 >t0", "t60 11 302 >t0, t0 11 200 A")
  expect verdicts("p 10 301 >t0, {rungs.join(",")}, {end}") == [:incomplete]
}
