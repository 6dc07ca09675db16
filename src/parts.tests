import ./archive { Archive }
import ./helpers { name, page_in, rows }

// Lists the parts of each spell of the address p, with a ? if they're borrowed, and how many were
// left out.
fn outline(script: Str, credit: Credit = :last_fetched) -> Text {
  archive = Archive.of(rows(script), credit)
  page = archive.resources[page_in(archive)]
  page.spells
    .map(spell => {
      parts = page.parts.get(spell.version) else return "{name(spell.version)}:"
      names = parts.ids.map(id => archive.resources[id].address).join("")
      "{name(spell.version)}:{names}{"?".repeat(if parts.is_borrowed { 1 } else { 0 })}{"+".repeat(parts.left_out)}"
    })
    .join(" ")
}

test "a part belongs to the version that was last fetched" {
  expect outline("p 1 200 A, x 4 200 X <p, p 5 200 B, y 5 200 Y <p") == "A:x+ B:y+"
}

test "a part that was fetched before any version belongs to the first" {
  expect outline("x 0 200 X <p, p 1 200 A, p 5 200 B, y 6 200 Y <p") == "A:x+ B:y+"
}

test "a part counts even if its fetch failed or never happened" {
  expect outline("p 1 200 A, x 2 404 <p, y 2 - <p") == "A:xy"
}

test "a version that comes back keeps its parts" {
  expect outline("p 1 200 A, x 2 - <p, p 3 200 B, y 4 - <p, p 5 200 A, z 6 - <p")
    == "A:xz+ B:y++ A:xz+"
}

test "versions that were fetched in the same second both get the part" {
  expect outline("p 1 200 A, p 1 200 B, x 2 - <p") == "A:x B:x"
}

test "a version without parts borrows from the nearest on each side" {
  expect outline("p 1 200 A, p 2 200 B, x 3 - <p, p 4 200 C, p 5 200 D, y 6 - <p, p 7 200 E")
    == "A:x?+ B:x+ C:xy? D:y+ E:y?+"
  expect outline("p 1 200 A") == "A:"
}

test "the parent's fingerprint overrides the time" {
  credit = each(Credit.all)
  expect outline("p 1 200 A, p 2 200 B, x 3 - <p =A, y 3 - <p =B", credit) == "A:x B:y"
}

test "parts can be made to count for every version" {
  expect outline("p 1 200 A, x 2 - <p, p 3 200 B, y 4 - <p, z 4 - <p =B", :every_version)
    == "A:xy B:xyz"
}

test "a row under a redirect is its part, and also counts for the downloads" {
  expect outline("p 1 200 A, p 2 302 >t, x 3 - <p, p 4 200 B, y 5 - <p") == "A:x+ >t:x B:y+"
  expect outline("x 0 - <p, p 1 302 >t, p 2 200 A") == ">t:x A:x"
}

test "a row for a redirect's target counts for no download, unless it names one" {
  script = "p 1 200 A, p 2 302 >t, t 3 - <p"
  credit = each(Credit.all)
  expect outline(script, credit) == "A: >t:"
  expect outline("{script} =A", credit) == "A:t >t:"
  expect outline("{script}, t 1 - <p", credit) == "A:t >t:"
}

test "nor does a row for an address that the target leads to, whenever it did" {
  script = "p 5 200 A, p 6 302 >t, t {each(0, 6, 9)} 302 >u, u {each(0, 9)} 302 >v, v 7 - <p"
  credit = each(Credit.all)
  expect outline(script, credit) == "A: >t:v"
  expect outline("{script} =A", credit) == "A:v >t:"
  expect outline("{script}, v 5 - <p", credit) == "A:v >t:v"
}

test "a row still counts if it only leads to the target, or another of the redirects leads to it" {
  expect outline("p 1 200 A, p 2 302 >t, x 3 302 >t <p") == "A:x >t:x"
  expect outline("p 1 200 A, p 2 302 >t, p 3 302 >u, t 4 302 >x, x 4 - <p") == "A:x >t: >u:x"
}

test "a picture under a later redirect stops a download from borrowing, but a hop doesn't" {
  script = "p 1 200 A, x 1 404 <p, p 2 200 B, p 3 301 >t, t 3 301 >u"
  expect outline("{script}, y 3 200 Y <p") == "A:x+ B:y+ >t:y"
  expect outline("{script}, u 3 200 U <p") == "A:x B:x? >t:u"
}

test "redirects neither borrow nor lend, and get no parts from other versions" {
  script = "p 1 200 A, x 1 - <p, p 2 301 >t, p 3 200 B, p 4 301 >u, p 5 301 >v, y 5 - <p =A"
  expect outline(script) == "A:xy >t: B:xy? >u: >v:"
  expect outline(script, :every_version) == "A:xy >t: B:xy? >u: >v:"
  expect outline("p 1 200 A, p 2 200 B, p 3 301 >t, x 3 - <p, p 4 301 >u") == "A:x? B:x >t:x >u:"
}
