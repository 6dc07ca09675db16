#!/bin/sh
# Runs the built program on large logs whose shapes could take quadratic time or a deep stack.
set -eu

count=${COUNT:-50000}

# Usage: check NAME TOTALS [OPTION] < STATEMENTS
# Runs the awk statements to write NAME.csv, and expects these totals for it. Each command is given
# the option, if there's one.
check() {
  name=$1 expected=$2 option=${3:-} statements=$(cat)
  awk -v n="$count" '
    function stamp(s) {
      return sprintf("2026%02d%02d%02d%02d%02d", 1 + int(s / 2419200), 1 + int(s / 86400) % 28,
        int(s / 3600) % 24, int(s / 60) % 60, s % 60)
    }
    function row(name, at, fingerprint, is_old, parent) {
      printf "http://a.org/%s,%s,200,%s,%s,%s,\n", name, stamp(at), fingerprint,
        is_old ? "20200101000000" : "", parent == "" ? "" : "http://a.org/" parent
    }
    function redirect(name, at, target, parent) {
      printf "http://a.org/%s,%s,301,,,%s,/%s\n", name, stamp(at),
        parent == "" ? "" : "http://a.org/" parent, target
    }
    function bare_304(name, at, parent) {
      printf "http://a.org/%s,%s,304,,,%s,\n", name, stamp(at),
        parent == "" ? "" : "http://a.org/" parent
    }
    BEGIN { print "url,fetched,status,fingerprint,modified,parent,location"; '"$statements"' }' \
    > "$name.csv"

  "$PROGRAM" judge "$name.csv" $option > out
  totals=$(tail -n 1 out | sed 's/,\([0-9]\)/\1/g')
  if [ "${totals#*: }" != "$expected" ]; then
    echo "$name: expected $expected, but got $totals"
    exit 1
  fi

  "$PROGRAM" judge --json "$name.csv" $option > out
  [ "$(wc -l < out)" -eq "${totals%% *}" ]
  "$PROGRAM" spells "$name.csv" $option > out
}

# Many old pages share a counter that changes at each fetch.
check site "$count consistent, 0 possible, 0 mismatched, 0 incomplete" <<'END'
for (i = 0; i < n; i++) {
  row("page" i, 3 * i + 1, "p", 1, "")
  row("counter", 3 * i, "c" i, 0, "page" i)
  row("photo" i, 3 * i + 2, "x", 1, "page" i)
}
END

# One page has a new version and a new picture at each fetch.
check news "$count consistent, 0 possible, 0 mismatched, 0 incomplete" <<'END'
for (i = 0; i < n; i++) {
  row("news", 3 * i, "n" i, 0, "")
  row("photo" i, 3 * i + 1, "x", 1, "news")
  row("logo", 3 * i + 2, "l", 1, "news")
}
END

# One page never changes, and its two parts are never known to be live together.
check turns "0 consistent, $count possible, 0 mismatched, 0 incomplete" <<'END'
for (i = 0; i < n; i++) {
  row("home", 3 * i, "h", 1, "")
  row("left", 3 * i + 1, "l" i, 0, "home")
  row("right", 3 * i + 2, "r" i, 0, "home")
}
END

# Each style sheet imports the next, and the last imports the first.
check ring "1 consistent, 0 possible, 0 mismatched, 0 incomplete" <<'END'
row("home", 0, "h", 1, ""); row("css0", 1, "c", 1, "home")
for (i = 1; i <= n; i++) row("css" (i % n), i, "c", 1, "css" (i - 1))
END

# One address of 80 KB among 4,000 parts is printed once, and pads no other line.
check wide "1 consistent, 0 possible, 0 mismatched, 0 incomplete" <<'END'
for (long = "0123456789"; length(long) < 80000;) long = long long
row("home", 0, "h", 1, ""); row(long, 1, "x", 1, "home")
for (i = 1; i < 4000; i++) row("photo" i, 1, "x", 1, "home")
END
"$PROGRAM" judge wide.csv > out
size=$(wc -c < out)
[ "$size" -lt 1000000 ] || { echo "wide: the report has $size bytes"; exit 1; }

# Many old pages have moved, and share a counter that changes at each fetch.
check moved "$count consistent, 0 possible, 0 mismatched, 0 incomplete" <<'END'
for (i = 0; i < n; i++) {
  redirect("old" i, 3 * i, "page" i, "")
  row("page" i, 3 * i + 1, "p", 1, "old" i)
  row("counter", 3 * i, "c" i, 0, "page" i)
}
END

# One page always redirects, and its target's two parts are never known to be live together.
check moved_turns "0 consistent, $count possible, 0 mismatched, 0 incomplete" <<'END'
for (i = 0; i < n; i++) {
  redirect("old", 3 * i, "home", "")
  row("home", 3 * i, "h", 1, "old")
  row("left", 3 * i + 1, "l" i, 0, "home")
  row("right", 3 * i + 2, "r" i, 0, "home")
}
END

# One long chain is a page, and each of its hops is also a part of another page.
check chain "2 consistent, 0 possible, 0 mismatched, 0 incomplete" <<'END'
redirect("old", 0, "hop" n, ""); row("home", 0, "h", 1, "")
for (i = n; i > 0; i--) redirect("hop" i, 0, "hop" (i - 1), "home")
row("hop0", 0, "x", 1, "hop1")
END

# One long loop is a page, and a part of another.
check loop "0 consistent, 0 possible, 0 mismatched, 2 incomplete" <<'END'
redirect("old", 0, "hop0", ""); row("home", 0, "h", 1, "")
redirect("logo", 0, "hop0", "home")
for (i = 1; i <= n; i++) redirect("hop" i % n, 0, "hop" (i + 1) % n, "hop" (i - 1))
END

# A page leads back to itself at each fetch.
check bounce "0 consistent, 0 possible, 0 mismatched, $count incomplete" <<'END'
for (i = 0; i < n; i++) {
  redirect("home", 3 * i, "login", "")
  redirect("login", 3 * i + 1, "home", "home")
  redirect("login", 3 * i + 1, "lost", "home")
}
END

# A page's chain can go two ways at every other hop.
check forks "1 consistent, 0 possible, 0 mismatched, 0 incomplete" <<'END'
redirect("old", 0, "hop0", "")
for (i = 0; i < n; i++) {
  redirect("hop" i, 0, "left" i, "hop" i); redirect("hop" i, 0, "right" i, "hop" i)
  redirect("left" i, 0, "hop" (i + 1), "left" i); redirect("right" i, 0, "hop" (i + 1), "right" i)
}
row("hop" n, 0, "x", 1, "hop" n)
END

# Many pages are crawled twice, and their lost pictures lead to one address that changes at each fetch.
check lost "$((2 * count)) consistent, 0 possible, 0 mismatched, 0 incomplete" <<'END'
for (at = 0; at < 2 * n; at++) {
  i = at % n; row("page" i, at, "p", 0, "")
  redirect("photo" i, at, "gone", "page" i); row("gone", at, "g" at, 0, "photo" i)
}
END

# Many pages share a pixel that redirects each time to a new address, which redirects back.
check pixel "0 consistent, $count possible, 0 mismatched, 0 incomplete" <<'END'
for (i = 0; i < n; i++) {
  row("page" i, 5 * i, "p", 0, ""); redirect("ad", 5 * i, "token" i, "page" i)
  redirect("token" i, 5 * i + 1, "ad", "ad"); row("ad", 5 * i + 2, "a", 0, "token" i)
}
END

# A page moves by one long chain, and every hop is logged under its old address.
check long_move "2 consistent, 0 possible, 0 mismatched, 0 incomplete" <<'END'
row("home", 0, "h", 0, ""); redirect("home", 1, "hop0", "")
for (i = 0; i < n; i++) redirect("hop" i, 1, "hop" (i + 1), "home")
row("hop" n, 1, "x", 0, "home")
END

# Many pages move behind one sign-in, which leads somewhere new each time. Their lost pictures all
# lead to one address, and everything is logged under the old pages.
check sign_in "$((2 * count)) consistent, 0 possible, 0 mismatched, 0 incomplete" <<'END'
for (i = 0; i < n; i++) {
  row("old" i, 2 * i, "p", 0, ""); at = 2 * i + 1
  redirect("old" i, at, "new" i, ""); redirect("new" i, at, "login", "old" i)
  redirect("login", at, "token" i, "old" i); row("token" i, at, "t", 0, "old" i)
  redirect("photo" i, at, "gone", "photo" i); row("gone", at, "g", 1, "old" i)
}
END

# Many pages and their pictures are crawled again, and only the 304s show them live together.
check recrawl "$((2 * count)) consistent, 0 possible, 0 mismatched, 0 incomplete" --trust-304 <<'END'
for (i = 0; i < n; i++) {
  row("page" i, i, "p", 0, ""); row("photo" i, i + 1, "x", 0, "page" i)
  bare_304("page" i, n + i, ""); bare_304("photo" i, n + i + 1, "page" i)
}
END

# One download is logged many times, and many 304s follow it.
check repeats "$((count + 1)) consistent, 0 possible, 0 mismatched, 0 incomplete" --trust-304 <<'END'
for (i = 1; i <= n; i++) {
  row("home", 0, "h", 0, ""); bare_304("home", i, "")
}
END
