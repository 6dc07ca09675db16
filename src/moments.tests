import random

const last_moment = 60

// A set, and the same moments as a plain list.
data Drawn { set: Moments, plain: List<Int> }

// Each set is new or is made from earlier ones, so that many share a list.
fn draw(earlier: [Drawn], edit rng: random.Rng) -> Drawn {
  if earlier.size < 2 or rng.below(4) == 0 {
    (step, length) = (1 + rng.below(30), rng.below(4))
    plain = List
      .filled_by(last_moment, at => at)
      .filter(at => at / step % 4 <= length and rng.below(2 * step) > 0)
    return Drawn { set: Moments.of(spans.union(plain.map(at => Span { from: at, to: at }))), plain }
  }

  chosen = List.filled_by(2 + rng.below(2), _ => earlier[rng.below(earlier.size)])
  if rng.below(2) == 0 {
    plain = chosen[0].plain.filter(at => chosen[1].plain.has(at))
    return Drawn { set: chosen[0].set.intersection(chosen[1].set), plain }
  }

  plain = Set.of(chosen.flat_map(drawn => drawn.plain)).keys().sorted()
  Drawn { set: union(chosen.map(drawn => drawn.set)), plain }
}

test "sets agree with plain lists, however they're made and shared" (seed: u32) {
  var rng = random.new(seed), all = List<Drawn>()
  for _ in 0..16 {
    var drawn = draw(all, edit rng)
    if rng.below(3) > 0 { drawn.set.share(rng.below(4)) }
    expect drawn.set.seconds() == drawn.plain.size
    for at in -1..=last_moment {
      expect drawn.set.first_from(at, :earlier) == drawn.plain.last_where(moment => moment <= at)
      expect drawn.set.first_from(at, :later) == drawn.plain.first_where(moment => moment >= at)
      expect drawn.set.has(at) == drawn.plain.has(at)
    }

    all.push(drawn)
  }
}
