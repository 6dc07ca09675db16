import random

test "odd text is normalized without a panic, and only once" (seed: u32) {
  pieces = "http:,X:,//,://,/,?,#,@,:,80,É,İ,a,..,%, ,[,],\\,\u{7f}".split(',').list()
  var rng = random.new(seed), address = ""
  for _ in 0..rng.below(12) { address += pieces[rng.below(pieces.size)] }
  normal = normalize(each("", "http://") + address)
  expect normalize(normal) == normal
}
