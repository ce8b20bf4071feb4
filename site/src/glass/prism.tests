fn falling_at(x: F32) -> Motion {
  Motion { at: vec2(x, -10), heading: vec2(0, 1), speed: syrup_speed, lane: 0, phase: :sunlit }
}

// How far these prisms turn a weightless grain that's dropped through them, in radians.
fn turn_through(prisms: [Piece], hue: Hue, x: F32) -> F32 {
  var grain = falling_at(x)
  for _ in 0..200 {
    grain.at += grain.heading * (grain.speed * step_seconds)
    for k, prism in prisms { act_on(prism, 1 << k, hue, edit grain, 0) }
  }

  grain.heading.x.atan2(grain.heading.y)
}

test "each hue bends more than the last, however a prism is turned or struck" (turn: u8, x: i8) {
  prism = Piece { ..Piece(:prism, Vec2.zero()), angle: F32(turn) / 40 }
  turns = Hue.all.map(hue => turn_through([prism], hue, F32(x) / 32).abs())
  expect turns[0] > 0.05
  for k in 1..turns.size { expect turns[k] > turns[k - 1] }
}

test "light bends toward the thick of the glass" {
  prism = Piece(:prism, Vec2.zero())
  expect turn_through([prism], :green, -3) > 0.5 and turn_through([prism], :green, 3) < -0.5
  expect turn_through([prism], :green, 9) == 0
}

test "each prism of a stack adds its own bend, even if they overlap" {
  (upper, lower) = (Piece(:prism, Vec2.zero()), Piece(:prism, vec2(3, 4)))
  expect turn_through([upper, lower], :red, -3) > turn_through([upper], :red, -3) * 1.5
}

test "a grain that skims along a face from the apex is bent only once" {
  turns = Hue.all.map(hue => turn_through([Piece(:prism, Vec2.zero())], hue, 0.0625).abs())
  expect turns == turns.sorted()
}
