fn falling_at(x: F32) -> Motion {
  Motion { at: vec2(x, -10), heading: vec2(0, 1), speed: syrup_speed, lane: 0, phase: :sunlit }
}

// How far these prisms turn a weightless grain that's dropped through them, in radians.
fn turn_through(prisms: [Piece], hue: Hue, x: F32) -> F32 {
  var grain = falling_at(x)
  for _ in 0..200 {
    grain.at += grain.heading * (grain.speed * step_seconds)
    for k, prism in prisms { act_on(prism, 1 << k, hue, edit grain, 0) }
  }

  grain.heading.x.atan2(grain.heading.y)
}

test "each hue bends more than the last, however a prism is turned or struck" (turn: u8, x: i8) {
  prism = Piece { ..Piece(:prism, Vec2.zero()), angle: F32(turn) / 40 }
  turns = Hue.all.map(hue => turn_through([prism], hue, F32(x) / 32).abs())
  expect turns[0] > 0.05
  for k in 1..turns.size { expect turns[k] > turns[k - 1] }
}

test "light bends toward the thick of the glass" {
  prism = Piece(:prism, Vec2.zero())
  expect turn_through([prism], :green, -3) > 0.5 and turn_through([prism], :green, 3) < -0.5
  expect turn_through([prism], :green, 9) == 0
}

test "each prism of a stack adds its own bend, even if they overlap" {
  (upper, lower) = (Piece(:prism, Vec2.zero()), Piece(:prism, vec2(3, 4)))
  expect turn_through([upper, lower], :red, -3) > turn_through([upper], :red, -3) * 1.5
}

test "a grain that skims along a face from the apex is bent only once" {
  turns = Hue.all.map(hue => turn_through([Piece(:prism, Vec2.zero())], hue, 0.0625).abs())
  expect turns == turns.sorted()
}

test "light that meets a face squarely is bent by the least that glass can" {
  upside_down = Piece(:prism, Vec2.zero(), angle: 3.1416)
  expect turn_through([upside_down], :red, 0).abs().is_near(0.066, 0.001)
  expect turn_through([upside_down], :violet, 0).abs().is_near(0.814, 0.001)
}

test "a grain that comes back to a prism is bent again" {
  var grain = falling_at(-3)
  for _ in 0..2 {
    (grain.at, grain.heading) = (vec2(-3, -5), vec2(0, 1))
    for _ in 0..200 {
      grain.at += grain.heading * (grain.speed * step_seconds)
      act_on(Piece(:prism, Vec2.zero()), 1, :green, edit grain, 0)
    }

    expect grain.heading.x > 0.5
  }
}

// How far a grain had turned at each step after it met a prism, until it got clear and fell in
// again.
data Passage { turns: List<F32>, came_back: Bool = false }

// Follows a grain from the sun for half a second after it meets a prism.
fn passage_through(take prism: Piece, hue: Hue, ray: Int) -> Passage {
  var grain = motion.from_sun(ray), arriving = grain.heading, turns = List<F32>()
  while grain.at.y < stage.ground_y and turns.size < 30 {
    // The prism waits until the grain is close, so that it's still moving when they meet.
    has_met = not turns.is_empty()
    if grain.at.y > 32 or has_met { prism.glide() }
    grain.flow(grain.airtime)
    if not has_met { arriving = grain.heading }

    was_clear = grain.inside_prisms == 0
    act_on(prism, 1, hue, edit grain, grain.airtime)
    if has_met and was_clear and grain.inside_prisms != 0 {
      return Passage { turns, came_back: true }
    }

    if grain.phase == :combed {
      turns.push(arriving.cross(grain.heading).atan2(arriving.dot(grain.heading)))
    }
  }

  Passage { turns }
}

test "a prism that's being carried and turned fans a falling ray out in order" (
  ray: u8,
  x: i8,
  angle: u8,
  carried: (i8, i8),
  twist: i8,
) {
  var prism = Piece(:prism, vec2(stage.stream_x + F32(x) / 32, 40), angle: F32(angle) / 40)
  goal = prism.at + vec2(F32(carried.0), F32(carried.1)) / 16
  if each(true, false) { prism.carry_to(goal) } else { prism.drift_to(goal) }
  prism.twist(F32(twist) / 20)

  turns = Hue.all.map(hue => passage_through(prism, hue, ray).turns)
  for k in 1..turns.size {
    (redder, bluer) = (turns[k - 1], turns[k])
    expect redder.is_empty() == bluer.is_empty()
    for step in 0..min(redder.size, bluer.size) {
      expect redder[step].abs() > 0.05 and (bluer[step] - redder[step]) * redder[step].sign() > 0.04
    }
  }
}

test "a prism that's pulled ahead of a grain meets it a second time" {
  var prism = Piece(:prism, vec2(stage.stream_x + 0.0625, 40))
  expect passage_through(prism, :scarlet, 1).turns.size == 30

  prism.carry_to(prism.at + vec2(0, 3.3125))
  expect passage_through(prism, :scarlet, 1).came_back
}
