// The wake of a finger that has just been drawn to the right through the origin.
fn after_stroke() -> Wake {
  var wake = Wake()
  for k in -15..=15 { wake.step(vec2(F32(k), 0)) }
  wake
}

fn push_at(wake: Wake, at: Vec2) -> Vec2 {
  var grain = Motion { ..motion.from_sun(0), at }
  wake.act_on(edit grain)
  grain.at - at
}

test "a stroke drags light along with it, curls it back beside it, and leaves the rest alone" {
  expect push_at(after_stroke(), vec2(0, 0)).x > 0.1
  expect push_at(after_stroke(), vec2(0, 6)).x < -0.02
  expect push_at(after_stroke(), vec2(0, 12)) == Vec2.zero()
}

test "a wake dies away, and a finger that lifts and lands elsewhere leaves none" {
  var wake = after_stroke()
  for k in 0..150 {
    wake.step(if k % 10 == 0 { none } else { vec2(F32(k / 10), 0) })
  }

  expect wake.eddies.is_empty()
}
