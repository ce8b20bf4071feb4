// The wake of a finger that has just been drawn to the right through the origin.
fn after_stroke() -> Wake {
  var wake = Wake()
  for k in -15..=15 { wake.step(vec2(F32(k), 0)) }
  wake
}

fn push_at(wake: Wake, at: Vec2) -> Vec2 {
  var grain = Motion { ..motion.from_sun(0), at, lane: 0 }
  wake.act_on(edit grain)
  grain.at - at
}

test "a stroke drags light along with it, curls it back beside it, and leaves the rest alone" {
  expect push_at(after_stroke(), vec2(0, 0)).x > 0.1
  expect push_at(after_stroke(), vec2(0, 6)).x < -0.02
  expect push_at(after_stroke(), vec2(0, 12)) == Vec2.zero()
}

test "a wake dies away, and a finger that lifts and lands elsewhere leaves none" {
  var wake = after_stroke()
  for k in 0..150 {
    wake.step(if k % 10 == 0 { none } else { vec2(F32(k / 10), 0) })
  }

  expect wake.eddies.is_empty()
}

// One lane of the sun's stream, once a finger has crossed it.
fn lane_after_stirring(lane: F32, through: Vec2, way: Vec2) -> List<Motion> {
  var grains = List<Motion>(), wake = Wake()
  for step in -420..40 {
    grains.push(Motion { ..motion.from_sun(0), at: stage.sun + vec2(0, lane * -2.5), lane })
    wake.step(if step.abs() < 30 { through + way * F32(step) } else { none })
    for edit grain in grains {
      grain.flow(F32(step) * step_seconds)
      wake.act_on(edit grain)
    }
  }

  grains
}

fn distance_to_thread(at: Vec2, thread: [Motion]) -> F32 {
  distances = List.filled_by(thread.size - 1, k => {
    (from, span) = (thread[k].at, thread[k + 1].at - thread[k].at)
    (from + span * shading.saturate((at - from).dot(span) / span.length_squared()) - at).length()
  })

  distances.min() else panic("the thread has a length")
}

test "stirred sunlight folds as one thread, and isn't torn into its lanes" {
  (through, way) = each((vec2(-40, 10), vec2(0, 0.4)), (vec2(-20, 42), vec2(0.4, 0)))
  thread = lane_after_stirring(0, through, way)
  edge = lane_after_stirring(each(-1, 1), through, way)
  stirred = edge.filter(grain => grain.stirred == 1)
  expect stirred.size > 30 and stirred.all(grain => distance_to_thread(grain.at, thread) < 1)

  // Away from the finger, the stream is as wide as ever.
  calm = edge.filter(grain => grain.stirred == 0 and grain.age > 0.1)
  expect calm.size > 100 and calm.all(grain => distance_to_thread(grain.at, thread) > 1.5)
}
