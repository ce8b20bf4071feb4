import ./helpers { draw, light_with }
import ./paint
import ./spectrum { hue_count }

// The distance to the nearest of many places along a path.
fn rough_distance(at: Vec2, from: Vec2, to: Vec2) -> F32 {
  List.filled_by(201, k => (at - from.mix(to, F32(k) / 200)).length()).min()
    else panic("there are some")
}

test "however fast it goes, a sponge frees the paint that it touches, from where it was, and no more" (
  start: (i8, i8),
  end: (i8, i8),
) {
  set_time_limit(120s)
  var light = light_with([100; hue_count])
  draw(edit light, [vec2(-8, 10), vec2(0, 90)])
  painted = copy light.wall.stuck
  (from, to) =
    (vec2(F32(start.0) / 8, F32(start.1) / 3 + 50), vec2(F32(end.0) / 8, F32(end.1) / 3 + 50))
  rub(from, to, edit light)

  // A stroke is three units wide, and the sponge is eight.
  for spot, held in painted {
    gap = rough_distance(spot.center(), from, to) - 1.5 - 4
    if gap < -0.05 {
      expect not light.wall.stuck.has(spot) and light.wall.loose.get(spot) == held
    }

    if gap > 0.05 { expect light.wall.stuck.get(spot) == held }
  }

  freed = light.wall.loose.values().sum(paint.size)
  drain(edit light)
  expect light.wall.loose.is_empty() and light.falling.size == freed
  for grain in light.falling {
    expect grain.is_paint and distance_to_path(grain.motion.at, from, to) < 7
  }
}

test "washed paint starts within the width of its stroke" {
  (spot, lane) = (Spot { column: each(-6, -3, 0, 2, 7, 12), row: 100 }, F32(each(-1, 1)))
  expect (running_from(spot, lane).at - spot.center()).length() < 1.5
}

test "washed grains take lanes of their own, though they all come from one dab" {
  var light = light_with([5; hue_count])
  draw(edit light, [vec2(0, 50)])
  rub(vec2(0, 50), vec2(0, 50), edit light)
  drain(edit light)
  lanes = light.falling.map(grain => grain.motion.lane).sorted()
  expect lanes.size == 60 and lanes[0] < -0.9 and lanes[59] > 0.9
  for k in 1..lanes.size { expect 0 < lanes[k] - lanes[k - 1] < 0.1 }
}

test "in a crowded sky washed paint drips, and fresh paint over it stays" {
  var light = light_with([20; hue_count])
  draw(edit light, [vec2(0, 50)])
  while light.falling.size < most_falling - 12 { light.shine(motion.from_sun(0)) }
  rub(vec2(0, 50), vec2(0, 50), edit light)
  left = List.filled_by(3, _ => {
    drain(edit light)
    paint.size(light.wall.total)
  })

  expect left == [48, 47, 46]

  draw(edit light, [vec2(0, 50)])
  while not light.falling.is_empty() { light.land(0) }
  drain(edit light)
  expect light.falling.size == 46 and paint.size(light.wall.total) == 60
}
