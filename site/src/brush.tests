import ./helpers { draw, light_with }
import ./spectrum { hue_count }

fn grains_for(path: [Vec2]) -> Int {
  var light = light_with([200; hue_count])
  draw(edit light, path)
  paint.size(light.wall.total)
}

test "a stroke takes twenty grains a unit at any speed and slant, though it goes from pixel to pixel" (
  turn: u8,
  moves: u8,
) {
  (from, count) = (vec2(0, 50), Int(moves) + 1)
  to = from + shading.direction(F32(turn)) * 25
  path =
    List.filled_by(count + 1, k => (from.mix(to, F32(k) / F32(count)) * 4).map(shading.round) / 4)
  expect (grains_for(path) - 530).abs() <= 10
}

test "a tap leaves a dab of sixty, even if it's shaky or at the wall's edge" {
  at = each(vec2(0, 50), vec2(0, 15.01), vec2(-70.1, 83.9))
  expect grains_for([at]) == 60
  expect grains_for([at, at + 0.9, at - 0.9, at + 0.9]) == 60
}

test "a stroke only pays for the part that's on the wall" {
  expect grains_for([vec2(0, 3)]) == 0 and grains_for([vec2(-60, 90), vec2(60, 90)]) == 0
  expect grains_for([vec2(0, -10), vec2(0, 100)]) == (84 - 15) * 20
}

test "a stroke takes any paint in the proportions in which it's held" (
  counts: [u8; hue_count],
  length: u8,
) {
  var held = paint.empty
  for k, count in counts { held[k] = count }
  var light = light_with(held)
  draw(edit light, [vec2(0, 50), vec2(F32(length) / 2, 50)])
  for k, laid in light.wall.total {
    expect laid + light.pots[0][k] == held[k]
    expect (laid - held[k] * paint.size(light.wall.total) / max(paint.size(held), 1)).abs() <= 5
  }
}

test "a stroke that has run dry doesn't start again when its pot refills" {
  var light = light_with([5; hue_count])
  var stroke = begin(0, vec2(0, 50), edit light)
  stroke.follow(vec2(10, 50), edit light)
  expect stroke.has_run_dry and light.wall.stuck.all((spot, _) => spot.center().x < 3)

  light.shine(motion.from_sun(0))
  light.collect(0, 0)
  stroke.finish(vec2(20, 50), edit light)
  expect light.wall.total == [5; hue_count] and paint.size(light.pots[0]) == 1
}

test "each stroke is taken back by itself, though it starts in the sky or crosses another" {
  var light = light_with([200; hue_count])
  draw(edit light, [vec2(-10, 30), vec2(10, 30)])
  before = copy light
  draw(edit light, [vec2(0, 3), vec2(0, 40), vec2(5, 3), vec2(5, 40)])
  draw(edit light, [vec2(0, 3), vec2(10, 3)])

  light.take_back()
  expect light.wall.stuck == before.wall.stuck and light.pots == before.pots
  light.take_back()
  expect light.wall.stuck.is_empty() and light.pots[0] == [200; hue_count]
}
