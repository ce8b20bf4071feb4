import shading { vec2 }
import test_tabs
import ./viewer {
  color_at, colors_along, drag, draw_after, is_black, is_blue, is_gold, is_green, is_red, is_white,
  open_world, tap,
}

with test_tabs

test "the first picture has a white stream, which a prism combs into a rainbow" {
  set_time_limit(1200s)
  tab = open_world()
  draw_after(tab, 0s)
  expect is_white(color_at(tab, vec2(-20, 20)))
  expect not is_white(color_at(tab, vec2(-30, 25)))
  expect is_red(color_at(tab, vec2(-15.6, 38)))
  expect is_green(color_at(tab, vec2(-4, 38.5)))
  expect is_blue(color_at(tab, vec2(-2, 32.5)))

  // The funnel makes it white again, and the soil marbles it into colours.
  expect colors_along(tab, vec2(2, 74), vec2(6, 74), 5).any(is_white)
  runoff = colors_along(tab, vec2(-20, 93), vec2(28, 93), 40)
  expect runoff.any(is_red) and runoff.any(is_green) and runoff.any(is_blue)
}

test "a pot that's dragged under the blue fills with blue paint, and a tap pours it out" {
  set_time_limit(1200s)
  tab = open_world()
  drag(tab, vec2(20, 9), vec2(16.5, 55))
  draw_after(tab, 6s)
  drag(tab, vec2(16.5, 55), vec2(-32, 45))
  draw_after(tab, 1s)
  expect is_blue(color_at(tab, vec2(-32, 49)))
  expect not is_blue(color_at(tab, vec2(-36, 58)))

  tap(tab, vec2(-32, 45))
  draw_after(tab, 2s)
  expect is_blue(color_at(tab, vec2(-36, 58)))
}

test "taking the blue turns noon to gold, and taking the green too makes a red sunset" {
  set_time_limit(1200s)
  tab = open_world()
  sky = vec2(38, 12)  // No cloud is here yet.
  draw_after(tab, 0s)
  expect is_blue(color_at(tab, sky))

  drag(tab, vec2(20, 9), vec2(16.5, 55))
  draw_after(tab, 8s)
  expect is_gold(color_at(tab, sky))

  drag(tab, vec2(6.5, 9), vec2(3.8, 55))
  draw_after(tab, 8s)
  expect is_red(color_at(tab, sky)) and not is_gold(color_at(tab, sky))
  fresh_runoff = colors_along(tab, vec2(-20, 85.5), vec2(28, 85.5), 30)
  expect fresh_runoff.any(is_red)
    and not fresh_runoff.any(color => is_green(color) or is_blue(color))
}

test "without blue the cornflowers go out, and the poppies don't" {
  set_time_limit(1200s)
  tab = open_world()
  draw_after(tab, 0s)
  before = colors_along(tab, vec2(-70, 76), vec2(70, 76), 60)
  expect before.count(is_blue) >= 6 and before.count(is_red) >= 2 and before.count(is_green) >= 6

  drag(tab, vec2(20, 9), vec2(16.5, 55))
  draw_after(tab, 10s)
  after = colors_along(tab, vec2(-70, 76), vec2(70, 76), 60)
  expect after.count(is_blue) == 0 and after.count(is_red) >= 2
  expect after.count(is_black) >= before.count(is_black) + 6
}

test "a tree blazes with the paint that's tipped over it" {
  set_time_limit(1200s)
  tab = open_world()
  drag(tab, vec2(20, 9), vec2(16.5, 55))
  draw_after(tab, 10s)
  leaves = colors_along(tab, vec2(-62, 54), vec2(-40, 54), 12)
  expect leaves.count(is_green) >= 5 and leaves.count(is_blue) == 0

  drag(tab, vec2(16.5, 55), vec2(-47, 30))
  test_tabs.wait(500ms)
  tap(tab, vec2(-47, 30))
  draw_after(tab, 5s)
  expect colors_along(tab, vec2(-62, 54), vec2(-40, 54), 12).count(color => color.b > 130) >= 9
}

test "a finger drags the rainbow's red strand out over the bare wall" {
  set_time_limit(1200s)
  tab = open_world()
  viewer.point_at(tab, vec2(-10, 48))
  tab.pointer_down()
  for k in 1..=6 {
    test_tabs.wait(100ms)
    viewer.point_at(tab, vec2(-10 - F32(k) * 3, 48))
  }

  draw_after(tab, 1s)
  expect colors_along(tab, vec2(-19, 42), vec2(-19, 58), 24)
    .any(color => is_red(color) and color.r > 180)
}
