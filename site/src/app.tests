import shading { vec2 }
import test_tabs
import ./viewer { color_at, is_blue, is_green, is_red, is_white, open_world }

with test_tabs

test "the first picture has a white stream, which a prism combs into a rainbow" {
  set_time_limit(120s)
  tab = open_world()
  expect is_white(color_at(tab, vec2(-20, 20)))
  expect not is_white(color_at(tab, vec2(-30, 25)))
  expect is_red(color_at(tab, vec2(-15.6, 38)))
  expect is_green(color_at(tab, vec2(-4, 38.5)))
  expect is_blue(color_at(tab, vec2(-2, 32.5)))
}
