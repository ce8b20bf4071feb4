import shading { vec2 }
import test_tabs
import ./viewer { color_at, is_white, open_world }

with test_tabs

test "the first picture has a white stream" {
  set_time_limit(120s)
  tab = open_world()
  expect is_white(color_at(tab, vec2(-20, 20)))
  expect not is_white(color_at(tab, vec2(-30, 25)))
}
