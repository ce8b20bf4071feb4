// Playing by the keyboard.
import test_tabs { wait }
import ../glass/set { Glass }
import ./viewer { borrowed, collect_blue, on_wall, open_world }

with test_tabs

test "the light can be stirred with the keyboard alone" {
  set_time_limit(1200s)
  tab = open_world()

  // The last pot goes beside the stream, where it catches nothing until the light is stirred.
  for _ in Glass.all { tab.press("n") }
  for _ in 0..3 { tab.press("left") }
  for _ in 0..4 { tab.press("down") }
  wait(1s)
  expect borrowed(tab) == 0

  tab.press("s")
  wait(3s)
  expect borrowed(tab) > 0
}

test "holding a tool's key down only works it once" {
  set_time_limit(1200s)
  tab = open_world()
  collect_blue(tab, 1s)
  for name in ["b", "d"] {
    tab.key_down(name)
    for _ in 0..3 { tab.key_repeat(name) }
    tab.key_up(name)
  }

  for _ in 0..2 { tab.press("right") }
  tab.press("d")
  wait(100ms)
  expect on_wall(tab) == 4 * 20 + 30
}
