// The first visit that README.md gives. The page's other tests are in page/, by subject.
import test_tabs { wait }
import ./glass/set { Glass, under_blue }
import ./page/viewer {
  drag, draw_after, is_blue, is_gold, line, line_end, line_start, on_wall, open_world, sky,
}

with test_tabs

test "a first visit collects the blue, turns the garden gold, paints a line and pours it all back" {
  set_time_limit(1200s)
  tab = open_world()
  drag(tab, Glass.first_pot.home, under_blue)
  wait(10s)
  expect tab.is_visible("A golden afternoon. The cornflowers are going black.")

  tab.click("Brush")
  drag(tab, line_start, line_end)
  draw_after(tab, 0s)
  expect is_gold(sky(tab)) and line(tab).all(is_blue) and on_wall(tab) == 530

  tab.click("Pour it all back")
  draw_after(tab, 20s)
  expect tab.is_visible("Noon. The garden has every colour.")
  expect tab.is_visible("0 grains borrowed") and is_blue(sky(tab)) and not line(tab).any(is_blue)
}
