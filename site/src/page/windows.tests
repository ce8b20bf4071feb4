// The pointer and the glass in windows of other shapes.
import shading { vec2 }
import test_tabs { BrowserTab, css, wait }
import ../glass/set { Glass, under_blue }
import ../stage
import ./viewer {
  borrowed, collect_blue, color_at, drag, draw_after, expect_canvas_of, is_blue, on_wall,
  open_on_phone, open_world, point_at, swipe,
}

with test_tabs

// Dabs the wall above the rainbow, and looks for the dab there in the picture. This knows nothing
// of how the page fits the world to a window.
fn expect_dab_under_pointer(tab: BrowserTab) {
  box = tab.bounding_box(css("canvas"))
  (x, y) = (box.width * 0.63, box.height * 0.41)
  tab.point_at(css("canvas"), x, y)
  tab.pointer_down()
  tab.pointer_up()
  draw_after(tab, 0s)
  dab = tab.color_at(css("canvas"), x, y)
  expect on_wall(tab) == 60 and is_blue(dab) and dab.b > 220 and dab.r < 30
  tab.press("ctrl+z")
}

test "a pot that's parked in the sky keeps its blue while the phone is turned, and comes back" {
  set_time_limit(1200s)
  tab = open_on_phone()
  parked = vec2(-50, -30)
  swipe(tab, Glass.first_pot.home, under_blue)
  wait(3s)
  swipe(tab, under_blue, parked)
  wait(1s)
  before = borrowed(tab)

  tab.resize(844, 390)
  draw_after(tab, 3s)
  expect_canvas_of(tab, 844, 390)
  in_belly = color_at(tab, vec2(-74, 13))
  expect borrowed(tab) == before > 500 and is_blue(in_belly) and in_belly.r < 60

  tab.resize(390, 844)
  draw_after(tab, 100ms)
  in_place = color_at(tab, parked + vec2(0, 4))
  expect borrowed(tab) == before and is_blue(in_place) and in_place.r < 60
}

test "at 700 by 1000 on a sharp screen, the first pot is picked up where it's drawn" {
  set_time_limit(1200s)
  tab = open_world()
  tab.resize(700, 1000, pixel_ratio: 2.0)
  tab.click("Daydream")
  wait(100ms)
  tab.point_at(css("canvas"), 464.0, 279.0)
  tab.pointer_down()
  tab.point_at(css("canvas"), 437.0, 556.0)
  tab.pointer_up()
  wait(4s)
  expect borrowed(tab) > 800

  tab.click("Brush")
  expect_dab_under_pointer(tab)
}

test "a pot is carried to the blue in large windows that are just about narrow" {
  set_time_limit(1200s)
  tab = open_world()
  tab.click("Daydream")
  for (width, height, pixel_ratio) in [
    (699, 1000, 2.0),
    (701, 1000, 2.0),
    (840, 1200, 2.0),
    (665, 950, 1.5),
    (630, 900, 1.25),
    (1400, 2000, 1.0),
  ] {
    tab.resize(width, height, pixel_ratio: pixel_ratio)
    wait(500ms)
    before = borrowed(tab)
    drag(tab, Glass.first_pot.home, under_blue)
    wait(4s)
    expect borrowed(tab) > before + 800
    drag(tab, under_blue, Glass.first_pot.home)
  }
}

// These are small, so that they're quick to draw. The layout changes at a shape of 7 by 10.
test "a dab appears under the pointer, whatever the window's shape and its pixel ratio" {
  set_time_limit(1200s)
  tab = open_world()
  collect_blue(tab, 1s)
  tab.click("Brush")
  for (width, height) in [(209, 300), (210, 300), (211, 301), (212, 303), (320, 300)] {
    for pixel_ratio in [0.67, 0.9, 1.0, 1.25] {
      tab.resize(width, height, pixel_ratio: pixel_ratio)
      wait(100ms)
      expect_dab_under_pointer(tab)
    }
  }
}

test "the wheel leaves alone a prism that a resize has taken from under the pointer" {
  set_time_limit(1200s)
  tab = open_world()
  point_at(tab, Glass.first_prism.home)
  tab.resize(1200, 416)
  wait(100ms)

  // Turning a prism would end the daydream.
  tab.scroll_by(css("canvas"), 0.0, 100.0)
  wait(100ms)
  expect tab.attribute("Daydream", "aria-pressed") == "true"

  // The wheel is turned over the middle of the canvas, so the prism is put there.
  drag(tab, Glass.first_prism.home, vec2(0, stage.height / 2))
  wait(500ms)
  tab.click("Daydream")
  wait(50ms)
  tab.scroll_by(css("canvas"), 0.0, 100.0)
  wait(100ms)
  expect tab.attribute("Daydream", "aria-pressed") == "false"
}
