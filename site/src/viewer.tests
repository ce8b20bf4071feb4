// Helpers for tests that look at the page. Places are given in the world's units.
import shading { Vec2 }
import test_tabs { BrowserTab, TestColor, css, open_blank_tab, wait }
import ./stage

const pixels_per_unit = 4

pub fn open_world() -> BrowserTab {
  tab = open_blank_tab()
  tab.resize(156 * pixels_per_unit, 104 * pixels_per_unit)
  start(tab)
}

pub fn open_on_phone() -> BrowserTab {
  tab = open_blank_tab()
  tab.add_touch_screen()
  tab.resize(390, 844)
  start(tab)
}

fn start(tab: BrowserTab) -> BrowserTab {
  tab.add_gpu()
  tab.set_frame_rate(20)
  tab.set_gpu_drawing(false)
  tab.visit("/")
  wait(100ms)
  tab
}

// Lets time pass, and then draws one frame. A test's GPU is too slow to draw the others.
pub fn draw_after(tab: BrowserTab, time: Duration) {
  wait(time)
  tab.set_gpu_drawing(true)
  wait(50ms)
  tab.set_gpu_drawing(false)
}

fn to_pixels(at: Vec2) -> (F64, F64) {
  (F64(at.x + stage.width / 2) * pixels_per_unit, F64(at.y) * pixels_per_unit)
}

pub fn color_at(tab: BrowserTab, at: Vec2) -> TestColor {
  (x, y) = to_pixels(at)
  tab.color_at(css("canvas"), x, y)
}

pub fn point_at(tab: BrowserTab, at: Vec2) {
  (x, y) = to_pixels(at)
  tab.point_at(css("canvas"), x, y)
}

pub fn drag(tab: BrowserTab, from: Vec2, to: Vec2) {
  point_at(tab, from)
  tab.pointer_down()
  point_at(tab, to)
  tab.pointer_up()
}

pub fn tap(tab: BrowserTab, at: Vec2) { drag(tab, at, at) }

pub fn in_window(width: F32, height: F32, at: Vec2) -> (F64, F64) {
  view = stage.view(width / height)
  place = (at - view.top_left) * (width / view.size.x)
  (F64(place.x), F64(place.y))
}

pub fn on_phone(at: Vec2) -> (F64, F64) { in_window(390, 844, at) }

pub fn color_on_phone(tab: BrowserTab, at: Vec2) -> TestColor {
  (x, y) = on_phone(at)
  tab.color_at(css("canvas"), x, y)
}

pub fn swipe(tab: BrowserTab, from: Vec2, to: Vec2) {
  tab.finger_down(css("canvas"), on_phone(from).0, on_phone(from).1)
  tab.finger_move(css("canvas"), on_phone(to).0, on_phone(to).1)
  tab.finger_up()
}

pub fn is_white(color: TestColor) -> Bool { min(color.r, min(color.g, color.b)) > 205 }

pub fn is_red(color: TestColor) -> Bool { color.r > max(color.g, color.b) + 50 }
pub fn is_green(color: TestColor) -> Bool { color.g > max(color.r, color.b) + 25 }
pub fn is_blue(color: TestColor) -> Bool { color.b > max(color.r, color.g) + 40 }

pub fn is_gold(color: TestColor) -> Bool {
  color.r >= color.g > color.r / 2 and color.g > color.b + 50
}

// The colours at evenly spaced places on a line.
pub fn colors_along(tab: BrowserTab, from: Vec2, to: Vec2, count: Size) -> List<TestColor> {
  List.filled_by(count, k => color_at(tab, from.mix(to, F32(k) / F32(count - 1))))
}

pub fn is_black(color: TestColor) -> Bool { max(color.r, max(color.g, color.b)) < 35 }
pub fn is_pale(color: TestColor) -> Bool { min(color.r, min(color.g, color.b)) > 135 }
