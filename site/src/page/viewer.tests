// What the page's tests share. Places are given in the world's units. A test's GPU is slow, so each
// test draws few pictures, and checks each for several things.
import shading { Vec2, vec2 }
import test_tabs { BrowserTab, TestColor, css, open_blank_tab, wait }
import ../glass/set { Glass, under_blue }

// Opening the page

// The window shows just the stage, at four pixels to a unit.
pub fn open_world() -> BrowserTab { start(open_blank_tab(), 624, 416) }

pub fn open_on_phone() -> BrowserTab {
  tab = open_blank_tab()
  tab.add_touch_screen()
  start(tab, 390, 844)
}

fn start(tab: BrowserTab, width: Int, height: Int) -> BrowserTab {
  tab.resize(width, height)
  tab.add_gpu()
  tab.set_frame_rate(20)
  tab.set_gpu_drawing(false)
  tab.visit("/")
  wait(100ms)
  expect_canvas_of(tab, width, height)
  tab
}

pub fn expect_canvas_of(tab: BrowserTab, width: Int, height: Int) {
  box = tab.bounding_box(css("canvas"))
  expect box.width == F64(width) and box.height == F64(height)
}

// Lets time pass, and then draws one frame. A test's GPU is too slow to draw the others.
pub fn draw_after(tab: BrowserTab, time: Duration) {
  wait(time)
  tab.set_gpu_drawing(true)
  wait(50ms)
  tab.set_gpu_drawing(false)
}

// From places to pixels

// Where a place should be in the window. This is a model of `stage.view`, and uses nothing of that
// module, so that every test which points or looks at a place checks it.
pub fn pixel_of(tab: BrowserTab, at: Vec2) -> (F64, F64) {
  // The canvas has a whole number of pixels, so its shape can differ a little from the window's.
  canvas = vec2(canvas_pixels(tab, "width"), canvas_pixels(tab, "height"))
  is_narrow = canvas.x / canvas.y < 0.7
  shown = canvas / min(canvas.x / (if is_narrow { 116.5 } else { 156 }), canvas.y / 104)
  place = at - vec2(if is_narrow { -56.2 } else { shown.x / -2 }, (104 - shown.y) * 0.6)
  box = tab.bounding_box(css("canvas"))
  (F64(place.x) * box.width / F64(shown.x), F64(place.y) * box.height / F64(shown.y))
}

fn canvas_pixels(tab: BrowserTab, side: Str) -> F32 {
  F32(tab.attribute(css("canvas"), side)?.to_float() else panic("the canvas has no {side}"))
}

// The mouse and a finger

pub fn point_at(tab: BrowserTab, at: Vec2) {
  (x, y) = pixel_of(tab, at)
  tab.point_at(css("canvas"), x, y)
}

pub fn drag(tab: BrowserTab, from: Vec2, to: Vec2) {
  point_at(tab, from)
  tab.pointer_down()
  point_at(tab, to)
  tab.pointer_up()
}

pub fn tap(tab: BrowserTab, at: Vec2) { drag(tab, at, at) }

pub fn swipe(tab: BrowserTab, from: Vec2, to: Vec2) {
  (first, last) = (pixel_of(tab, from), pixel_of(tab, to))
  tab.finger_down(css("canvas"), first.0, first.1)
  tab.finger_move(css("canvas"), last.0, last.1)
  tab.finger_up()
}

// Looking at the picture

pub fn color_at(tab: BrowserTab, at: Vec2) -> TestColor {
  (x, y) = pixel_of(tab, at)
  tab.color_at(css("canvas"), x, y)
}

// The colours at evenly spaced places on a line.
pub fn colors_along(tab: BrowserTab, from: Vec2, to: Vec2, count: Size) -> List<TestColor> {
  List.filled_by(count, k => color_at(tab, from.mix(to, F32(k) / F32(count - 1))))
}

pub fn is_white(color: TestColor) -> Bool { min(color.r, min(color.g, color.b)) > 205 }
pub fn is_pale(color: TestColor) -> Bool { min(color.r, min(color.g, color.b)) > 135 }
pub fn is_black(color: TestColor) -> Bool { max(color.r, max(color.g, color.b)) < 35 }
pub fn is_red(color: TestColor) -> Bool { color.r > max(color.g, color.b) + 50 }
pub fn is_green(color: TestColor) -> Bool { color.g > max(color.r, color.b) + 25 }
pub fn is_blue(color: TestColor) -> Bool { color.b > max(color.r, color.g) + 40 }

pub fn is_gold(color: TestColor) -> Bool {
  color.r >= color.g > color.r / 2 and color.g > color.b + 50
}

// Places that several subjects look at

pub fn sky(tab: BrowserTab) -> TestColor { color_at(tab, vec2(38, 12)) }

pub fn grass(tab: BrowserTab) -> List<TestColor> {
  colors_along(tab, vec2(-70, 82), vec2(-10, 82), 12)
}

pub fn leaves(tab: BrowserTab) -> List<TestColor> {
  colors_along(tab, vec2(-62, 54), vec2(-40, 54), 12)
}

pub const line_start: Vec2 = vec2(0, 22)
pub const line_end: Vec2 = vec2(25, 22)

// Places along that line, just below its shine.
pub fn line(tab: BrowserTab) -> List<TestColor> {
  colors_along(tab, vec2(1, 22.3), vec2(24, 22.3), 16)
}

// The counts that the page shows

fn count_in(tab: BrowserTab, target: Str) -> Int {
  tab.texts(target)[0].cut(' ').0.replace(",", "").to_int() else panic("no count is shown")
}

pub fn borrowed(tab: BrowserTab) -> Int { count_in(tab, css(".borrowed")) }
pub fn in_pot(tab: BrowserTab) -> Int { count_in(tab, css(".in-pot")) }
pub fn on_wall(tab: BrowserTab) -> Int { count_in(tab, css(".on-wall")) }

// Getting ready to paint

// The first pot has so many seconds' blue, and is set aside.
pub fn collect_blue(tab: BrowserTab, time: Duration) {
  drag(tab, Glass.first_pot.home, under_blue)
  wait(time)
  drag(tab, under_blue, vec2(31, 66))
  wait(1s)
}

// The brush is in hand, with paint to spare.
pub fn open_with_brush_on_phone() -> BrowserTab {
  tab = open_on_phone()
  swipe(tab, Glass.first_pot.home, under_blue)
  wait(3s)
  swipe(tab, under_blue, vec2(31, 66))
  tab.tap("Brush")
  tab
}
