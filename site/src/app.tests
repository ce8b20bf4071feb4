// A test's GPU is slow, and its tabs all run at once. So these are a few long visits, in which each
// picture is checked for several things.
import random
import shading { vec2 }
import test_tabs { BrowserTab, TestColor, css, wait }
import ./glass/set { Glass, under_blue, under_green, under_red }
import ./viewer {
  color_at, expect_canvas_of, pixel_of, open_on_phone, swipe, colors_along, drag, draw_after,
  is_black, is_blue, is_gold, is_green, is_pale, is_red, is_white, open_world, point_at, tap,
}
import ./world { World }

with test_tabs

fn sky(tab: BrowserTab) -> TestColor { color_at(tab, vec2(38, 12)) }
fn border(tab: BrowserTab) -> List<TestColor> { colors_along(tab, vec2(-70, 76), vec2(70, 76), 60) }
fn grass(tab: BrowserTab) -> List<TestColor> { colors_along(tab, vec2(-70, 82), vec2(-10, 82), 12) }

fn leaves(tab: BrowserTab) -> List<TestColor> {
  colors_along(tab, vec2(-62, 54), vec2(-40, 54), 12)
}

fn rope(tab: BrowserTab) -> List<TestColor> { colors_along(tab, vec2(2, 74), vec2(6, 74), 5) }

fn soil(tab: BrowserTab, y: F32) -> List<TestColor> {
  colors_along(tab, vec2(-20, y), vec2(28, y), 40)
}

// A line across the tree on the right, or on the left if `side` is -1.
fn across_tree(tab: BrowserTab, side: F32, y: F32) -> List<TestColor> {
  colors_along(tab, vec2(44 * side, y), vec2(66 * side, y), 20)
}

fn count_in(tab: BrowserTab, target: Str) -> Int {
  tab.texts(target)[0].cut(' ').0.replace(",", "").to_int() else panic("no count is shown")
}

fn borrowed(tab: BrowserTab) -> Int { count_in(tab, css(".borrowed")) }
fn in_pot(tab: BrowserTab) -> Int { count_in(tab, css(".in-pot")) }
fn on_wall(tab: BrowserTab) -> Int { count_in(tab, css(".on-wall")) }

test "taking blue, green and red makes gold, sunset and night, and then one tree gets the blue" {
  set_time_limit(1200s)
  tab = open_world()
  draw_after(tab, 0s)
  expect tab.is_visible("Noon. The garden has every colour.") and is_blue(sky(tab))

  // White light is combed into a rainbow, gathered into white again, and marbled by the soil.
  expect is_white(color_at(tab, stage.sun - vec2(4, 0)))
  expect is_white(color_at(tab, vec2(-20, 20))) and not is_white(color_at(tab, vec2(-30, 25)))
  expect is_red(color_at(tab, vec2(-15.6, 38)))
  expect is_green(color_at(tab, vec2(-4, 38.5)))
  expect is_blue(color_at(tab, vec2(-2, 32.5)))
  expect rope(tab).any(is_white)
  marbled = soil(tab, 93)
  expect marbled.any(is_red) and marbled.any(is_green) and marbled.any(is_blue)
  before = border(tab)
  expect before.count(is_blue) >= 6 and before.count(is_red) >= 2 and before.count(is_green) >= 6

  // The edges of a spare prism, a pot and the funnel catch the light.
  for edge in [vec2(-73.8, 33.4), vec2(13.4, 9), vec2(-18, 62.6)] {
    expect colors_along(tab, edge - 0.8, edge + 0.8, 9).any(is_pale)
  }

  expect colors_along(tab, vec2(30, 22), vec2(35, 22), 6).any(is_green)  // This is the ivy.
  blue_butterflies = World(1).swarm.filter(butterfly => butterfly.pigment.b > 1)
  expect blue_butterflies.count(
    butterfly => colors_along(tab, butterfly.at - 1, butterfly.at + 1, 7).any(is_blue)
  ) >= 4

  // The cornflowers go out, and the poppies don't.
  drag(tab, Glass.first_pot.home, under_blue)
  draw_after(tab, 10s)
  expect tab.is_visible("A golden afternoon. The cornflowers are going black.")
  expect is_gold(sky(tab)) and rope(tab).any(is_gold)

  // An empty prism and an empty pot each have a dark edge and a bright one against the gold.
  for edge in [vec2(-73.8, 33.4), vec2(13.4, 9)] {
    levels = colors_along(tab, edge - 1, edge + 1, 13).map(color => color.r + color.g + color.b)
    expect levels.any(level => level < 270) and levels.any(level => level > 450)
  }

  after = border(tab)
  expect after.count(is_blue) == 0 and after.count(is_red) >= 2
  expect after.count(is_black) >= before.count(is_black) + 6

  drag(tab, Glass.second_pot.home, under_green)
  draw_after(tab, 8s)
  expect tab.is_visible("A furnace-red sunset.") and is_red(sky(tab)) and not is_gold(sky(tab))
  fresh = soil(tab, 85.5)
  expect fresh.any(is_red) and not fresh.any(is_green) and not fresh.any(is_blue)

  drag(tab, Glass.third_pot.home, under_red)
  draw_after(tab, 11s)
  expect tab.is_visible("Night. The whole afternoon is somewhere else.")
  expect grass(tab).all(is_black) and leaves(tab).all(is_black)

  // One pot takes the whole stream, and the blue is poured over the tree on the right.
  over_tree = vec2(52, 27)
  drag(tab, under_red, vec2(stage.stream_x, 21))
  wait(5s)
  drag(tab, under_blue, over_tree)
  wait(1s)
  tap(tab, over_tree)
  draw_after(tab, 9s)
  expect across_tree(tab, 1, 54).all(is_blue) and across_tree(tab, 1, 76).count(is_blue) >= 6
  expect across_tree(tab, 1, 85.5).count(color => color.b > 100) >= 15

  // The left stays dark, apart from the ivy that's beside the stream.
  expect grass(tab).all(is_black) and leaves(tab).all(is_black)
  expect across_tree(tab, -1, 76).all(is_black)
  expect across_tree(tab, -1, 85.5).count(color => color.b > 100) == 0
  expect colors_along(tab, vec2(-42, 22), vec2(-36, 22), 6).all(color => color.g > 40)
}

test "the whole garden stays lit while the stream runs through one tree" {
  set_time_limit(1200s)
  tab = open_world()
  drag(tab, Glass.funnel.home, vec2(-40, 30))
  draw_after(tab, 30s)
  expect tab.is_visible("Noon. The garden has every colour.") and is_blue(sky(tab))
  expect tab.is_visible("0 grains borrowed") and leaves(tab).count(is_pale) >= 6

  // The other tree and the cornflowers on its side are lit.
  expect across_tree(tab, 1, 54).count(is_black) <= 2
  expect colors_along(tab, vec2(20, 76), vec2(70, 76), 40).count(is_blue) >= 4
}

test "the page says that the light is taking the long way round, with nothing borrowed" {
  set_time_limit(1200s)
  tab = open_world()
  drag(tab, Glass.funnel.home, vec2(52, 12))
  wait(10s)
  drag(tab, Glass.second_prism.home, vec2(10, 43))
  drag(tab, Glass.third_prism.home, vec2(-12, 46))
  wait(8s)
  expect tab.is_visible("The light is taking the long way round.") and borrowed(tab) == 0
  wait(4s)
  expect tab.is_visible("Noon. The garden has every colour.")
}

test "a pot fills with blue paint, a tree blazes with it, and a finger stirs the rainbow" {
  set_time_limit(1200s)
  tab = open_world()
  over_tree = vec2(-47, 30)
  (in_belly, under_lip) = (over_tree + vec2(0, 4), over_tree + vec2(-3.7, 9))
  drag(tab, Glass.first_pot.home, under_blue)
  wait(10s)
  drag(tab, under_blue, over_tree)
  draw_after(tab, 1s)
  expect is_blue(color_at(tab, in_belly)) and not is_blue(color_at(tab, under_lip))
  expect leaves(tab).count(is_green) >= 5 and leaves(tab).count(is_blue) == 0

  tap(tab, over_tree)
  draw_after(tab, 3s)
  expect is_blue(color_at(tab, under_lip))

  // The stroke drags the red strand out over the bare wall.
  point_at(tab, vec2(-10, 48))
  tab.pointer_down()
  for k in 1..=6 {
    wait(100ms)
    point_at(tab, vec2(-10 - F32(k) * 3, 48))
  }

  draw_after(tab, 1s)
  expect colors_along(tab, vec2(-19, 42), vec2(-19, 58), 24)
    .any(color => is_red(color) and color.r > 180)
  expect leaves(tab).count(color => color.b > 130) >= 9
}

test "paint outlasts a lost GPU, and the buttons and keys work" {
  set_time_limit(1200s)
  tab = open_world()
  expect tab.is_visible("0 grains borrowed") and tab.attribute("Daydream", "aria-pressed") == "true"

  // The daydream's pot gets four hues at 60 grains a second, for about two seconds.
  wait(16s)
  expect 300 < borrowed(tab) < 800

  before_loss = borrowed(tab)
  tab.lose_gpu(missing_for: 3s)
  wait(2500ms)
  expect tab.is_visible("This page needs WebGPU.")
  wait(3s)
  before_seed = borrowed(tab)
  expect before_seed > max(before_loss, 500)

  tab.click("New seed")
  draw_after(tab, 0s)
  expect before_seed <= borrowed(tab) < before_seed + 100
  expect is_white(color_at(tab, vec2(-20, 20)))
  expect tab.is_visible("Seed 2") and grass(tab).count(is_green) == 0

  tab.click("Pour it all back")
  draw_after(tab, 9s)
  expect borrowed(tab) == 0 and tab.attribute("Daydream", "aria-pressed") == "false"
  expect grass(tab).count(is_green) >= 8
  expect leaves(tab).count(color => color.r > color.g + 30) >= 9  // This seed has a cherry there.

  tab.click("Help")
  expect tab.is_visible("Drag through the light to stir it.") and tab.is_visible("Tip or turn it")
  expect tab.bounding_box(css("dialog h2")).y > 0  // It's too long for this window, and scrolls.
  tab.click("Back to the garden")

  // The keys slide the last pot along the wall into the stream.
  for _ in Glass.all { tab.press("n") }
  for _ in 0..8 { tab.press("left") }
  for _ in 0..4 { tab.press("down") }
  wait(2s)
  expect borrowed(tab) > 100
}

test "the garden is still there when its GPU was lost and found while the tab was hidden" {
  set_time_limit(1200s)
  tab = open_world()
  drag(tab, Glass.first_pot.home, under_blue)
  wait(1s)
  before = borrowed(tab)

  tab.hide()
  tab.lose_gpu(missing_for: 1s)
  wait(5s)
  tab.show()
  draw_after(tab, 200ms)
  expect borrowed(tab) > before > 0 and grass(tab).count(is_green) >= 8
}

fn set_shown(tab: BrowserTab, is_shown: Bool) {
  if is_shown { tab.show() } else { tab.hide() }
}

test "the world goes on after a lost GPU, whichever parts of that the tab was shown for" {
  set_time_limit(1200s)
  tab = open_world()
  drag(tab, Glass.first_pot.home, under_blue)
  wait(1s)
  for missing_for in [0s, 3s] {
    for sees_loss in [true, false] {
      for sees_return in [true, false] {
        before = borrowed(tab)
        set_shown(tab, sees_loss)
        tab.lose_gpu(missing_for: missing_for)
        wait(1s)
        set_shown(tab, sees_return)
        wait(missing_for + 1100ms)
        tab.show()
        wait(200ms)
        expect borrowed(tab) > before
      }
    }
  }
}

test "a pot that's let go while the GPU is away doesn't follow the pointer" {
  set_time_limit(1200s)
  tab = open_world()
  point_at(tab, Glass.first_pot.home)
  tab.pointer_down()
  wait(100ms)
  tab.lose_gpu(missing_for: 1s)
  tab.pointer_up()
  wait(2500ms)

  point_at(tab, under_blue)
  wait(1s)
  expect borrowed(tab) == 0
}

type Interruption = lost_gpu | hidden_tab | help | new_seed

fn lift_during(tab: BrowserTab, interruption: Interruption) {
  match interruption {
    :lost_gpu => tab.lose_gpu(missing_for: 0s)
    :hidden_tab => tab.hide()
    :help => tab.press_in("Help", "enter")
    :new_seed => tab.press_in("New seed", "enter")
  }

  wait(100ms)
  tab.show()
  tab.pointer_up()
  match interruption {
    :lost_gpu => wait(2100ms)
    :help => tab.press("escape")
    :hidden_tab | :new_seed => {}
  }
}

test "whatever interrupts a drag, nothing is held once the pointer is up" {
  set_time_limit(1200s)
  tab = open_world()
  (throat, bare_wall, holding) = (Glass.funnel.home, vec2(25, 30), css("canvas.can-grab"))
  for interruption in Interruption.all {
    point_at(tab, throat)
    tab.pointer_down()
    point_at(tab, throat + vec2(3, 0))
    point_at(tab, throat)
    wait(100ms)
    expect tab.count(holding) == 1

    lift_during(tab, interruption)
    point_at(tab, bare_wall)
    wait(100ms)
    expect tab.count(holding) == 0
  }
}

test "the light can be stirred with the keyboard alone" {
  set_time_limit(1200s)
  tab = open_world()

  // The last pot goes beside the stream, where it catches nothing until the light is stirred.
  for _ in Glass.all { tab.press("n") }
  for _ in 0..3 { tab.press("left") }
  for _ in 0..4 { tab.press("down") }
  wait(1s)
  expect borrowed(tab) == 0

  tab.press("s")
  wait(3s)
  expect borrowed(tab) > 0
}

// The first pot has so many seconds' blue, and is set aside.
fn collect_blue(tab: BrowserTab, time: Duration) {
  drag(tab, Glass.first_pot.home, under_blue)
  wait(time)
  drag(tab, under_blue, vec2(31, 66))
  wait(1s)
}

const line_start: shading.Vec2 = vec2(0, 22)
const line_end: shading.Vec2 = vec2(25, 22)

// Places along that line, just below its shine.
fn line(tab: BrowserTab) -> List<TestColor> { colors_along(tab, vec2(1, 22.3), vec2(24, 22.3), 16) }

fn are_alike(some_colors: [TestColor], others: [TestColor], slack: Int) -> Bool {
  List.filled_by(others.size, k => (some_colors[k], others[k])).all(((one, other)) => {
    max((one.r - other.r).abs(), max((one.g - other.g).abs(), (one.b - other.b).abs())) <= slack
  })
}

test "a blue line is three units wide, glows the same at night, and lights no plant" {
  set_time_limit(1200s)
  tab = open_world()
  collect_blue(tab, 10s)
  tab.click("Brush")
  drag(tab, line_start, line_end)
  drag(tab, vec2(27, 3), vec2(27, 18))
  draw_after(tab, 6s)
  at_noon = line(tab)
  expect at_noon.all(color => is_blue(color) and color.b > 220)
  across = colors_along(tab, vec2(12, 18), vec2(12, 26), 33)
  expect 10 <= across.count(color => color.b > 110) <= 14

  // The second stroke starts at the top of the wall.
  expect color_at(tab, vec2(27, 15.6)).r < 90
  expect are_alike([color_at(tab, vec2(27, 14.2))], [color_at(tab, vec2(24, 14.2))], 12)

  // A third runs behind a tree and the flowers.
  drag(tab, vec2(-40, 54), vec2(-62, 54))
  drag(tab, vec2(-10, 82), vec2(-50, 82))
  drag(tab, Glass.second_pot.home, vec2(stage.stream_x, 21))
  draw_after(tab, 17s)
  expect tab.is_visible("Night. The whole afternoon is somewhere else.")

  // The line has no red of its own. At noon, a trace comes from the haze of the sky beside it.
  expect at_noon.all(color => color.r <= 4)
  expect are_alike(line(tab), at_noon.map(color => TestColor { ..color, r: 0 }), 2)
  expect leaves(tab).count(is_black) >= 9 and grass(tab).count(is_black) >= 10
}

test "red, green and blue lines add up, and outlast a new seed, a resize and a lost GPU" {
  set_time_limit(1200s)
  tab = open_world()
  for (glass, to) in [
    (Glass.first_pot, under_blue),
    (Glass.second_pot, under_green),
    (Glass.third_pot, under_red),
  ] {
    drag(tab, glass.home, to)
  }

  wait(4s)
  tab.click("Brush")
  for (pot, start) in [(under_red, F32(0)), (under_green, F32(8)), (under_blue, F32(16))] {
    tap(tab, pot)
    drag(tab, vec2(start, 22), line_end)
  }

  draw_after(tab, 0s)
  before = line(tab)
  expect before[..3].all(color => is_red(color) and not is_gold(color))
  expect before[6..9].all(color => min(color.r, color.g) > 200 and color.b < 100)
  expect before[12..].all(is_white)

  tab.click("New seed")
  tab.resize(400, 400)
  wait(100ms)
  tab.resize(624, 416)
  tab.lose_gpu(missing_for: 0s)
  draw_after(tab, 2500ms)
  expect are_alike(line(tab), before, 2)
}

// Whether a dashed ring crosses the wall to the right of a pot.
fn is_marked(tab: BrowserTab, pot: shading.Vec2) -> Bool {
  List
    .filled_by(9, k => pot + shading.direction(F32(k) * 0.08 - 0.9) * 9)
    .any(at => is_pale(color_at(tab, at)))
}

test "the page marks the brush's pot, counts its paint, says when it's dry, and sponges by key" {
  set_time_limit(1200s)
  tab = open_world()
  (blue_pot, empty_pot) = (vec2(31, 66), vec2(-32, 40))
  drag(tab, Glass.second_pot.home, empty_pot)
  collect_blue(tab, 3s)
  total = borrowed(tab)
  expect tab.count(css(".on-wall")) == 0
  expect tab.is_visible("Carry a pot over a tree and tap it, or take up the brush.")

  tab.click("Brush")
  drag(tab, line_start, line_end)
  draw_after(tab, 0s)
  expect tab.attribute("Brush", "aria-pressed") == "true"
    and is_marked(tab, blue_pot)
    and not is_marked(tab, empty_pot)
  expect on_wall(tab) == 530 and in_pot(tab) == total - 530 and borrowed(tab) == total
  expect tab.is_visible("Drag on the wall to paint. Tap a pot to choose it.")

  drag(tab, vec2(0, 18), vec2(25, 18))
  wait(100ms)
  expect on_wall(tab) == total and in_pot(tab) == 0
  expect tab.is_visible("The pot is dry. Fill it, or tap another.")

  // The sponge starts where the brush left off, at the end of the lines.
  tab.press("w")
  tab.press("d")
  for _ in 0..5 { tab.press("left") }
  draw_after(tab, 3s)
  expect tab.attribute("Brush", "aria-pressed") == "false"
    and tab.attribute("Sponge", "aria-pressed") == "true"
  expect line(tab)[..5].all(is_blue)
    and not line(tab)[8..].any(is_blue)
    and not is_marked(tab, blue_pot)
  expect 0 < on_wall(tab) < total and tab.is_visible("Rub the paint to wash it off the wall.")

  tab.click("Pour it all back")
  wait(5s)
  expect tab.attribute("Sponge", "aria-pressed") == "false" and tab.is_visible("0 grains borrowed")
  tab.click("Help")
  expect tab.is_visible("Take up the sponge, and rub the paint to let it run down again.")
  expect tab.is_visible("Press the tool to the wall, or lift it")
}

test "the hint goes from collecting blue, to a stroke that ran dry, to washing the wall" {
  set_time_limit(1200s)
  tab = open_world()
  expect tab.is_visible("Drag a pot under the blue.")

  // The pot stays under the blue, so it has refilled a little by the time that the hint is read.
  drag(tab, Glass.first_pot.home, under_blue)
  wait(2s)
  tab.click("Brush")
  drag(tab, line_start, vec2(30, 22))
  wait(1s)
  expect tab.is_visible("The pot ran dry, so the stroke stopped. Start another.")

  drag(tab, under_blue, vec2(31, 66))
  wait(1s)
  drag(tab, line_start, line_end)
  tab.click("Brush")
  wait(100ms)
  expect tab.is_visible("The sponge washes the wall.")
}

// The brush is in hand, with paint to spare.
fn open_with_brush_on_phone() -> BrowserTab {
  tab = open_on_phone()
  swipe(tab, Glass.first_pot.home, under_blue)
  wait(3s)
  swipe(tab, under_blue, vec2(31, 66))
  tab.tap("Brush")
  tab
}

test "on a phone every button is in view, and a finger collects, paints and sponges" {
  set_time_limit(1200s)
  tab = open_with_brush_on_phone()
  swipe(tab, line_start, line_end)
  draw_after(tab, 200ms)
  expect 500 <= on_wall(tab) <= 560 and is_blue(color_at(tab, vec2(12, 22.3)))

  // The sun's whole disc shows, with sky to its left, and its stream doesn't poke out behind it.
  expect is_white(color_at(tab, vec2(-49, 5))) and is_white(color_at(tab, vec2(-53, 9)))
  expect color_at(tab, vec2(-56, 9)).r < 240

  buttons = tab.bounding_boxes(css("footer button"))
  expect buttons.size == 7
  for k, box in buttons {
    expect 0 <= box.x
      and box.x + box.width <= 390
      and box.y + box.height <= 844
      and box.height >= 40
    expect not buttons[..k].any(other => other.overlaps(box))
  }

  tab.tap("Sponge")
  swipe(tab, line_end, line_start)
  wait(200ms)
  expect on_wall(tab) == 0 and tab.bounding_boxes(css("footer button")) == buttons
}

test "a pot that's parked in the sky keeps its blue while the phone is turned, and comes back" {
  set_time_limit(1200s)
  tab = open_on_phone()
  parked = vec2(-50, -30)
  swipe(tab, Glass.first_pot.home, under_blue)
  wait(3s)
  swipe(tab, under_blue, parked)
  wait(1s)
  before = borrowed(tab)

  tab.resize(844, 390)
  draw_after(tab, 3s)
  expect_canvas_of(tab, 844, 390)
  in_belly = color_at(tab, vec2(-74, 13))
  expect borrowed(tab) == before > 500 and is_blue(in_belly) and in_belly.r < 60

  tab.resize(390, 844)
  draw_after(tab, 100ms)
  in_place = color_at(tab, parked + vec2(0, 4))
  expect borrowed(tab) == before and is_blue(in_place) and in_place.r < 60
}

test "at 700 by 1000 on a sharp screen, the first pot is picked up where it's drawn" {
  set_time_limit(1200s)
  tab = open_world()
  tab.resize(700, 1000, pixel_ratio: 2.0)
  tab.click("Daydream")
  wait(100ms)
  tab.point_at(css("canvas"), 464.0, 279.0)
  tab.pointer_down()
  tab.point_at(css("canvas"), 437.0, 556.0)
  tab.pointer_up()
  wait(4s)
  expect borrowed(tab) > 800

  tab.click("Brush")
  expect_dab_under_pointer(tab)
}

test "a pot is carried to the blue in large windows that are just about narrow" {
  set_time_limit(1200s)
  tab = open_world()
  tab.click("Daydream")
  for (width, height, pixel_ratio) in [
    (699, 1000, 2.0),
    (701, 1000, 2.0),
    (840, 1200, 2.0),
    (665, 950, 1.5),
    (630, 900, 1.25),
    (1400, 2000, 1.0),
  ] {
    tab.resize(width, height, pixel_ratio: pixel_ratio)
    wait(500ms)
    before = borrowed(tab)
    drag(tab, Glass.first_pot.home, under_blue)
    wait(4s)
    expect borrowed(tab) > before + 800
    drag(tab, under_blue, Glass.first_pot.home)
  }
}

// Dabs the wall above the rainbow, and looks for the dab there in the picture. This knows nothing
// of how the page fits the world to a window.
fn expect_dab_under_pointer(tab: BrowserTab) {
  box = tab.bounding_box(css("canvas"))
  (x, y) = (box.width * 0.63, box.height * 0.41)
  tab.point_at(css("canvas"), x, y)
  tab.pointer_down()
  tab.pointer_up()
  draw_after(tab, 0s)
  dab = tab.color_at(css("canvas"), x, y)
  expect on_wall(tab) == 60 and is_blue(dab) and dab.b > 220 and dab.r < 30
  tab.press("ctrl+z")
}

// These are small, so that they're quick to draw. The layout changes at a shape of 7 by 10.
test "a dab appears under the pointer, whatever the window's shape and its pixel ratio" {
  set_time_limit(1200s)
  tab = open_world()
  collect_blue(tab, 1s)
  tab.click("Brush")
  for (width, height) in [(209, 300), (210, 300), (211, 301), (212, 303), (320, 300)] {
    for pixel_ratio in [0.67, 0.9, 1.0, 1.25] {
      tab.resize(width, height, pixel_ratio: pixel_ratio)
      wait(100ms)
      expect_dab_under_pointer(tab)
    }
  }
}

test "the wheel leaves alone a prism that a resize has taken from under the pointer" {
  set_time_limit(1200s)
  tab = open_world()
  point_at(tab, Glass.first_prism.home)
  tab.resize(1200, 416)
  wait(100ms)

  // Turning a prism would end the daydream.
  tab.scroll_by(css("canvas"), 0.0, 100.0)
  wait(100ms)
  expect tab.attribute("Daydream", "aria-pressed") == "true"

  // The wheel is turned over the middle of the canvas, so the prism is put there.
  drag(tab, Glass.first_prism.home, vec2(0, stage.height / 2))
  wait(500ms)
  tab.click("Daydream")
  wait(50ms)
  tab.scroll_by(css("canvas"), 0.0, 100.0)
  wait(100ms)
  expect tab.attribute("Daydream", "aria-pressed") == "false"
}

test "the daisies blush when the red lands on them, while the sky stays at noon" {
  set_time_limit(1200s)
  tab = open_world()
  draw_after(tab, 0s)

  // There's a daisy here, between the red strand and the scarlet one.
  petals = (vec2(-11.9, 78.4), vec2(-11.6, 80))
  expect colors_along(tab, petals.0, petals.1, 8).count(is_pale) >= 2

  drag(tab, Glass.funnel.home, vec2(52, 12))
  draw_after(tab, 5s)
  blushing = colors_along(tab, petals.0, petals.1, 8)
  expect blushing.count(is_pale) == 0
    and blushing.count(color => is_red(color) and not is_gold(color)) >= 2
  expect tab.is_visible("Noon. The garden has every colour.") and is_blue(sky(tab))
}

test "holding a tool's key down only works it once" {
  set_time_limit(1200s)
  tab = open_world()
  collect_blue(tab, 1s)
  for name in ["b", "d"] {
    tab.key_down(name)
    for _ in 0..3 { tab.key_repeat(name) }
    tab.key_up(name)
  }

  for _ in 0..2 { tab.press("right") }
  tab.press("d")
  wait(100ms)
  expect on_wall(tab) == 4 * 20 + 30
}

test "Undo clears a line from the picture, even after a new seed, a resize and a lost GPU" {
  set_time_limit(1200s)
  tab = open_world()
  tab.press("ctrl+z")
  wait(100ms)
  expect tab.is_disabled("Undo") and tab.attribute("Daydream", "aria-pressed") == "true"

  collect_blue(tab, 3s)
  total = borrowed(tab)
  tab.click("Brush")
  drag(tab, line_start, line_end)
  drag(tab, vec2(24, 32), vec2(24, 50))
  draw_after(tab, 0s)
  expect line(tab).all(is_blue) and is_blue(color_at(tab, vec2(24.3, 34)))
  expect tab.is_visible("The pot is dry. Fill it, or tap another.") and not tab.is_disabled("Undo")

  tab.click("Undo")
  draw_after(tab, 0s)
  expect line(tab).all(is_blue) and not is_blue(color_at(tab, vec2(24.3, 34)))
  expect on_wall(tab) == 530 and borrowed(tab) == total
  expect tab.is_visible("Drag on the wall to paint. Tap a pot to choose it.")

  tab.click("New seed")
  tab.resize(400, 400)
  wait(100ms)
  tab.resize(624, 416)
  tab.lose_gpu(missing_for: 0s)
  draw_after(tab, 2500ms)
  expect line(tab).all(is_blue)
  tab.click("Undo")
  draw_after(tab, 0s)
  expect not line(tab).any(is_blue) and tab.is_disabled("Undo")
  expect on_wall(tab) == 0 and in_pot(tab) == total and borrowed(tab) == total

  // The button had the focus when it was dimmed, and the keys still work.
  tab.press("w")
  wait(100ms)
  expect tab.attribute("Sponge", "aria-pressed") == "true"
  tab.click("Help")
  expect tab.is_visible(
    "Undo puts your last stroke's paint back in its pot. It can go back 20 strokes."
  )
  expect tab.is_visible("Undo the last stroke")
}

test "Ctrl+Z or Cmd+Z takes back one stroke, even if it's held down or the pointer is" {
  set_time_limit(1200s)
  tab = open_world()
  collect_blue(tab, 3s)
  tab.click("Brush")
  for x in [F32(0), 5, 10] { tap(tab, vec2(x, 22)) }
  point_at(tab, vec2(0, 32))
  tab.pointer_down()
  point_at(tab, vec2(10, 32))
  wait(100ms)
  expect on_wall(tab) == 180 + 215

  tab.press("ctrl+z")
  point_at(tab, vec2(20, 32))
  tab.pointer_up()
  for name in ["z", "ctrl+shift+z"] { tab.press(name) }
  wait(100ms)
  expect on_wall(tab) == 180

  for name in ["ctrl", "z"] { tab.key_down(name) }
  for _ in 0..3 { tab.key_repeat("z") }
  for name in ["z", "ctrl"] { tab.key_up(name) }
  wait(100ms)
  expect on_wall(tab) == 120
  tab.press("meta+z")
  wait(100ms)
  expect on_wall(tab) == 60
}

test "on a phone a tap on Undo clears a line, and every button is below the wall" {
  set_time_limit(1200s)
  tab = open_with_brush_on_phone()
  swipe(tab, line_start, line_end)
  wait(200ms)
  expect on_wall(tab) > 500

  tab.tap("Undo")
  draw_after(tab, 100ms)
  expect on_wall(tab) == 0 and not is_blue(color_at(tab, vec2(12, 22.3)))
  ground = pixel_of(tab, vec2(0, stage.ground_y)).1
  expect tab.bounding_boxes(css("footer button")).all(box => box.y > ground)
}

test "a second finger or a mouse on Undo takes back just the stroke that a finger is drawing" {
  set_time_limit(1200s)
  tab = open_with_brush_on_phone()
  for x in [F32(0), 5, 10] { swipe(tab, vec2(x, 22), vec2(x, 22)) }
  for by_mouse in [true, false] {
    tab.finger_down(css("canvas"), 200.0, 410.0)
    tab.finger_move(css("canvas"), 230.0, 410.0)
    wait(100ms)
    expect on_wall(tab) > 300

    if by_mouse {
      tab.click("Undo")
    } else {
      tab.finger_down("Undo", 20.0, 20.0, finger: 2)
      tab.finger_up(finger: 2)
    }

    tab.finger_move(css("canvas"), 260.0, 410.0)
    tab.finger_up()
    wait(100ms)
    expect on_wall(tab) == 180
  }

  tab.press_in("Undo", "enter")
  wait(100ms)
  expect on_wall(tab) == 120
  tab.tap("Undo")
  wait(100ms)
  expect on_wall(tab) == 60
}

test "a second finger undoes nothing if it slides off Undo, and one stroke whichever lifts first" {
  set_time_limit(1200s)
  tab = open_with_brush_on_phone()
  for k in 0..6 { swipe(tab, vec2(F32(k) * 4, 22), vec2(F32(k) * 4, 22)) }
  tab.finger_down(css("canvas"), 200.0, 100.0)
  tab.finger_down("Undo", 20.0, 20.0, finger: 2)
  tab.finger_move("Undo", 20.0, -200.0, finger: 2)
  for finger in [2, 1] { tab.finger_up(finger: finger) }
  wait(100ms)
  expect on_wall(tab) == 360

  for order in [[1, 2], [2, 1]] {
    tab.finger_down(css("canvas"), 200.0, 410.0)
    tab.finger_move(css("canvas"), 230.0, 410.0)
    wait(100ms)
    expect on_wall(tab) > 500

    tab.finger_down("Undo", 20.0, 20.0, finger: 2)
    for finger in order { tab.finger_up(finger: finger) }
    wait(100ms)
    expect on_wall(tab) == 360
  }
}

// Places that a finger can be, in pixels from the Undo button's top left corner on a phone.
table FingerPlace | x: F64 | y: F64 | is_on_undo: Bool {
  undo_left       | 15     | 20     | true
  undo_right      | 70     | 20     | true
  just_above      | 40     | -4     | false
  next_button     | -45    | 20     | false
  sky             | 0      | -650   | false
}

// These aim through the whole page, since a place may be outside Undo, or Undo dimmed.
fn put_finger(tab: BrowserTab, place: FingerPlace, finger: Int = 1) {
  undo = tab.bounding_box("Undo")
  tab.finger_down(css("body"), undo.x + place.x, undo.y + place.y, finger: finger)
}

fn slide_finger(tab: BrowserTab, place: FingerPlace, finger: Int = 1) {
  tab.finger_move("Undo", place.x, place.y, finger: finger)
}

// Fills the wall up to eight dabs, well away from the fingers, and leaves no brush in hand.
fn top_up_dabs(tab: BrowserTab) {
  missing = 8 - on_wall(tab) / 60
  tab.press("b")
  for _ in 0..missing { swipe(tab, vec2(-45, 45), vec2(-45, 45)) }
  tab.press("b")
}

test "a finger undoes one stroke just if it goes down and lifts on Undo, whatever the others do" {
  set_time_limit(1200s)
  tab = open_with_brush_on_phone()
  swipe(tab, vec2(-45, 45), vec2(-45, 45))
  tab.press("b")
  wait(50ms)
  var rng = random.new(1), taps = 0
  for _ in 0..12 {
    top_up_dabs(tab)

    // Each finger that's down has the places where it started and where it is.
    var dabs = 8, down = Map<Int, (FingerPlace, FingerPlace)>()
    for turn in 0..18 {
      (finger, place) = (turn % 3 + 1, FingerPlace.all[max(rng.below(7) - 2, 0)])
      is_last_turn = turn >= 15
      match down.get(finger) {
        some((start, now)) if is_last_turn or rng.below(2) == 0 => {
          tab.finger_up(finger: finger)
          if start.is_on_undo and now.is_on_undo { dabs -= 1 }
          _ = down.swap_remove(finger)
          wait(50ms)
          expect on_wall(tab) == dabs * 60
        }
        some((start, _)) => {
          slide_finger(tab, place, finger: finger)
          down[finger] = (start, place)
        }
        none => if not is_last_turn and rng.below(3) > 0 {
          put_finger(tab, place, finger: finger)
          down[finger] = (place, place)
        }
      }
    }

    taps += 8 - dabs
  }

  expect taps >= 10
}

test "one finger on Undo may wander or be interrupted, and may land before there's a stroke" {
  set_time_limit(1200s)
  tab = open_with_brush_on_phone()
  wait(50ms)
  put_finger(tab, :undo_left, finger: 2)
  swipe(tab, line_start, line_end)
  wait(100ms)
  expect on_wall(tab) > 500
  tab.finger_up(finger: 2)
  wait(100ms)
  expect on_wall(tab) == 0

  for _ in 0..8 { swipe(tab, line_start, line_start) }
  var dabs = 8
  for path in [List<FingerPlace>(), [:undo_right], [:sky], [:sky, :undo_right], [:just_above]] {
    wait(50ms)
    put_finger(tab, :undo_left)
    for place in path { slide_finger(tab, place) }
    tab.finger_up()
    if path.last()?.is_on_undo != false { dabs -= 1 }
    wait(50ms)
    expect on_wall(tab) == dabs * 60
  }

  // A browser may click a button that a finger only came near.
  put_finger(tab, :just_above)
  tab.finger_up()
  put_finger(tab, :undo_left)
  tab.cancel_touch()
  wait(100ms)
  expect on_wall(tab) == dabs * 60
  tab.click("Undo")
  wait(100ms)
  expect on_wall(tab) == (dabs - 1) * 60
}
