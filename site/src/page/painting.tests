// The brush and the sponge, and what the page says of them.
import shading { Vec2, vec2 }
import test_tabs { BrowserTab, TestColor, css, wait }
import ../glass/set { Glass, under_blue, under_green, under_red }
import ../stage
import ./viewer {
  borrowed, collect_blue, color_at, colors_along, drag, draw_after, grass, in_pot, is_black,
  is_blue, is_gold, is_pale, is_red, is_white, leaves, line, line_end, line_start, on_wall,
  open_with_brush_on_phone, open_world, swipe, tap,
}

with test_tabs

fn are_alike(some_colors: [TestColor], others: [TestColor], slack: Int) -> Bool {
  List.filled_by(others.size, k => (some_colors[k], others[k])).all(((one, other)) => {
    max((one.r - other.r).abs(), max((one.g - other.g).abs(), (one.b - other.b).abs())) <= slack
  })
}

// Whether a dashed ring crosses the wall to the right of a pot.
fn is_marked(tab: BrowserTab, pot: Vec2) -> Bool {
  List
    .filled_by(9, k => pot + shading.direction(F32(k) * 0.08 - 0.9) * 9)
    .any(at => is_pale(color_at(tab, at)))
}

test "a blue line is three units wide, glows the same at night, and lights no plant" {
  set_time_limit(1200s)
  tab = open_world()
  collect_blue(tab, 10s)
  tab.click("Brush")
  drag(tab, line_start, line_end)
  drag(tab, vec2(27, 3), vec2(27, 18))
  draw_after(tab, 6s)
  at_noon = line(tab)
  expect at_noon.all(color => is_blue(color) and color.b > 220)
  across = colors_along(tab, vec2(12, 18), vec2(12, 26), 33)
  expect 10 <= across.count(color => color.b > 110) <= 14

  // The second stroke starts at the top of the wall.
  expect color_at(tab, vec2(27, 15.6)).r < 90
  expect are_alike([color_at(tab, vec2(27, 14.2))], [color_at(tab, vec2(24, 14.2))], 12)

  // A third runs behind a tree and the flowers.
  drag(tab, vec2(-40, 54), vec2(-62, 54))
  drag(tab, vec2(-10, 82), vec2(-50, 82))
  drag(tab, Glass.second_pot.home, vec2(stage.stream_x, 21))
  draw_after(tab, 17s)
  expect tab.is_visible("Night. The whole afternoon is somewhere else.")

  // The line has no red of its own. At noon, a trace comes from the haze of the sky beside it.
  expect at_noon.all(color => color.r <= 4)
  expect are_alike(line(tab), at_noon.map(color => TestColor { ..color, r: 0 }), 2)
  expect leaves(tab).count(is_black) >= 9 and grass(tab).count(is_black) >= 10
}

test "red, green and blue lines add up, and outlast a new seed, a resize and a lost GPU" {
  set_time_limit(1200s)
  tab = open_world()
  for (glass, to) in [
    (Glass.first_pot, under_blue),
    (Glass.second_pot, under_green),
    (Glass.third_pot, under_red),
  ] {
    drag(tab, glass.home, to)
  }

  wait(4s)
  tab.click("Brush")
  for (pot, start) in [(under_red, F32(0)), (under_green, F32(8)), (under_blue, F32(16))] {
    tap(tab, pot)
    drag(tab, vec2(start, 22), line_end)
  }

  draw_after(tab, 0s)
  before = line(tab)
  expect before[..3].all(color => is_red(color) and not is_gold(color))
  expect before[6..9].all(color => min(color.r, color.g) > 200 and color.b < 100)
  expect before[12..].all(is_white)

  tab.click("New seed")
  tab.resize(400, 400)
  wait(100ms)
  tab.resize(624, 416)
  tab.lose_gpu(missing_for: 0s)
  draw_after(tab, 2500ms)
  expect are_alike(line(tab), before, 2)
}

test "the page marks the brush's pot, counts its paint, says when it's dry, and sponges by key" {
  set_time_limit(1200s)
  tab = open_world()
  (blue_pot, empty_pot) = (vec2(31, 66), vec2(-32, 40))
  drag(tab, Glass.second_pot.home, empty_pot)
  collect_blue(tab, 3s)
  total = borrowed(tab)
  expect tab.count(css(".on-wall")) == 0
  expect tab.is_visible("Carry a pot over a tree and tap it, or take up the brush.")

  tab.click("Brush")
  drag(tab, line_start, line_end)
  draw_after(tab, 0s)
  expect tab.attribute("Brush", "aria-pressed") == "true"
    and is_marked(tab, blue_pot)
    and not is_marked(tab, empty_pot)
  expect on_wall(tab) == 530 and in_pot(tab) == total - 530 and borrowed(tab) == total
  expect tab.is_visible("Drag on the wall to paint. Tap a pot to choose it.")

  drag(tab, vec2(0, 18), vec2(25, 18))
  wait(100ms)
  expect on_wall(tab) == total and in_pot(tab) == 0
  expect tab.is_visible("The pot is dry. Fill it, or tap another.")

  // The sponge starts where the brush left off, at the end of the lines.
  tab.press("w")
  tab.press("d")
  for _ in 0..5 { tab.press("left") }
  draw_after(tab, 3s)
  expect tab.attribute("Brush", "aria-pressed") == "false"
    and tab.attribute("Sponge", "aria-pressed") == "true"
  expect line(tab)[..5].all(is_blue)
    and not line(tab)[8..].any(is_blue)
    and not is_marked(tab, blue_pot)
  expect 0 < on_wall(tab) < total and tab.is_visible("Rub the paint to wash it off the wall.")

  tab.click("Pour it all back")
  wait(5s)
  expect tab.attribute("Sponge", "aria-pressed") == "false" and tab.is_visible("0 grains borrowed")
  tab.click("Help")
  expect tab.is_visible("Take up the sponge, and rub the paint to let it run down again.")
  expect tab.is_visible("Press the tool to the wall, or lift it")
}

test "the hint goes from collecting blue, to a stroke that ran dry, to washing the wall" {
  set_time_limit(1200s)
  tab = open_world()
  expect tab.is_visible("Drag a pot under the blue.")

  // The pot stays under the blue, so it has refilled a little by the time that the hint is read.
  drag(tab, Glass.first_pot.home, under_blue)
  wait(2s)
  tab.click("Brush")
  drag(tab, line_start, vec2(30, 22))
  wait(1s)
  expect tab.is_visible("The pot ran dry, so the stroke stopped. Start another.")

  drag(tab, under_blue, vec2(31, 66))
  wait(1s)
  drag(tab, line_start, line_end)
  tab.click("Brush")
  wait(100ms)
  expect tab.is_visible("The sponge washes the wall.")
}

test "on a phone every button is in view, and a finger collects, paints and sponges" {
  set_time_limit(1200s)
  tab = open_with_brush_on_phone()
  swipe(tab, line_start, line_end)
  draw_after(tab, 200ms)
  expect 500 <= on_wall(tab) <= 560 and is_blue(color_at(tab, vec2(12, 22.3)))

  // The sun's whole disc shows, with sky to its left, and its stream doesn't poke out behind it.
  expect is_white(color_at(tab, vec2(-49, 5))) and is_white(color_at(tab, vec2(-53, 9)))
  expect color_at(tab, vec2(-56, 9)).r < 240

  buttons = tab.bounding_boxes(css("footer button"))
  expect buttons.size == 7
  for k, box in buttons {
    expect 0 <= box.x
      and box.x + box.width <= 390
      and box.y + box.height <= 844
      and box.height >= 40
    expect not buttons[..k].any(other => other.overlaps(box))
  }

  tab.tap("Sponge")
  swipe(tab, line_end, line_start)
  wait(200ms)
  expect on_wall(tab) == 0 and tab.bounding_boxes(css("footer button")) == buttons
}
