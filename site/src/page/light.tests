// How the light and the garden look, as colours are taken and given back.
import shading { vec2 }
import test_tabs { BrowserTab, TestColor, wait }
import ../glass/set { Glass, under_blue, under_green, under_red }
import ../stage
import ../world { World }
import ./viewer {
  borrowed, color_at, colors_along, drag, draw_after, grass, is_black, is_blue, is_gold, is_green,
  is_pale, is_red, is_white, leaves, open_world, point_at, sky, tap,
}

with test_tabs

fn border(tab: BrowserTab) -> List<TestColor> { colors_along(tab, vec2(-70, 76), vec2(70, 76), 60) }
fn rope(tab: BrowserTab) -> List<TestColor> { colors_along(tab, vec2(2, 74), vec2(6, 74), 5) }

fn soil(tab: BrowserTab, y: F32) -> List<TestColor> {
  colors_along(tab, vec2(-20, y), vec2(28, y), 40)
}

// A line across the tree on the right, or on the left if `side` is -1.
fn across_tree(tab: BrowserTab, side: F32, y: F32) -> List<TestColor> {
  colors_along(tab, vec2(44 * side, y), vec2(66 * side, y), 20)
}

test "taking blue, green and red makes gold, sunset and night, and then one tree gets the blue" {
  set_time_limit(1200s)
  tab = open_world()
  draw_after(tab, 0s)
  expect tab.is_visible("Noon. The garden has every colour.") and is_blue(sky(tab))

  // White light is combed into a rainbow, gathered into white again, and marbled by the soil.
  expect is_white(color_at(tab, stage.sun - vec2(4, 0)))
  expect is_white(color_at(tab, vec2(-20, 20))) and not is_white(color_at(tab, vec2(-30, 25)))
  expect is_red(color_at(tab, vec2(-15.6, 38)))
  expect is_green(color_at(tab, vec2(-4, 38.5)))
  expect is_blue(color_at(tab, vec2(-2, 32.5)))
  expect rope(tab).any(is_white)
  marbled = soil(tab, 93)
  expect marbled.any(is_red) and marbled.any(is_green) and marbled.any(is_blue)
  before = border(tab)
  expect before.count(is_blue) >= 6 and before.count(is_red) >= 2 and before.count(is_green) >= 6

  // The edges of a spare prism, a pot and the funnel catch the light.
  for edge in [vec2(-73.8, 33.4), vec2(13.4, 9), vec2(-18, 62.6)] {
    expect colors_along(tab, edge - 0.8, edge + 0.8, 9).any(is_pale)
  }

  expect colors_along(tab, vec2(30, 22), vec2(35, 22), 6).any(is_green)  // This is the ivy.
  blue_butterflies = World(1).swarm.filter(butterfly => butterfly.pigment.b > 1)
  expect blue_butterflies.count(
    butterfly => colors_along(tab, butterfly.at - 1, butterfly.at + 1, 7).any(is_blue)
  ) >= 4

  // The cornflowers go out, and the poppies don't.
  drag(tab, Glass.first_pot.home, under_blue)
  draw_after(tab, 10s)
  expect tab.is_visible("A golden afternoon. The cornflowers are going black.")
  expect is_gold(sky(tab)) and rope(tab).any(is_gold)

  // An empty prism and an empty pot each have a dark edge and a bright one against the gold.
  for edge in [vec2(-73.8, 33.4), vec2(13.4, 9)] {
    levels = colors_along(tab, edge - 1, edge + 1, 13).map(color => color.r + color.g + color.b)
    expect levels.any(level => level < 270) and levels.any(level => level > 450)
  }

  after = border(tab)
  expect after.count(is_blue) == 0 and after.count(is_red) >= 2
  expect after.count(is_black) >= before.count(is_black) + 6

  drag(tab, Glass.second_pot.home, under_green)
  draw_after(tab, 8s)
  expect tab.is_visible("A furnace-red sunset.") and is_red(sky(tab)) and not is_gold(sky(tab))
  fresh = soil(tab, 85.5)
  expect fresh.any(is_red) and not fresh.any(is_green) and not fresh.any(is_blue)

  drag(tab, Glass.third_pot.home, under_red)
  draw_after(tab, 11s)
  expect tab.is_visible("Night. The whole afternoon is somewhere else.")
  expect grass(tab).all(is_black) and leaves(tab).all(is_black)

  // One pot takes the whole stream, and the blue is poured over the tree on the right.
  over_tree = vec2(52, 27)
  drag(tab, under_red, vec2(stage.stream_x, 21))
  wait(5s)
  drag(tab, under_blue, over_tree)
  wait(1s)
  tap(tab, over_tree)
  draw_after(tab, 9s)
  expect across_tree(tab, 1, 54).all(is_blue) and across_tree(tab, 1, 76).count(is_blue) >= 6
  expect across_tree(tab, 1, 85.5).count(color => color.b > 100) >= 15

  // The left stays dark, apart from the ivy that's beside the stream.
  expect grass(tab).all(is_black) and leaves(tab).all(is_black)
  expect across_tree(tab, -1, 76).all(is_black)
  expect across_tree(tab, -1, 85.5).count(color => color.b > 100) == 0
  expect colors_along(tab, vec2(-42, 22), vec2(-36, 22), 6).all(color => color.g > 40)
}

test "the whole garden stays lit while the stream runs through one tree" {
  set_time_limit(1200s)
  tab = open_world()
  drag(tab, Glass.funnel.home, vec2(-40, 30))
  draw_after(tab, 30s)
  expect tab.is_visible("Noon. The garden has every colour.") and is_blue(sky(tab))
  expect tab.is_visible("0 grains borrowed") and leaves(tab).count(is_pale) >= 6

  // The other tree and the cornflowers on its side are lit.
  expect across_tree(tab, 1, 54).count(is_black) <= 2
  expect colors_along(tab, vec2(20, 76), vec2(70, 76), 40).count(is_blue) >= 4
}

test "the page says that the light is taking the long way round, with nothing borrowed" {
  set_time_limit(1200s)
  tab = open_world()
  drag(tab, Glass.funnel.home, vec2(52, 12))
  wait(10s)
  drag(tab, Glass.second_prism.home, vec2(10, 43))
  drag(tab, Glass.third_prism.home, vec2(-12, 46))
  wait(8s)
  expect tab.is_visible("The light is taking the long way round.") and borrowed(tab) == 0
  wait(4s)
  expect tab.is_visible("Noon. The garden has every colour.")
}

test "a pot fills with blue paint, a tree blazes with it, and a finger stirs the rainbow" {
  set_time_limit(1200s)
  tab = open_world()
  over_tree = vec2(-47, 30)
  (in_belly, under_lip) = (over_tree + vec2(0, 4), over_tree + vec2(-3.7, 9))
  drag(tab, Glass.first_pot.home, under_blue)
  wait(10s)
  drag(tab, under_blue, over_tree)
  draw_after(tab, 1s)
  expect is_blue(color_at(tab, in_belly)) and not is_blue(color_at(tab, under_lip))
  expect leaves(tab).count(is_green) >= 5 and leaves(tab).count(is_blue) == 0

  tap(tab, over_tree)
  draw_after(tab, 3s)
  expect is_blue(color_at(tab, under_lip))

  // The stroke drags the red strand out over the bare wall.
  point_at(tab, vec2(-10, 48))
  tab.pointer_down()
  for k in 1..=6 {
    wait(100ms)
    point_at(tab, vec2(-10 - F32(k) * 3, 48))
  }

  draw_after(tab, 1s)
  expect colors_along(tab, vec2(-19, 42), vec2(-19, 58), 24)
    .any(color => is_red(color) and color.r > 180)
  expect leaves(tab).count(color => color.b > 130) >= 9
}

test "the daisies blush when the red lands on them, while the sky stays at noon" {
  set_time_limit(1200s)
  tab = open_world()
  draw_after(tab, 0s)

  // There's a daisy here, between the red strand and the scarlet one.
  petals = (vec2(-11.9, 78.4), vec2(-11.6, 80))
  expect colors_along(tab, petals.0, petals.1, 8).count(is_pale) >= 2

  drag(tab, Glass.funnel.home, vec2(52, 12))
  draw_after(tab, 5s)
  blushing = colors_along(tab, petals.0, petals.1, 8)
  expect blushing.count(is_pale) == 0
    and blushing.count(color => is_red(color) and not is_gold(color)) >= 2
  expect tab.is_visible("Noon. The garden has every colour.") and is_blue(sky(tab))
}
