// What the page keeps, and what it lets go of, through a lost GPU, a hidden tab and the like.
import shading { vec2 }
import test_tabs { BrowserTab, css, wait }
import ../glass/set { Glass, under_blue }
import ./viewer {
  borrowed, color_at, drag, draw_after, grass, is_green, is_white, leaves, open_world, point_at,
}

with test_tabs

fn set_shown(tab: BrowserTab, is_shown: Bool) {
  if is_shown { tab.show() } else { tab.hide() }
}

type Interruption = lost_gpu | hidden_tab | help | new_seed

fn lift_during(tab: BrowserTab, interruption: Interruption) {
  match interruption {
    :lost_gpu => tab.lose_gpu(missing_for: 0s)
    :hidden_tab => tab.hide()
    :help => tab.press_in("Help", "enter")
    :new_seed => tab.press_in("New seed", "enter")
  }

  wait(100ms)
  tab.show()
  tab.pointer_up()
  match interruption {
    :lost_gpu => wait(2100ms)
    :help => tab.press("escape")
    :hidden_tab | :new_seed => {}
  }
}

test "paint outlasts a lost GPU, and the buttons and keys work" {
  set_time_limit(1200s)
  tab = open_world()
  expect tab.is_visible("0 grains borrowed") and tab.attribute("Daydream", "aria-pressed") == "true"

  // The daydream's pot gets four hues at 60 grains a second, for about two seconds.
  wait(16s)
  expect 300 < borrowed(tab) < 800

  before_loss = borrowed(tab)
  tab.lose_gpu(missing_for: 3s)
  wait(2500ms)
  expect tab.is_visible("This page needs WebGPU.")
  wait(3s)
  before_seed = borrowed(tab)
  expect before_seed > max(before_loss, 500)

  tab.click("New seed")
  draw_after(tab, 0s)
  expect before_seed <= borrowed(tab) < before_seed + 100
  expect is_white(color_at(tab, vec2(-20, 20)))
  expect tab.is_visible("Seed 2") and grass(tab).count(is_green) == 0

  tab.click("Pour it all back")
  draw_after(tab, 9s)
  expect borrowed(tab) == 0 and tab.attribute("Daydream", "aria-pressed") == "false"
  expect grass(tab).count(is_green) >= 8
  expect leaves(tab).count(color => color.r > color.g + 30) >= 9  // This seed has a cherry there.

  tab.click("Help")
  expect tab.is_visible("Drag through the light to stir it.") and tab.is_visible("Tip or turn it")
  expect tab.bounding_box(css("dialog h2")).y > 0  // It's too long for this window, and scrolls.
  tab.click("Back to the garden")

  // The keys slide the last pot along the wall into the stream.
  for _ in Glass.all { tab.press("n") }
  for _ in 0..8 { tab.press("left") }
  for _ in 0..4 { tab.press("down") }
  wait(2s)
  expect borrowed(tab) > 100
}

test "the garden is still there when its GPU was lost and found while the tab was hidden" {
  set_time_limit(1200s)
  tab = open_world()
  drag(tab, Glass.first_pot.home, under_blue)
  wait(1s)
  before = borrowed(tab)

  tab.hide()
  tab.lose_gpu(missing_for: 1s)
  wait(5s)
  tab.show()
  draw_after(tab, 200ms)
  expect borrowed(tab) > before > 0 and grass(tab).count(is_green) >= 8
}

test "the world goes on after a lost GPU, whichever parts of that the tab was shown for" {
  set_time_limit(1200s)
  tab = open_world()
  drag(tab, Glass.first_pot.home, under_blue)
  wait(1s)
  for missing_for in [0s, 3s] {
    for sees_loss in [true, false] {
      for sees_return in [true, false] {
        before = borrowed(tab)
        set_shown(tab, sees_loss)
        tab.lose_gpu(missing_for: missing_for)
        wait(1s)
        set_shown(tab, sees_return)
        wait(missing_for + 1100ms)
        tab.show()
        wait(200ms)
        expect borrowed(tab) > before
      }
    }
  }
}

test "a pot that's let go while the GPU is away doesn't follow the pointer" {
  set_time_limit(1200s)
  tab = open_world()
  point_at(tab, Glass.first_pot.home)
  tab.pointer_down()
  wait(100ms)
  tab.lose_gpu(missing_for: 1s)
  tab.pointer_up()
  wait(2500ms)

  point_at(tab, under_blue)
  wait(1s)
  expect borrowed(tab) == 0
}

test "whatever interrupts a drag, nothing is held once the pointer is up" {
  set_time_limit(1200s)
  tab = open_world()
  (throat, bare_wall, holding) = (Glass.funnel.home, vec2(25, 30), css("canvas.can-grab"))
  for interruption in Interruption.all {
    point_at(tab, throat)
    tab.pointer_down()
    point_at(tab, throat + vec2(3, 0))
    point_at(tab, throat)
    wait(100ms)
    expect tab.count(holding) == 1

    lift_during(tab, interruption)
    point_at(tab, bare_wall)
    wait(100ms)
    expect tab.count(holding) == 0
  }
}
