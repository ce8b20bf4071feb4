// Undo, by its button and its keys, and under several fingers at once.
import random
import shading { vec2 }
import test_tabs { BrowserTab, css, wait }
import ../stage
import ./viewer {
  borrowed, collect_blue, color_at, drag, draw_after, in_pot, is_blue, line, line_end, line_start,
  on_wall, open_with_brush_on_phone, open_world, pixel_of, point_at, swipe, tap,
}

with test_tabs

// Places that a finger can be, in pixels from the Undo button's top left corner on a phone.
table FingerPlace | x: F64 | y: F64 | is_on_undo: Bool {
  undo_left       | 15     | 20     | true
  undo_right      | 70     | 20     | true
  just_above      | 40     | -4     | false
  next_button     | -45    | 20     | false
  sky             | 0      | -650   | false
}

// These aim through the whole page, since a place may be outside Undo, or Undo dimmed.
fn put_finger(tab: BrowserTab, place: FingerPlace, finger: Int = 1) {
  undo = tab.bounding_box("Undo")
  tab.finger_down(css("body"), undo.x + place.x, undo.y + place.y, finger: finger)
}

fn slide_finger(tab: BrowserTab, place: FingerPlace, finger: Int = 1) {
  tab.finger_move("Undo", place.x, place.y, finger: finger)
}

// Fills the wall up to eight dabs, well away from the fingers, and leaves no brush in hand.
fn top_up_dabs(tab: BrowserTab) {
  missing = 8 - on_wall(tab) / 60
  tab.press("b")
  for _ in 0..missing { swipe(tab, vec2(-45, 45), vec2(-45, 45)) }
  tab.press("b")
}

test "Undo clears a line from the picture, even after a new seed, a resize and a lost GPU" {
  set_time_limit(1200s)
  tab = open_world()
  tab.press("ctrl+z")
  wait(100ms)
  expect tab.is_disabled("Undo") and tab.attribute("Daydream", "aria-pressed") == "true"

  collect_blue(tab, 3s)
  total = borrowed(tab)
  tab.click("Brush")
  drag(tab, line_start, line_end)
  drag(tab, vec2(24, 32), vec2(24, 50))
  draw_after(tab, 0s)
  expect line(tab).all(is_blue) and is_blue(color_at(tab, vec2(24.3, 34)))
  expect tab.is_visible("The pot is dry. Fill it, or tap another.") and not tab.is_disabled("Undo")

  tab.click("Undo")
  draw_after(tab, 0s)
  expect line(tab).all(is_blue) and not is_blue(color_at(tab, vec2(24.3, 34)))
  expect on_wall(tab) == 530 and borrowed(tab) == total
  expect tab.is_visible("Drag on the wall to paint. Tap a pot to choose it.")

  tab.click("New seed")
  tab.resize(400, 400)
  wait(100ms)
  tab.resize(624, 416)
  tab.lose_gpu(missing_for: 0s)
  draw_after(tab, 2500ms)
  expect line(tab).all(is_blue)
  tab.click("Undo")
  draw_after(tab, 0s)
  expect not line(tab).any(is_blue) and tab.is_disabled("Undo")
  expect on_wall(tab) == 0 and in_pot(tab) == total and borrowed(tab) == total

  // The button had the focus when it was dimmed, and the keys still work.
  tab.press("w")
  wait(100ms)
  expect tab.attribute("Sponge", "aria-pressed") == "true"
  tab.click("Help")
  expect tab.is_visible(
    "Undo puts your last stroke's paint back in its pot. It can go back 20 strokes."
  )
  expect tab.is_visible("Undo the last stroke")
}

test "Ctrl+Z or Cmd+Z takes back one stroke, even if it's held down or the pointer is" {
  set_time_limit(1200s)
  tab = open_world()
  collect_blue(tab, 3s)
  tab.click("Brush")
  for x in [F32(0), 5, 10] { tap(tab, vec2(x, 22)) }
  point_at(tab, vec2(0, 32))
  tab.pointer_down()
  point_at(tab, vec2(10, 32))
  wait(100ms)
  expect on_wall(tab) == 180 + 215

  tab.press("ctrl+z")
  point_at(tab, vec2(20, 32))
  tab.pointer_up()
  for name in ["z", "ctrl+shift+z"] { tab.press(name) }
  wait(100ms)
  expect on_wall(tab) == 180

  for name in ["ctrl", "z"] { tab.key_down(name) }
  for _ in 0..3 { tab.key_repeat("z") }
  for name in ["z", "ctrl"] { tab.key_up(name) }
  wait(100ms)
  expect on_wall(tab) == 120
  tab.press("meta+z")
  wait(100ms)
  expect on_wall(tab) == 60
}

test "on a phone a tap on Undo clears a line, and every button is below the wall" {
  set_time_limit(1200s)
  tab = open_with_brush_on_phone()
  swipe(tab, line_start, line_end)
  wait(200ms)
  expect on_wall(tab) > 500

  tab.tap("Undo")
  draw_after(tab, 100ms)
  expect on_wall(tab) == 0 and not is_blue(color_at(tab, vec2(12, 22.3)))
  ground = pixel_of(tab, vec2(0, stage.ground_y)).1
  expect tab.bounding_boxes(css("footer button")).all(box => box.y > ground)
}

test "a second finger or a mouse on Undo takes back just the stroke that a finger is drawing" {
  set_time_limit(1200s)
  tab = open_with_brush_on_phone()
  for x in [F32(0), 5, 10] { swipe(tab, vec2(x, 22), vec2(x, 22)) }
  for by_mouse in [true, false] {
    tab.finger_down(css("canvas"), 200.0, 410.0)
    tab.finger_move(css("canvas"), 230.0, 410.0)
    wait(100ms)
    expect on_wall(tab) > 300

    if by_mouse {
      tab.click("Undo")
    } else {
      tab.finger_down("Undo", 20.0, 20.0, finger: 2)
      tab.finger_up(finger: 2)
    }

    tab.finger_move(css("canvas"), 260.0, 410.0)
    tab.finger_up()
    wait(100ms)
    expect on_wall(tab) == 180
  }

  tab.press_in("Undo", "enter")
  wait(100ms)
  expect on_wall(tab) == 120
  tab.tap("Undo")
  wait(100ms)
  expect on_wall(tab) == 60
}

test "a second finger undoes nothing if it slides off Undo, and one stroke whichever lifts first" {
  set_time_limit(1200s)
  tab = open_with_brush_on_phone()
  for k in 0..6 { swipe(tab, vec2(F32(k) * 4, 22), vec2(F32(k) * 4, 22)) }
  tab.finger_down(css("canvas"), 200.0, 100.0)
  tab.finger_down("Undo", 20.0, 20.0, finger: 2)
  tab.finger_move("Undo", 20.0, -200.0, finger: 2)
  for finger in [2, 1] { tab.finger_up(finger: finger) }
  wait(100ms)
  expect on_wall(tab) == 360

  for order in [[1, 2], [2, 1]] {
    tab.finger_down(css("canvas"), 200.0, 410.0)
    tab.finger_move(css("canvas"), 230.0, 410.0)
    wait(100ms)
    expect on_wall(tab) > 500

    tab.finger_down("Undo", 20.0, 20.0, finger: 2)
    for finger in order { tab.finger_up(finger: finger) }
    wait(100ms)
    expect on_wall(tab) == 360
  }
}

test "a finger undoes one stroke just if it goes down and lifts on Undo, whatever the others do" {
  set_time_limit(1200s)
  tab = open_with_brush_on_phone()
  swipe(tab, vec2(-45, 45), vec2(-45, 45))
  tab.press("b")
  wait(50ms)
  var rng = random.new(1), taps = 0
  for _ in 0..12 {
    top_up_dabs(tab)

    // Each finger that's down has the places where it started and where it is.
    var dabs = 8, down = Map<Int, (FingerPlace, FingerPlace)>()
    for turn in 0..18 {
      (finger, place) = (turn % 3 + 1, FingerPlace.all[max(rng.below(7) - 2, 0)])
      is_last_turn = turn >= 15
      match down.get(finger) {
        some((start, now)) if is_last_turn or rng.below(2) == 0 => {
          tab.finger_up(finger: finger)
          if start.is_on_undo and now.is_on_undo { dabs -= 1 }
          _ = down.swap_remove(finger)
          wait(50ms)
          expect on_wall(tab) == dabs * 60
        }
        some((start, _)) => {
          slide_finger(tab, place, finger: finger)
          down[finger] = (start, place)
        }
        none => if not is_last_turn and rng.below(3) > 0 {
          put_finger(tab, place, finger: finger)
          down[finger] = (place, place)
        }
      }
    }

    taps += 8 - dabs
  }

  expect taps >= 10
}

test "one finger on Undo may wander or be interrupted, and may land before there's a stroke" {
  set_time_limit(1200s)
  tab = open_with_brush_on_phone()
  wait(50ms)
  put_finger(tab, :undo_left, finger: 2)
  swipe(tab, line_start, line_end)
  wait(100ms)
  expect on_wall(tab) > 500
  tab.finger_up(finger: 2)
  wait(100ms)
  expect on_wall(tab) == 0

  for _ in 0..8 { swipe(tab, line_start, line_start) }
  var dabs = 8
  for path in [List<FingerPlace>(), [:undo_right], [:sky], [:sky, :undo_right], [:just_above]] {
    wait(50ms)
    put_finger(tab, :undo_left)
    for place in path { slide_finger(tab, place) }
    tab.finger_up()
    if path.last()?.is_on_undo != false { dabs -= 1 }
    wait(50ms)
    expect on_wall(tab) == dabs * 60
  }

  // A browser may click a button that a finger only came near.
  put_finger(tab, :just_above)
  tab.finger_up()
  put_finger(tab, :undo_left)
  tab.cancel_touch()
  wait(100ms)
  expect on_wall(tab) == dabs * 60
  tab.click("Undo")
  wait(100ms)
  expect on_wall(tab) == (dabs - 1) * 60
}
