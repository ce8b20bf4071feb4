import shading { vec2 }

// The wheel is turned last.
fn after(gestures: [Gesture], wheel: F32? = none) -> List<Piece> {
  var glassware: List<Piece> = [Piece(:prism, vec2(0, 30)), Piece(:pot(0), vec2(30, 30))]
  var hand = Hand()
  for gesture in gestures { perform(hand.follow(gesture, glassware), edit glassware) }
  if wheel is some(angle) { perform(hand.turn_wheel(angle, glassware), edit glassware) }
  glassware
}

fn perform(done: Deed?, edit glassware: [Piece]) {
  if done is some(:handle(index, handling)) { glassware[index].handle(handling) }
}

test "a drag carries a piece by the place where it was gripped, and doesn't tip it" {
  glassware = after([:press(vec2(32, 30)), :move(vec2(12, 50)), :release, :move(vec2(0, 0))])
  expect glassware[1].goal == vec2(10, 50) and glassware[1].goal_angle == 0
  expect glassware[0].goal == vec2(0, 30)
}

test "a shaky tap tips a pot, and another rights it" {
  tap: List<Gesture> = [:press(vec2(30, 30)), :move(vec2(30.5, 30)), :release]
  expect after(tap)[1].is_tipped() and after(tap)[1].goal == vec2(30, 30)
  expect not after(tap + tap)[1].is_tipped()
}

test "a tap or the wheel turns a prism, but the wheel doesn't spill a pot" {
  expect after([:press(vec2(0, 30)), :release])[0].goal_angle > 0
  expect after([:move(vec2(0, 30))], wheel: -0.5)[0].goal_angle == -0.5
  expect after([:move(vec2(30, 30))], wheel: 2) == after([])
}

test "a press that misses or is canceled changes nothing" {
  expect after([:press(vec2(15, 60)), :move(vec2(0, 30)), :release]) == after([])
  expect after([:press(vec2(30, 30)), :cancel, :move(vec2(0, 60)), :release]) == after([])
}

test "only a press that misses the glassware stirs, and only until it lifts" {
  glassware = after([])
  var hand = Hand()
  stirring = [Gesture.move(vec2(9, 60)), :press(vec2(9, 60)), :release, :press(vec2(0, 30))].map(
    gesture => {
      _ = hand.follow(gesture, glassware)
      hand.off_glass_at() is not none
    }
  )

  expect stirring == [false, true, false, false]
}

test "a press that misses the glassware is passed to the tool, and a pointer that's passing isn't" {
  (glassware, at, ending) = (after([]), vec2(9, 60), each(Gesture.release, Gesture.cancel))
  var hand = Hand()
  for gesture in [Gesture.press(at), :move(at + 5), ending] {
    expect hand.follow(gesture, glassware) == Deed.touch(gesture)
  }

  for gesture in [Gesture.move(at), ending] { expect hand.follow(gesture, glassware) is none }
}
