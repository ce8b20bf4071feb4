test "glass can't be lost beyond the window or under the ground" (x: i16, y: i16) {
  var glass = Piece(:pot(0), vec2(F32(x), F32(y)))
  glass.keep_within(stage.whole_stage)
  expect glass.goal.x.abs() < 78 and 0 < glass.goal.y < stage.ground_y
}
