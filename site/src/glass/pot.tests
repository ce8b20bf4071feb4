test "a tipped pot waits while the air is crowded, and loses nothing" {
  var light = Ledger.new<Motion>(), tipped = Piece(:pot(0), vec2(0, 30), angle: pouring_angle)
  while light.falling.size <= most_falling { light.shine(motion.from_sun(0)) }
  light.collect(0, 0)
  pour(edit tipped, 0, edit light, 0)
  expect paint.size(light.pots[0]) == 1 and tipped.is_tipped()

  while light.falling.size >= most_falling { light.land(0) }
  pour(edit tipped, 0, edit light, 0)
  expect paint.size(light.pots[0]) == 0
}

test "a pot only collects while it's upright and at rest" {
  resting = Piece(:pot(0), Vec2.zero())
  grain = Motion { ..motion.from_sun(0), at: vec2(0, 4.5) }
  catches = [resting, Piece { ..resting, goal: vec2(9, 0) }, Piece { ..resting, angle: 1.5 }].map(
    glass => well_of(glass, [paint.empty])?.has_caught(grain) == true
  )
  expect catches == [true, false, false]
}
