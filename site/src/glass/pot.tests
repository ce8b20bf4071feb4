import ../helpers { light_with }
import ../spectrum { Hue, hue_count }

test "a tipped pot only drips while the air is crowded" {
  var light = Ledger.new<Motion>(), tipped = Piece(:pot(0), vec2(0, 30), angle: pouring_angle)
  while light.falling.size <= most_falling { light.shine(motion.from_sun(0)) }
  for _ in 0..4 { light.collect(0, 0) }
  pour(edit tipped, 0, edit light, 0)
  expect paint.size(light.pots[0]) == 3 and tipped.is_tipped()

  while light.falling.size >= most_falling { light.land(0) }
  pour(edit tipped, 0, edit light, 0)
  expect paint.size(light.pots[0]) == 0
}

test "a pot only collects while it's upright and at rest" {
  resting = Piece(:pot(0), Vec2.zero())
  grain = Motion { ..motion.from_sun(0), at: vec2(0, 4.5) }
  catches = [resting, Piece { ..resting, goal: vec2(9, 0) }, Piece { ..resting, angle: 1.5 }].map(
    glass => well_of(glass, [paint.empty])?.has_caught(grain) == true
  )
  expect catches == [true, false, false]
}

// Empties a pot, and returns the most grains by which any hue got ahead of its share or behind it.
fn unevenness_of_pouring(held: Paint) -> Int {
  var light = light_with(held, id: 1), tipped = Piece(:pot(1), vec2(0, 30), angle: pouring_angle)
  var worst = 0
  while light.pots[1] != paint.empty {
    before = paint.size(light.pots[1])
    pour(edit tipped, 1, edit light, 0)
    while not light.falling.is_empty() { light.land(0) }
    left = paint.size(light.pots[1])
    expect left < before
    for k, count in light.pots[1] {
      worst = max(worst, (count - held[k] * left / paint.size(held)).abs())
    }
  }

  worst
}

test "white paint stays white for as long as it pours" {
  expect unevenness_of_pouring([600; hue_count]) <= 5
}

test "ten minutes' hoard pours each hue to within a thousandth of its share" {
  set_time_limit(120s)
  expect unevenness_of_pouring([36_000; hue_count]) <= 36
}

test "any paint pours in the proportions in which it's held" (counts: [u8; hue_count]) {
  var held = paint.empty
  for k, count in counts { held[k] = count }
  expect unevenness_of_pouring(held) <= 5
}

test "a pot never overflows, however much it holds" {
  grain = Motion { ..motion.from_sun(0), at: vec2(0, 4.5) }
  held: Paint = [each(1, 1000, 1_000_000_000); hue_count]
  expect surface_y(paint.size(held)) > lip.y
  expect well_of(Piece(:pot(0), Vec2.zero()), [held])?.has_caught(grain) == true
}
