test "the seed alone decides the garden" {
  (first, again, other) = (Garden(7), Garden(7), Garden(8))
  expect first == again and first != other
}

test "every garden has two trees and every flower in view" (seed: Int) {
  set_time_limit(120s)
  garden = Garden(seed)
  expect garden.crowns.count(top => top.center.x.abs() < stage.width / 2 - 15) == 2
  in_view = garden.parts.filter(part => part.from.x.abs() < stage.width / 2)
  for species in flowers.Species.all {
    ratio = species.pigment.g / species.pigment.r
    expect in_view.any(
      part => part.shape == species.shape and ratio.is_near(part.pigment.g / part.pigment.r, 0.001)
    )
  }
}
