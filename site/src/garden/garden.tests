import ../spectrum { Hue }

test "the seed alone decides the garden" {
  (first, again, other) = (Garden(7), Garden(7), Garden(8))
  expect first == again and first != other
}

test "every garden has two trees and every flower in view" (seed: Int) {
  set_time_limit(120s)
  garden = Garden(seed)
  expect garden.crowns.count(top => top.center.x.abs() < stage.width / 2 - 15) == 2
  in_view = garden.parts.filter(part => part.from.x.abs() < stage.width / 2)
  for species in flowers.Species.all {
    ratio = species.pigment.g / species.pigment.r
    expect in_view.any(
      part => part.shape == species.shape and ratio.is_near(part.pigment.g / part.pigment.r, 0.001)
    )
  }
}

test "a grain kindles the tree that it trickles through, in its own colour, and no other tree" {
  (id, hue) = (each(0..tree_count), each(Hue.red, Hue.green, Hue.violet))
  var garden = Garden(1)
  trickle = Motion { ..motion.from_sun(0), at: garden.crowns[id].center, phase: :trickling }
  garden.step([Grain { hue, motion: trickle }])
  blaze = garden.crowns[id].blaze
  expect (blaze.r > 0, blaze.g > 0, blaze.b > 0) == (hue.r > 0, hue.g > 0, hue.b > 0)
  expect garden.crowns.count(top => top.blaze != shading.black) == 1
}

test "each crown's flame belongs to the leaves in it, and the wood and roots under it" (seed: Int) {
  set_time_limit(120s)
  garden = Garden(seed)
  for id, top in garden.crowns {
    own = garden.parts.filter(part => part.tree == id)
    expect own.all(part => part.foot.x.is_near(top.center.x, 3.1))

    leaves = own.filter(part => part.shape == :leaf)
    expect leaves.size > 1000
    expect leaves.count(leaf => top.contains(leaf.from)) > leaves.size * 8 / 10
  }
}
