fn run_for(edit world: World, seconds: Int) {
  for _ in 0..seconds * stage.steps_per_second { world.step() }
}

fn mean_x(world: World, hue: Hue, from_y: F32, to_y: F32) -> F32 {
  grains =
    world.light.falling.filter(grain => grain.hue == hue and from_y < grain.motion.at.y < to_y)
  grains.sum(grain => grain.motion.at.x) / F32(grains.size)
}

test "sunlight that nothing disturbs reaches the garden white" {
  var world = World.new()
  world.glassware.clear()
  run_for(edit world, 15)
  garden = world.light.garden
  expect garden[0] > 100 and garden.all(count => count == garden[0])
}

test "the world starts with a rainbow, in order from red to violet" {
  world = World.new()
  places = Hue.all.map(hue => mean_x(world, hue, 42, 48))
  for k in 1..places.size { expect places[k] > places[k - 1] + 1.5 }
}
