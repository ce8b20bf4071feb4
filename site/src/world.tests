test "sunlight that nothing disturbs reaches the garden white" {
  garden = World.new().light.garden
  expect garden[0] > 100 and garden.all(count => count == garden[0])
}
