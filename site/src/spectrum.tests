expect Hue.all.size == hue_count

test "one grain of every colour makes white" {
  expect Hue.all.sum(hue => Int(hue.r)) == ray_light
  expect Hue.all.sum(hue => Int(hue.g)) == ray_light
  expect Hue.all.sum(hue => Int(hue.b)) == ray_light
}
