fn trickle(edit runoff: Runoff, x: F32, hue: Hue, layers: Int) {
  for _ in 0..layers * steps_per_layer {
    runoff.soak(x, hue)
    runoff.step()
  }
}

test "older light lies deeper, and stays under the place where it landed" {
  var runoff = Runoff()
  trickle(edit runoff, 50, :blue, 20)
  trickle(edit runoff, 50, :red, 20)
  (under, away, deep) = (beds.bed_at(50), beds.bed_at(-50), 22 * bed_count)
  expect runoff.layers[under].r > runoff.layers[under].b * 100
  expect runoff.layers[deep + under].r == 0
  expect runoff.layers[deep + under].b > runoff.layers[deep + away].b * 20
}
