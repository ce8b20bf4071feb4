import shading { rgb, sin }

test "however the light ripples, an hour that has passed doesn't come back" (levels: [u8; 3]) {
  steady = rgb(F32(levels[0]), F32(levels[1]), F32(levels[2])) / 200
  var hour = Hour.noon, passed = List<Hour>()
  for k in 0..200 {
    ripple = rgb(1, 1.3, 1.7).map(pace => 1 + sin(F32(k) * pace) * 0.06)
    next = Hour.of(steady * ripple)
    if next != hour and k > 0 { passed.push(hour) }
    expect not passed.has(next)
    hour = next
  }
}
