import shading { rgb, sin }
import ./paint
import ./spectrum { hue_count }

test "however the light ripples, an hour that has passed doesn't come back" (levels: [u8; 3]) {
  steady = rgb(F32(levels[0]), F32(levels[1]), F32(levels[2])) / 200
  var hour = Hour.noon, passed = List<Hour>()
  for k in 0..200 {
    ripple = rgb(1, 1.3, 1.7).map(pace => 1 + sin(F32(k) * pace) * 0.06)
    next = hour.next(steady * ripple)
    if next != hour and k > 0 { passed.push(hour) }
    expect not passed.has(next)
    hour = next
  }
}

test "each third of the rainbow that's taken gives its own hour, whatever came before" {
  (reds, greens, blues, hour) = each(
    (1, 1, 1, Hour.noon),
    (1, 1, 0, Hour.gold),
    (1, 0, 0, Hour.sunset),
    (1, 0, 1, Hour.violet),
    (0, 1, 1, Hour.sea),
    (0, 1, 0, Hour.green),
    (0, 0, 1, Hour.blue),
    (0, 0, 0, Hour.night),
  )

  var arriving = paint.empty
  for k in 0..hue_count { arriving[k] = [reds, greens, blues][k / 4] }
  expect each(Hour.all).next(tint.of_paint(arriving) / F32(hue_count)) == hour
}

test "an afternoon that lacks its emerald as well as its blues is still gold" {
  daylight = tint.of_paint([1, 1, 1, 1, 1, 1, 1, 0, 0, 0, 0, 0]) / F32(hue_count)
  expect each(Hour.all).next(daylight) == :gold
}
