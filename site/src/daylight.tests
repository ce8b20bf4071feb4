import shading { rgb, sin }
import ./hour { Hour }
import ./paint
import ./spectrum { hue_count }

test "however the light ripples, a daylight that has passed doesn't come back" (levels: [u8; 3]) {
  steady = rgb(F32(levels[0]), F32(levels[1]), F32(levels[2])) / 200
  var now = full, passed = List<Daylight>()
  for k in 0..200 {
    ripple = rgb(1, 1.3, 1.7).map(pace => 1 + sin(F32(k) * pace) * 0.06)
    next = now.next(steady * ripple)
    if next != now and k > 0 { passed.push(now) }
    expect not passed.has(next)
    now = next
  }
}

// Each of the eight, from night to full.
const every_daylight: List<Daylight> =
  List.filled_by(8, k => Daylight { has_red: k >= 4, has_green: k % 4 >= 2, has_blue: k % 2 == 1 })

test "each third of the rainbow that's taken gives its own hour, whatever came before" {
  (reds, greens, blues, expected) = each(
    (1, 1, 1, Hour.noon),
    (1, 1, 0, Hour.gold),
    (1, 0, 0, Hour.sunset),
    (1, 0, 1, Hour.violet),
    (0, 1, 1, Hour.sea),
    (0, 1, 0, Hour.green),
    (0, 0, 1, Hour.blue),
    (0, 0, 0, Hour.night),
  )

  var arriving = paint.empty
  for k in 0..hue_count { arriving[k] = [reds, greens, blues][k / 4] }
  now = each(every_daylight).next(tint.of_paint(arriving) / F32(hue_count))
  expect hour.named(now, hue_count - paint.size(arriving), 0) == expected
}

test "an afternoon that lacks its emerald as well as its blues is still gold" {
  light = tint.of_paint([1, 1, 1, 1, 1, 1, 1, 0, 0, 0, 0, 0]) / F32(hue_count)
  expect hour.named(each(every_daylight).next(light), 5, 0) == :gold
}
