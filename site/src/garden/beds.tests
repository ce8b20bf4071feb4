fn water(edit beds: Beds, x: F32, hues: [Hue], seconds: Int, is_sheltered: Bool = false) {
  for _ in 0..seconds * stage.steps_per_second {
    for hue in hues { beds.soak(x, hue, is_sheltered) }
    beds.step()
  }
}

test "beds shine with no red, green or blue that didn't land" (hue: Hue, x: i16) {
  var beds = Beds()
  water(edit beds, F32(x), [hue], 1)
  for light in beds.shining {
    expect (light.r > 0, light.g > 0, light.b > 0) == (hue.r > 0, hue.g > 0, hue.b > 0)
  }
}

test "daylight is just the light that's landing, however little of a colour that has" (
  counts: [u8; hue_count],
) {
  var hues = List<Hue>(), beds = Beds()
  for hue in Hue.all { hues.grow_by(Int(counts[Int(hue)] % 4), hue) }
  water(edit beds, 4, hues, 7)

  daylight = beds.daylight() * F32(spectrum.ray_light)
  for (level, landed) in [
    (daylight.r, hues.sum(hue => F32(hue.r))),
    (daylight.g, hues.sum(hue => F32(hue.g))),
    (daylight.b, hues.sum(hue => F32(hue.b))),
  ] {
    expect landed * 0.98 <= level <= landed * 1.02
  }
}

test "whole sunlight makes white daylight, which is brightest where it lands and soon fades" {
  var beds = Beds()
  water(edit beds, -30, Hue.all, 6)
  daylight = beds.daylight()
  expect [daylight.r, daylight.g, daylight.b].all(amount => amount.is_near(1, 0.02))
  expect beds.shining[bed_at(-30)].g > beds.shining[bed_at(30)].g * 1.5

  water(edit beds, -30, [], 6)
  expect tint.peak(beds.daylight()) < 0.01
}

test "paint that drips from a tree only reaches the beds below it" {
  var beds = Beds()
  water(edit beds, -50, Hue.all, 6, is_sheltered: true)
  expect beds.shining[bed_at(-50)].b > 0.5 and beds.shining[bed_at(0)].b < 0.001
}

test bed_at {
  -1000 => 0
  -160  => 1
  -0.5  => 23
  0.5   => 24
  6.5   => 24
  7.5   => 25
  1000  => 47
}
