// The light that has soaked into the flower beds. It spreads out from where each grain lands, and
// fades in a few seconds, so the garden only has a colour for as long as that keeps arriving.
import shading { Rgb, black, exp }
import ../spectrum { Hue, hue_count }
import ../stage { step_seconds }
import ../tint

pub const bed_count = 48
pub const bed_width: F32 = 7

// `fresh` landed in this step. It passes through `soaking` on its way to `shining`, which evens out
// the drips. A bed near the whole of the sun's stream shines at about 1.
pub type Beds { fresh: List<Rgb>, soaking: List<Rgb>, pub readonly shining: List<Rgb> }

pub fn Beds.new() -> Beds {
  dark = List.filled(bed_count, black)
  Beds { fresh: dark, soaking: dark, shining: dark }
}

// Runs from 0 to 1 across the beds.
pub fn across(x: F32) -> F32 { x / (bed_width * F32(bed_count)) + 0.5 }

pub fn bed_at(x: F32) -> Int {
  (across(x) * F32(bed_count)).to_int_clamped(0, bed_count - 1)
}

pub fn Beds.soak(edit self, x: F32, hue: Hue) {
  @fresh[bed_at(x)] += tint.of_hue(hue) / F32(hue_count)
}

pub fn Beds.step(edit self) {
  rate = step_seconds * 1.3
  for edit light in @soaking { light *= 1 - rate }
  for source, light in @fresh {
    if light == black { continue }
    for bed in 0..bed_count {
      @soaking[bed] += light * (spread(F32(bed - source) * bed_width) * rate)
    }
  }

  for bed in 0..bed_count { @shining[bed] = @shining[bed].mix(@soaking[bed], rate) }
  @fresh.fill(black)
}

// There's a bright pool where light lands, and a long wash beyond it.
fn spread(distance: F32) -> F32 {
  exp(-(distance / 11).powi(2)) * 0.45 + 1 / (1 + (distance / 110).powi(2))
}

// The light over the whole garden, which is white for the whole of the sun's stream.
pub fn Beds.daylight(self) -> Rgb {
  var sum = black
  for light in @shining { sum += light }
  sum * (1.5 / F32(bed_count))
}
