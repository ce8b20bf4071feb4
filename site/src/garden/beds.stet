// The light that has soaked into the flower beds. It spreads out from where each grain lands, and
// fades in a few seconds, so the garden only has a colour for as long as that keeps arriving.
import shading { Rgb, black, exp }
import ../ledger { Paint }
import ../paint
import ../spectrum { Hue, hue_count }
import ../stage { step_seconds }
import ../tint

pub const bed_count = 48
pub const bed_width: F32 = 7

// `pool` counts the grains that have landed on a bed, and `wash` those that didn't drip from a
// tree.
pub data Landing { pool: Paint = paint.empty, wash: Paint = paint.empty }

// `fresh` landed in this step. It passes through `soaking` on its way to `shining`, which evens out
// the drips. A bed near the whole of the sun's stream shines at about 1.
pub type Beds {
  pub readonly fresh: List<Landing>,
  pub readonly soaking: List<Rgb>,
  pub readonly shining: List<Rgb>,
}
  claim @fresh.size == bed_count and @soaking.size == bed_count and @shining.size == bed_count

pub fn Beds.new() -> Beds {
  dark = List.filled(bed_count, black)
  Beds { fresh: List.filled(bed_count, Landing {}), soaking: dark, shining: dark }
}

// Runs from 0 to 1 across the beds.
pub fn across(x: F32) -> F32 { x / (bed_width * F32(bed_count)) + 0.5 }

pub fn bed_at(x: F32) -> Int {
  claim 0 <= result < bed_count

  (across(x) * F32(bed_count)).to_int_clamped(0, bed_count - 1)
}

// Light makes a bright pool where it lands. Under the open sky it also washes along the whole
// border, but what drips from a tree stays in that tree's shade.
pub fn Beds.soak(edit self, x: F32, hue: Hue, is_sheltered: Bool) {
  edit landing = @fresh[bed_at(x)]
  landing.pool[Int(hue)] += 1
  if not is_sheltered { landing.wash[Int(hue)] += 1 }
}

pub fn Beds.step(edit self) {
  rate = step_seconds * 1.3
  for edit light in @soaking { light *= 1 - rate }
  for source, landing in @fresh {
    if landing.pool == paint.empty { continue }
    (pool, wash) = (tint.of_paint(landing.pool), tint.of_paint(landing.wash))
    for bed in 0..bed_count {
      @soaking[bed] += spread(pool, wash, F32(bed - source) * bed_width) * (rate / F32(hue_count))
    }
  }

  for bed in 0..bed_count { @shining[bed] = @shining[bed].mix(@soaking[bed], rate) }
  @fresh.fill(Landing {})
}

fn spread(pool: Rgb, wash: Rgb, distance: F32) -> Rgb {
  pool * (exp(-(distance / 11).powi(2)) * 0.6) + wash / (1 + (distance / 110).powi(2))
}

// The light over the whole garden, which is white for the whole of the sun's stream.
pub fn Beds.daylight(self) -> Rgb {
  var sum = black
  for light in @shining { sum += light }
  sum * (1.48 / F32(bed_count))
}
