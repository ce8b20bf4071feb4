// The light that has soaked into the flower beds. It spreads out from where each grain lands, and
// fades in a few seconds, so the garden only has a colour for as long as that keeps arriving.
import shading { Rgb, black, exp }
import ../channels { Channel, amount, approach, has_faded, has_followed, lacks }
import ../ledger { Paint }
import ../paint
import ../spectrum { Hue, hue_count }
import ../stage { step_seconds }
import ../tint

pub const bed_count = 48
pub const bed_width: F32 = 7

// `pool` counts the grains that have landed on a bed, and `wash` all of those but the paint that
// dripped from a tree.
pub data Landing { pool: Paint = paint.empty, wash: Paint = paint.empty }

// `fresh` landed in this step. It passes through `soaking` on its way to `shining`, which evens out
// the drips. A bed near the whole of the sun's stream shines at about 1.
pub type Beds {
  pub readonly fresh: List<Landing>,
  pub readonly soaking: List<Rgb>,
  pub readonly shining: List<Rgb>,
}
  claim @fresh.size == bed_count and @soaking.size == bed_count and @shining.size == bed_count

pub fn Beds.new() -> Beds {
  dark = List.filled(bed_count, black)
  Beds { fresh: List.filled(bed_count, Landing {}), soaking: dark, shining: dark }
}

// Runs from 0 to 1 across the beds.
pub fn across(x: F32) -> F32 { x / (bed_width * F32(bed_count)) + 0.5 }

pub fn bed_at(x: F32) -> Int {
  claim 0 <= result < bed_count

  (across(x) * F32(bed_count)).to_int_clamped(0, bed_count - 1)
}

// Light makes a bright pool where it lands. It also washes along the whole border, unless it's
// sheltered, as paint that drips from a tree is.
pub fn Beds.soak(edit self, x: F32, hue: Hue, is_sheltered: Bool) {
  edit landing = @fresh[bed_at(x)]
  landing.pool[Int(hue)] += 1
  if not is_sheltered { landing.wash[Int(hue)] += 1 }
}

pub spec fn Beds.has_nothing_fresh(self) -> Bool {
  every landing in @fresh { landing == Landing {} }
}

pub spec fn Beds.go_without(self, channel: Channel) -> Bool {
  every landing in @fresh {
    lacks(landing.pool, channel) and lacks(landing.wash, channel)
  }
}

// In every bed, what's soaking has faded in this colour, and what's shining has only followed that.
pub spec fn have_faded(now: Beds, before: Beds, channel: Channel) -> Bool {
  every bed in 0..bed_count {
    soaking = amount(now.soaking[bed], channel)
    has_faded(soaking, amount(before.soaking[bed], channel))
      and has_followed(
        amount(now.shining[bed], channel),
        amount(before.shining[bed], channel),
        soaking,
      )
  }
}

pub fn Beds.step(edit self) {
  claim every channel: Channel {
    if (old self).go_without(channel) { have_faded(self, old self, channel) }
  }

  // No grain's light is given twice.
  claim @has_nothing_fresh()

  arriving = @spread_fresh_light()
  rate = step_seconds * 1.3
  for bed in 0..bed_count {
    @soaking[bed] = approach(@soaking[bed], arriving[bed], rate)
    @shining[bed] = approach(@shining[bed], @soaking[bed], rate)
  }

  @fresh.fill(Landing {})
}

// The light that reaches each bed from all the grains that have just landed.
fn Beds.spread_fresh_light(self) -> [Rgb; bed_count] {
  claim every channel: Channel {
    if @go_without(channel) { are_dark(result, channel) }
  }

  var arriving = [black; bed_count]
  for source, landing in @fresh {
    if landing.pool == paint.empty { continue }
    (pool, wash) = (tint.of_paint(landing.pool), tint.of_paint(landing.wash))
    for bed in 0..bed_count { arriving[bed] += spread(pool, wash, (bed - source).abs()) }
  }

  arriving
}

spec fn are_dark(lights: [Rgb], channel: Channel) -> Bool {
  every light in lights { amount(light, channel) == 0 }
}

// How much of a grain's light reaches a bed that's so many beds away.
const distances = List.filled_by(bed_count, k => F32(k) * bed_width)
const pool_shares = distances.map(far => exp(-(far / 11).powi(2)) * 0.6 / F32(hue_count))
const wash_shares = distances.map(far => 1 / (1 + (far / 110).powi(2)) / F32(hue_count))

fn spread(pool: Rgb, wash: Rgb, beds_away: Int) -> Rgb {
  require 0 <= beds_away < bed_count
  claim every channel: Channel {
    if amount(pool, channel) == 0 and amount(wash, channel) == 0 { amount(result, channel) == 0 }
  }

  pool * pool_shares[beds_away] + wash * wash_shares[beds_away]
}

// The light over the whole garden, which is white for the whole of the sun's stream.
pub fn Beds.daylight(self) -> Rgb {
  var sum = black
  for light in @shining { sum += light }
  sum * (1.48 / F32(bed_count))
}
