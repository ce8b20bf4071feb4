// The words for claims about red, green or blue light, taken one at a time.
import shading { Rgb, rgb }
import ./ledger { Paint }
import ./spectrum { Hue }

pub type Channel = red | green | blue

pub fn amount(color: Rgb, channel: Channel) -> F32 {
  match channel {
    :red => color.r
    :green => color.g
    :blue => color.b
  }
}

pub spec fn gives(hue: Hue, channel: Channel) -> Bool {
  match channel {
    :red => hue.r > 0
    :green => hue.g > 0
    :blue => hue.b > 0
  }
}

pub spec fn lacks(paint: Paint, channel: Channel) -> Bool {
  every hue: Hue {
    if gives(hue, channel) { paint[Int(hue)] == 0 }
  }
}

// Full sunlight is about 1, so this only leaves out what isn't an amount of light at all.
pub spec fn is_light(level: F32) -> Bool { 0 <= level <= 1e30 }

// Darkness stays dark, and any light that could be seen loses at least a hundredth.
pub spec fn has_faded(now: F32, before: F32) -> Bool {
  if before == 0 { now == 0 } else if is_light(before) { 0 <= now <= before * 0.99 + 1e-30 }
}

// It has faded too, apart from taking on at most a fortieth of the source's light.
pub spec fn has_followed(now: F32, before: F32, source: F32) -> Bool {
  if source == 0 {
    has_faded(now, before)
  } else if is_light(before) and is_light(source) {
    0 <= now <= before * 0.99 + source * 0.025 + 1e-30
  }
}

// Goes this share of the way from one light to another.
pub fn approach(from: Rgb, to: Rgb, share: F32) -> Rgb {
  proved require 0.011 <= share <= 0.024
  claim every channel: Channel {
    has_followed(amount(result, channel), amount(from, channel), amount(to, channel))
  }

  rgb(blend(from.r, to.r, share), blend(from.g, to.g, share), blend(from.b, to.b, share))
}

fn blend(from: F32, to: F32, share: F32) -> F32 {
  proved require 0.011 <= share <= 0.024
  claim has_followed(result, from, to)

  from * (1 - share) + to * share
}
