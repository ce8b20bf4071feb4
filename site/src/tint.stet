// The colours that grains give, alone and mixed.
import shading { Rgb, black, mix, rgb, smoothstep }
import ./channels { Channel, amount, lacks }
import ./ledger { Paint }
import ./spectrum { Hue, hue_count, ray_light }

// The light of one grain. The hues' average is white.
pub fn of_hue(hue: Hue) -> Rgb {
  rgb(F32(hue.r), F32(hue.g), F32(hue.b)) * (F32(hue_count) / F32(ray_light))
}

// The light of a heap of grains.
pub fn of_paint(paint: Paint) -> Rgb {
  claim every channel: Channel {
    if lacks(paint, channel) { amount(result, channel) == 0 }
  }

  var sum = black
  for hue in Hue.all { sum += of_hue(hue) * F32(paint[Int(hue)]) }
  sum
}

pub fn peak(color: Rgb) -> F32 { max(color.r, max(color.g, color.b)) }

// The same colour at full brightness. Black stays black.
pub fn vivid(color: Rgb) -> Rgb { color / max(peak(color), 0.0001) }

// Like `vivid`, but as wet paint looks: strong colours are deeper, and pale ones are nearer white.
pub fn wet(color: Rgb) -> Rgb {
  full = vivid(color)
  paleness = smoothstep(0.1, 0.6, min(full.r, min(full.g, full.b)))
  full.map(level => max(level, 0).pow(mix(1.7, 0.7, paleness)))
}
