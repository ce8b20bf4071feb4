// Blurring, and the last touches that turn amounts of light into a picture.
import graphics { Frame, Texture }
import shading { Camera2d, Rgb, Vec2, black, exp, gray, saturate, smoothstep, transparent, vec2 }
import ../tint

const taps = 5

// A small, soft copy of a picture. `radius` is in the world's units.
pub fn blur(edit frame: Frame, source: Texture, view: Camera2d, radius: F32) -> Texture {
  width = (view.size.x * 1.3).to_int_clamped(1, 1024)
  height = (view.size.y * 1.3).to_int_clamped(1, 1024)
  var blurred = source

  // The narrow passes come first, so that no thin line falls between the wide ones' samples.
  for reach in [vec2(0.2, 0), vec2(0, 0.2), vec2(1, 0), vec2(0, 1)] {
    (before, stride) = (blurred, reach * (radius / F32(taps)) / view.size)
    blurred = frame.render_to_texture(
      width,
      height,
      transparent,
      (edit pass) => pass.fill(pixel => smudge(before, pixel.uv, stride)),
    )
  }

  blurred
}

fn smudge(source: Texture, uv: Vec2, stride: Vec2) -> Rgb {
  var sum = black, total: F32 = 0
  for k in -taps..=taps {
    weight = exp((F32(k) / F32(taps)).powi(2) * -3.5)
    sum += source.sample(uv + stride * F32(k)).rgb() * weight
    total += weight
  }

  sum / total
}

pub fn develop(uv: Vec2, scene: Texture, painting: Texture, bloom: Texture) -> Rgb {
  in_front = scene.sample(uv)
  sharp = in_front.rgb() + painting.sample(uv).rgb() * saturate(1 - in_front.a)
  haze = bloom.sample(uv).rgb()
  vignette = 1.1 - (uv - 0.5).length_squared() * 0.6
  light = (sharp + haze * (0.04 + smoothstep(0.2, 1.6, tint.peak(haze)) * 0.3)) * vignette

  // Bright colours roll off together as well as channel by channel, so gold doesn't bleach to
  // lemon.
  peak = max(tint.peak(light), 0.0001)
  light.map(roll_off).mix(light * (roll_off(peak) / peak), 0.6)
}

fn roll_off(amount: F32) -> F32 { 1 - exp(amount * -1.6) }
