// The sky as the garden sees it. Its time of day is set by the colours that are getting through.
import gpu
import graphics { RenderPass }
import shading {
  Quad, Rgb, Vec2, exp, floor, fract, gray, noise, rgb, saturate, sin, smoothstep, vec2,
}
import ../stage
import ../tint
import ./lighting { Lighting }
import ./patterns { billows, speckle }

data Palette { zenith: Rgb, horizon: Rgb, cloud: Rgb, hill: Rgb }
Palette is vector

const noon = Palette {
  zenith: rgb(0.02, 0.11, 0.42),
  horizon: rgb(0.3, 0.55, 0.85),
  cloud: rgb(0.95, 0.95, 1),
  hill: rgb(0.04, 0.15, 0.09),
}

const gold = Palette {
  zenith: rgb(0.26, 0.085, 0),
  horizon: rgb(1.5, 0.75, 0.04),
  cloud: rgb(1.6, 0.9, 0.1),
  hill: rgb(0.13, 0.08, 0),
}

const furnace = Palette {
  zenith: rgb(0.07, 0.001, 0),
  horizon: rgb(1.5, 0.07, 0),
  cloud: rgb(1.5, 0.15, 0),
  hill: rgb(0.04, 0.001, 0),
}

// Daylight is split into a white part, a yellow part and a red part, which each bring their own
// sky. Whatever green or blue is left over makes a twilight of its own colour.
fn palette_for(daylight: Rgb) -> Palette {
  white_part = min(daylight.r, min(daylight.g, daylight.b))
  yellow_part = smoothstep(0.14, 0.7, min(daylight.r, daylight.g) - white_part) * 0.85
  red_part = saturate((daylight.r - white_part) * 0.9 - yellow_part)
  green_part = saturate(daylight.g - daylight.r)
  warmth = smoothstep(0.35, 0, green_part)
  rest = rgb(0, green_part, daylight.b - white_part + green_part * 0.25) + rgb(0.015, 0.018, 0.04)
  twilight = Palette {
    zenith: rest * 0.05,
    horizon: rest * 0.5,
    cloud: rest * 0.5,
    hill: rest * 0.02,
  }

  noon * white_part + (gold * yellow_part + furnace * red_part) * warmth + twilight
}

pub fn color_at(at: Vec2, lighting: Lighting) -> Rgb {
  palette = palette_for(lighting.daylight)
  altitude = saturate((stage.ledge_y - at.y) / (stage.ledge_y - lighting.view.top_left.y))
  var color = palette.zenith.mix(palette.horizon, (1 - altitude).powi(2)) + stars(at, lighting)
  color = with_clouds(color, at, palette, lighting.time)

  for ridge in 0..3 {
    nearness = F32(ridge) / 2
    top = stage.ledge_y
      - 3
      + nearness * 4
      - billows(vec2(at.x * 0.035, nearness * 9)) * (12 - nearness * 4)
    color = color.mix(
      (palette.horizon * 0.6).mix(palette.hill, 0.35 + nearness * 0.6),
      lighting.cover(top - at.y),
    )
  }

  color + halo(at, lighting)
}

// A cloud is bright where it thins out toward the sun.
fn with_clouds(sky: Rgb, at: Vec2, palette: Palette, time: F32) -> Rgb {
  drifting = at * vec2(0.035, 0.11) - vec2(time * 0.012, 3.4)
  density = billows(drifting)
  sunward = saturate(0.6 + (density - billows(drifting - vec2(0.08, 0.2))) * 4)
  sky.mix((sky * 0.9).mix(palette.cloud, 0.15 + sunward * 0.7), smoothstep(0.52, 0.66, density))
}

// The sun is drawn over the stream, which then seems to well out of it.
pub fn draw_sun(edit pass: RenderPass, lighting: Lighting) {
  pass.draw_quads(
    gpu.Buffer.of([stage.sun_in(lighting.view)]),
    :alpha,
    at => Quad.square(at, 6.5),
    (pixel, _) => gray(5).with_alpha(smoothstep(0.5, 0.3, (pixel.uv - 0.5).length())),
  )
}

fn halo(at: Vec2, lighting: Lighting) -> Rgb {
  offset = at - stage.sun_in(lighting.view)
  distance = offset.length()
  beams = noise(offset.normalize_or_zero() * 5 + lighting.time * 0.15)
  glare = exp((5 - distance) * 0.55) * 0.8 + exp(distance * -0.11) * (0.25 + beams * 0.5)
  (lighting.daylight * rgb(1, 0.85, 0.6) + 0.15) * min(glare, 2)
}

fn stars(at: Vec2, lighting: Lighting) -> Rgb {
  cell = (at / 3).map(floor)
  center = (cell + vec2(speckle(cell), speckle(cell + 31)) * 0.8 + 0.1) * 3
  brightness = speckle(cell + 77).powi(8) * (1.2 + sin(lighting.time * 2 + center.x * 9) * 0.5)
  gray(
    smoothstep(0.25, 0, (at - center).length()) * brightness
      * smoothstep(0.4, 0.05, tint.peak(lighting.daylight))
  )
}
