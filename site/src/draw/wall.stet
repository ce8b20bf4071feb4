// The old stone wall. Its face is in shade, so it's lit only by the garden and the falling light.
import shading { Rgb, Vec2, exp, floor, fract, noise, rgb, saturate, smoothstep, vec2 }
import ../stage
import ./lighting { Lighting }
import ./patterns { billows, speckle }

const stone_size: Vec2 = vec2(7, 3.2)
const coping_depth: F32 = 2

// How far a place is below the wall's top edge, measured square to that edge.
pub fn depth_at(at: Vec2) -> F32 {
  slope = stage.wall_top(at.x + 0.5) - stage.wall_top(at.x - 0.5)
  (at.y - stage.wall_top(at.x)) / (1 + slope * slope).sqrt()
}

pub fn color_at(at: Vec2, lighting: Lighting) -> Rgb {
  depth = depth_at(at)
  glow = lighting.glow_at(at)
  from_beds = lighting.beds_at(at.x) * (exp((at.y - stage.ground_y) * 0.07) * 0.5)
  under_coping = 0.3 + smoothstep(0, 4, depth - coping_depth) * 0.7
  face = stones(at)
    * ((lighting.daylight * rgb(0.09, 0.1, 0.17) + 0.035) * under_coping + from_beds + glow * 1.1)
  face.mix(
    coping(at, depth) * (lighting.daylight * 0.8 + glow + 0.02),
    lighting.cover(depth - coping_depth),
  )
}

fn stones(at: Vec2) -> Rgb {
  uneven = at + vec2(noise(at * 0.35), noise(at * 0.22 + 9)) * 0.8
  course = floor(uneven.y / stone_size.y)
  along = uneven.x / stone_size.x
  place =
    vec2(along + noise(vec2(along * 0.7, course)) * 0.7 + course * 0.43, uneven.y / stone_size.y)
  within = (place.map(fract) - 0.5) * stone_size
  corner = (within.abs() - stone_size / 2 + 0.8).max(Vec2.zero())
  face = smoothstep(0.8, 0.55, corner.length())
  relief = 1 - corner.y * within.y.sign() * 0.6

  kind = speckle(place.map(floor))
  weathering = billows(at * 0.5 + kind * 40)
  stone =
    rgb(0.2, 0.125, 0.09).mix(rgb(0.125, 0.11, 0.11), kind) * ((0.55 + weathering * 0.8) * relief)
  moss = smoothstep(0.45, 0.75, noise(at * 0.07) * 0.6 + weathering * 0.4)
  rgb(0.055, 0.045, 0.04).mix(stone, face).mix(rgb(0.05, 0.1, 0.04), moss * 0.55)
}

fn coping(at: Vec2, depth: F32) -> Rgb {
  joint = smoothstep(0, 0.03, (fract(((at.x + 4).abs() + at.y * 0.5) / 6) - 0.5).abs())
  rounded = 1.15 - saturate(depth / coping_depth) * 0.85
  rgb(0.5, 0.4, 0.3) * (rounded * (0.45 + joint * 0.55) * (0.7 + noise(at * 1.3) * 0.4))
}
