// A slice through the soil. The runoff sinks in straight veins, which are then twirled around knots
// among the roots, as the ink is for marbled paper.
import gpu
import graphics { Frame, Texture }
import shading { Rgb, Vec2, direction, exp, noise, rgb, sin, smoothstep, transparent, vec2 }
import ../garden/beds { bed_count }
import ../garden/runoff { Runoff, layer_count }
import ../stage
import ../tint
import ./lighting { Lighting }
import ./patterns { billows, one_strand }

// How far down the oldest runoff has got.
const stain_depth: F32 = 54

// The runoff's layers, with a row of pixels for each.
pub data Stain { layers: Texture, sunk: F32 }

pub fn render_stain(edit frame: Frame, seepage: Runoff) -> Stain {
  colors = gpu.Buffer.of(seepage.layers)
  layers = frame.render_to_texture(bed_count, layer_count, transparent, (edit pass) => {
    pass.fill(pixel => colors.items()[pixel.row() * bed_count + pixel.column()])
  })

  Stain { layers, sunk: seepage.sunk() }
}

pub fn color_at(at: Vec2, stain: Stain, knots: [Vec2], lighting: Lighting) -> Rgb {
  depth = at.y - stage.ground_y
  earth = rgb(0.05, 0.028, 0.018) * (billows(at * vec2(0.2, 0.5)) * (0.6 + noise(at * 3) * 0.8))
  lit = earth * (lighting.beds_at(at.x) * (exp(depth * -0.08) * 0.6 + 0.15) + 0.03)
  lit + marbling(untwirl(at, knots, lighting.time), stain, lighting.time)
}

// Where a place would be if the veins ran straight down.
fn untwirl(at: Vec2, knots: [Vec2], time: F32) -> Vec2 {
  var place = at, way: F32 = 1
  for knot in knots {
    way = -way
    nearness = smoothstep(11, 0, (place - knot).length())
    if nearness == 0 { continue }

    twist = way * (3.4 + sin(time * 0.21 + knot.x) * 1.8) * nearness * nearness
    place = knot + (place - knot).rotate(direction(twist))
  }

  place + vec2(sin(place.y * 0.33 + place.x * 0.12 - time * 0.3) * 2, 0)
}

// The soil sorts the light a little, so each vein leans toward one of the colours in it.
fn marbling(place: Vec2, stain: Stain, time: F32) -> Rgb {
  depth = (place.y - stage.ground_y) / stain_depth * (0.8 + noise(vec2(place.x * 0.5, 3)) * 0.5)
  light =
    stain.layers.sample(vec2(beds.across(place.x), depth - stain.sunk / F32(layer_count))).rgb()
  brightness = (1 - exp(tint.peak(light) * -1.1)) * smoothstep(1, 0.1, depth)

  sinking = (place.y - time * 3.6) * 0.05
  streaks =
    noise(vec2(place.x * 0.7, sinking)) * 0.6 + noise(vec2(place.x * 2.1, sinking * 2)) * 0.4
  vein = smoothstep(0.46, 0.8, streaks)
  puddle = exp(max(depth, 0) * -48) * brightness * 3
  (one_strand(tint.wet(light), place.x * 0.075) * (0.008 + vein * 0.8) + tint.wet(light) * puddle)
    * brightness
}
