// How plants sway, and how they shine.
import gpu
import graphics { Fragment, RenderPass }
import shading { Quad, Rgb, Rgba, Vec2, direction, mix, sin, smoothstep, vec2, white }
import ../garden/crown { Crown }
import ../garden/garden { Garden }
import ../garden/parts { Part }
import ../tint
import ./blaze
import ./lighting { Lighting }
import ./plant_shapes { Surface, stalk_margin }

// What a surface gives back of the light that reaches it. A strong pigment answers only to its own
// part of the spectrum, so without blue a cornflower is black, and not a dull green.
pub fn shine(pigment: Rgb, light: Rgb) -> Rgb {
  taste = pigment * pigment
  pigment * light * (total(taste * tint.vivid(light)) / max(total(taste), 1e-9))
}

fn total(color: Rgb) -> F32 { color.r + color.g + color.b }

pub fn draw(edit pass: RenderPass, parts: gpu.Buffer<Part>, garden: Garden, lighting: Lighting) {
  (time, growth, crowns) = (lighting.time, garden.growth, gpu.Buffer.of(garden.crowns))
  pass.draw_quads(
    parts,
    :alpha,
    part => sprouting(quad_of(part, time), part, growth),
    (pixel, part) => color_at(pixel, part, crowns.items(), lighting),
  )
}

// Plants come up from the middle of the garden outward, and their flowers open last.
fn sprouting(quad: Quad, part: Part, growth: F32) -> Quad {
  progress = growth * 1.6 - part.foot.x.abs() * 0.004
  height = smoothstep(0, 0.7, progress)
  size = if part.shape is :stalk | :leaf { height } else { smoothstep(0.55, 1, progress) }
  Quad {
    center: part.foot.mix(quad.center, height),
    across: quad.across * size,
    down: quad.down * size,
  }
}

fn quad_of(part: Part, time: F32) -> Quad {
  (from, to) = (blown(part, part.from, time), blown(part, part.to, time))
  if part.shape == :stalk { return Quad.stroke(from, to, part.radius + stalk_margin) }

  flutter = direction(sin(time * 1.7 + part.from.x * 1.3 + part.from.y * 2.1) * 0.08)
  span = (to - from).rotate(flutter)
  down = span.normalize_or_zero().perpendicular() * part.radius
  if part.shape == :leaf {
    return Quad { center: from + span / 2, across: span / 2, down }
  }

  Quad { center: from, across: span, down }
}

// Gusts travel along the border, and bend each plant more toward its top.
fn blown(part: Part, at: Vec2, time: F32) -> Vec2 {
  gust = sin(time * 0.9 - part.foot.x * 0.07) + sin(time * 1.9 + part.foot.x * 1.7) * 0.35
  at + vec2((at.y - part.foot.y).powi(2) * part.give * gust, 0)
}

fn color_at(pixel: Fragment, part: Part, crowns: [Crown], lighting: Lighting) -> Rgba? {
  at = pixel.position_2d()
  surface = plant_shapes.surface_of(part, pixel.uv * 2 - 1, at)
  cover = lighting.cover(surface.outline)
  if cover == 0 { return none }

  light = light_from(lighting.beds_at(at.x), lighting.glow_at(at), part.pigment)
  lit_color(part, surface, at, light, crowns, lighting.time).with_alpha(cover)
}

// The beds alone are bright enough to hide any tint. So where coloured light is falling on a plant,
// the plant takes less of the other colours from its bed. A pale one blushes most, since a strong
// pigment would only go black.
fn light_from(bed: Rgb, glow: Rgb, pigment: Rgb) -> Rgb {
  paleness = smoothstep(0, 0.6, min(pigment.r, min(pigment.g, pigment.b)))
  blush = smoothstep(0.04, 0.15, tint.peak(glow)) * mix(0.45, 0.92, paleness)
  bed * white.mix(tint.wet(glow), blush) + glow * 1.2
}

// All that a plant shows: its pigment and its wax in the light that reaches it, and its tree's
// flame.
fn lit_color(
  part: Part,
  surface: Surface,
  at: Vec2,
  light: Rgb,
  crowns: [Crown],
  time: F32,
) -> Rgb {
  color = shine(surface.pigment, light) + light * surface.wax
  id = part.tree else return color
  dryness = 1 - tint.peak(blaze.strength(crowns[id]))
  color * dryness + blaze.flame(crowns[id], part, at, time)
}
