// How the prisms, pots and funnel look. All the colours here are premultiplied.
import gpu
import graphics { RenderPass }
import shading {
  Quad, Rgb, Rgba, Vec2, black, direction, exp, gray, noise, rgb, saturate, sin, smoothstep,
  transparent, vec2,
}
import ../glass/funnel
import ../glass/piece { Piece }
import ../glass/pot
import ../glass/prism
import ../ledger { Paint }
import ../paint
import ../tint
import ../world { World }
import ./lighting { Lighting }

// What a pot holds. Two of its own hues swirl through the colour that they all mix to.
data Contents { surface_y: F32, mixed: Rgb, warm: Rgb, cool: Rgb }

const halo_radius: F32 = 17

data Model { glass: Piece, contents: Contents, is_chosen: Bool }

pub fn draw(edit pass: RenderPass, world: World, chosen: Size?, lighting: Lighting) {
  models = List.filled_by(world.glassware.size, k => {
    glass = world.glassware[k]
    held = if glass.kind is :pot(id) { world.light.pots[id] } else { paint.empty }
    Model { glass, contents: contents_of(held), is_chosen: chosen == k }
  })

  pass.draw_quads(
    gpu.Buffer.of(models),
    :premultiplied,
    model => model.quad(),
    (pixel, model) => model.color_at(pixel.position_2d(), lighting),
  )
}

fn contents_of(held: Paint) -> Contents {
  size = paint.size(held)
  Contents {
    surface_y: if size == 0 { 99 } else { pot.surface_y(size) },
    mixed: tint.wet(tint.of_paint(held)) * (1 + F32(size) / (F32(size) + 15_000) * 1.5),
    warm: tint.vivid(tint.of_hue(paint.hue_of_grain(held, size / 10) else :red)),
    cool: tint.vivid(tint.of_hue(paint.hue_of_grain(held, size * 9 / 10) else :red)),
  }
}

fn Model.quad(self) -> Quad {
  if @glass.kind == :funnel {
    return Quad.rectangle(@glass.at - vec2(0, 2.5), vec2(54, 16), 0)
  }

  Quad.square(@glass.at, halo_radius)
}

fn Model.color_at(self, at: Vec2, lighting: Lighting) -> Rgba {
  // Glass always catches a little of the sun, so that it can be found in the dark. It only takes a
  // little of the daylight's colour, or it would match the sky.
  sheen = gray(if @is_chosen { 1.1 } else { 0.25 })
    + lighting.daylight.mix(gray(tint.peak(lighting.daylight)), 0.7) * 0.45
    + lighting.glow_at(at) * 0.5
  local = @glass.to_local(at)
  match @glass.kind {
    :prism => prism_color(local, @glass.angle, sheen, lighting)
    :funnel => funnel_color(local, sheen, lighting)
    :pot(_) => {
      glass = pot_color(local, at - @glass.at, sheen, lighting)
      inside = @contents.color_at(local, at - @glass.at, lighting)

      // The paint outshines the glass's haze, which would otherwise turn it chalky.
      glass * (1 - inside.a * 0.85) + inside + @contents.halo(at - @glass.at) * (1 - glass.a)
    }
  }
}

// Clear glass shows as a bright edge, a dark line on each side of that, and a faint haze. The dark
// lines and the smoke in the glass are what show against a bright sky.
fn clear_glass(outline: F32, sheen: Rgb, lighting: Lighting) -> Rgba {
  edge = smoothstep(-0.32, -0.08, outline)
  shade = smoothstep(0.5, 0, (outline + 0.5).abs())
  haze = 0.015 + exp(min(outline, 0) * 1.1) * 0.13
  glass = (sheen * (edge * 0.9 + haze)).with_alpha(0.4 + max(edge * 0.5, shade * 0.55))
  black.with_alpha(smoothstep(0.75, 0.3, outline) * 0.85).mix(glass, lighting.cover(outline))
}

// Each face is a bevel, which is brighter the more it turns toward the sun.
fn prism_color(local: Vec2, angle: F32, sheen: Rgb, lighting: Lighting) -> Rgba {
  outline = max(prism.outline(local), local.length() - 1.92 * prism.inradius)
  facing = prism.nearest_face(local).rotate(direction(angle)).dot(vec2(-0.3, -0.4)) + 0.5
  bevel = lighting.cover(-1.3 - outline) * (0.02 + facing * facing * 0.25)
  ridge = smoothstep(0.16, 0, (outline + 1.3).abs()) * 0.25
  streak = smoothstep(0.3, 1, sin(local.x * 0.9 + local.y * 0.7 + angle * 4)) * 0.06
  facets = sheen * rgb(0.8, 0.95, 1) * ((bevel + ridge + streak) * lighting.cover(outline))
  clear_glass(outline, sheen, lighting) + facets.with_alpha(0)
}

// The dish is seen a little from above, so its far rim shows as a shallow arc.
fn funnel_color(local: Vec2, sheen: Rgb, lighting: Lighting) -> Rgba {
  x = local.x.abs() - 0.7
  slope = (funnel.dish_y(x + 0.3) - funnel.dish_y(x - 0.3)) / 0.6
  under = (local.y - funnel.dish_y(x) - 0.5) / (1 + slope * slope).sqrt()
  arc = saturate(1 - (local.x / (funnel.half_width + 0.7)).powi(2)).sqrt()
  rim_y = -funnel.depth - 0.9
  dish = max(max(under, rim_y - arc * 1.3 - local.y), x - funnel.half_width)
  spout = max(x - funnel.throat + local.y * 0.08, (local.y - 0.2).abs() - 3)
  outline = min(dish, spout)
  near_rim = smoothstep(0.2, 0.04, (rim_y + arc * 1.1 - local.y).abs()) * lighting.cover(outline)
  (clear_glass(outline, sheen, lighting) + sheen.opaque() * (near_rim * 0.5)) * 0.85
}

fn pot_outline(local: Vec2) -> F32 {
  flare = pot.lip.x - (local.y - pot.lip.y) * 0.75
  max(
    min(local.length() - pot.radius, max((local.x.abs() - flare) * 0.8, local.y)),
    pot.lip.y - local.y,
  )
}

// `offset` is from the pot's centre, and doesn't turn with it.
fn pot_color(local: Vec2, offset: Vec2, sheen: Rgb, lighting: Lighting) -> Rgba {
  toward_sun = offset.normalize_or_zero().dot(vec2(-0.97, -0.1))
  gleam = smoothstep(0.4, 0.15, (offset.length() - 4.6).abs()) * smoothstep(0.8, 0.97, toward_sun)
  outline = pot_outline(local)
  smoked = black.with_alpha(lighting.cover(outline + 0.5) * 0.25)
  body = clear_glass(outline, sheen, lighting) + smoked + sheen.with_alpha(0.3) * gleam

  from_rim = vec2(max(local.x.abs() - pot.lip.x + 0.3, 0), local.y - pot.lip.y)
  brass = rgb(1, 0.62, 0.2) * sheen * (0.7 - from_rim.y * 1.2 + sin(local.x * 0.7 + 4) * 0.25)
  shadow = smoothstep(1, 0.6, from_rim.length()) * 0.85
  body
    .mix(black.opaque(), shadow)
    .mix(brass.max(gray(0)).opaque(), lighting.cover(from_rim.length() - 0.42))
}

// The paint stays level when its pot is tipped.
fn Contents.color_at(self, local: Vec2, offset: Vec2, lighting: Lighting) -> Rgba {
  depth = offset.y - @surface_y - sin(offset.x * 0.9 + lighting.time * 2.5) * 0.14
  cover = lighting.cover(max(pot_outline(local) + 0.45, -depth))
  if cover == 0 { return transparent }

  stirred = offset.rotate(direction(sin(lighting.time * 0.2) * 3 + offset.length() * 0.55))
  vein = sin(noise(stirred * 0.3 + 7) * 15 + lighting.time * 0.7)
  swirled = @mixed.mix(if vein > 0 { @warm } else { @cool }, vein.powi(6) * 0.35)
  roundness = 1.15 - (offset.length() / pot.radius).powi(2) * 0.7
  (swirled * (roundness + smoothstep(0.6, 0, depth) * 1.5)).opaque() * cover
}

// The fuller a pot is, the more it glows.
fn Contents.halo(self, offset: Vec2) -> Rgba {
  fullness = smoothstep(pot.radius, -3, @surface_y)
  (@mixed * (fullness * smoothstep(halo_radius, 0, offset.length()).powi(3) * 0.35)).with_alpha(0)
}
