// Rings that show where the tool is, how wide it is, and which pot the brush is using.
import gpu
import graphics { RenderPass }
import shading { Quad, Rgba, Vec2, black, rgb, sin, smoothstep }
import ../brush
import ../glass/piece { Piece }
import ../glass/pot
import ../sponge
import ../tools { Tools }
import ./lighting { Lighting }

data Ring { at: Vec2, radius: F32, half_width: F32, is_dashed: Bool = false }

pub fn draw(edit pass: RenderPass, in_hand: Tools, glassware: [Piece], lighting: Lighting) {
  tool = in_hand.held else return

  // The ring is just outside the tool, so that it hides none of a stroke.
  radius = (if tool == :brush { brush.radius } else { sponge.radius }) + 0.4
  var rings: List<Ring> = [
    Ring { at: in_hand.tip, radius, half_width: if in_hand.is_down { 0.25 } else { 0.1 } },
  ]
  for glass in glassware {
    if tool == :brush and glass.kind == :pot(in_hand.pot) {
      rings.push(Ring { at: glass.at, radius: pot.radius + 3, half_width: 0.25, is_dashed: true })
    }
  }

  pass.draw_quads(
    gpu.Buffer.of(rings),
    :premultiplied,
    ring => Quad.square(ring.at, ring.radius + 1),
    (pixel, ring) => ring.color_at(pixel.position_2d() - ring.at, lighting),
  )
}

// A pale line on a dark one shows against anything.
fn Ring.color_at(self, offset: Vec2, lighting: Lighting) -> Rgba {
  outline = (offset.length() - @radius).abs() - @half_width
  dash = smoothstep(-0.7, -0.4, sin(offset.y.atan2(offset.x + 1e-6) * 16 - lighting.time * 2))
  shadow = black.with_alpha(lighting.cover(outline - 0.2) * 0.8)
  shadow.mix(rgb(1.2, 1.1, 0.85).opaque(), lighting.cover(outline))
    * (if @is_dashed { dash } else { 1 })
}
