// How a butterfly looks.
import gpu
import graphics { RenderPass }
import shading { Quad, Rgba, Vec2, direction, sin, smoothstep, vec2 }
import ../garden/butterflies { Butterfly }
import ./plants { shine }

pub fn draw(edit pass: RenderPass, swarm: [Butterfly], time: F32) {
  pass.draw_quads(
    gpu.Buffer.of(swarm),
    :alpha,
    butterfly => quad_of(butterfly, time),
    (pixel, butterfly) => color_at(pixel.uv * 2 - 1, butterfly),
  )
}

// It leans into its flight, and bobs with each beat of its wings.
fn quad_of(butterfly: Butterfly, time: F32) -> Quad {
  beat = sin(time * 15 + butterfly.quirk)
  across = direction(butterfly.velocity.x * 0.08) * 1.9
  Quad {
    center: butterfly.at + vec2(0, beat * 0.2),
    across: across * (0.62 + beat * 0.38),
    down: across.perpendicular() * 0.85,
  }
}

// Each side has a long forewing and a round hindwing, with a dark border.
fn color_at(place: Vec2, butterfly: Butterfly) -> Rgba {
  side = vec2(place.x.abs(), place.y)
  fore = ((side - vec2(0.5, -0.36)).rotate(direction(0.7)) / vec2(0.56, 0.34)).length()
  hind = (side - vec2(0.35, 0.3)).length() / 0.37
  wing = min(fore, hind)
  pattern = smoothstep(0.85, 0.65, wing) * (0.6 + side.x * 2.4)
  (shine(butterfly.pigment, butterfly.light) * pattern).with_alpha(smoothstep(1.08, 0.92, wing))
}
