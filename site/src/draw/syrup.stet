// The falling light. Its grains are added up in a texture, which is then shaded as one thick
// liquid.
// So nothing paints the stream white: it's white wherever every hue is present.
import gpu
import graphics { Frame, RenderPass, Texture }
import shading {
  Camera2d, Quad, Rgba, Vec2, Vec3, exp, saturate, smoothstep, transparent, vec2, vec3,
}
import ../ledger { Grain }
import ../motion { Motion }
import ../tint

// A premultiplied picture of the liquid.
pub fn render(edit frame: Frame, grains: gpu.Buffer<Grain<Motion>>, view: Camera2d) -> Texture {
  sum = frame.render_to_texture(frame.width, frame.height, transparent, (edit pass) => {
    pass.camera = view
    add_up(edit pass, grains)
  })

  frame.render_to_texture(frame.width, frame.height, transparent, (edit pass) => {
    pass.fill_with_alpha(:replace, pixel => color_at(pixel.uv, sum, view))
  })
}

// The texture's alpha is how many grains deep the light lies.
fn add_up(edit pass: RenderPass, grains: gpu.Buffer<Grain<Motion>>) {
  pass.draw_quads(
    grains,
    :sum,
    grain => smear(grain.motion),
    (pixel, grain) => {
      weight = saturate(1 - (pixel.uv * 2 - 1).length_squared()).powi(2)
      tint.of_hue(grain.hue).opaque() * weight
    },
  )
}

fn smear(motion: Motion) -> Quad {
  scale: F32 = if motion.phase == :trickling { 0.25 } else { 1 }
  Quad {
    center: motion.at,
    across: motion.heading * (1.9 * scale),
    down: motion.heading.perpendicular() * (0.95 * scale),
  }
}

fn thickness(sum: Texture, uv: Vec2) -> F32 { (1 + sum.sample(uv).a * 0.4).ln() }

fn color_at(uv: Vec2, sum: Texture, view: Camera2d) -> Rgba {
  here = sum.sample(uv)
  if here.a < 0.05 { return transparent }

  (right, below) = (vec2(0.3, 0) / view.size, vec2(0, 0.3) / view.size)
  slope = vec2(
    thickness(sum, uv - right) - thickness(sum, uv + right),
    thickness(sum, uv - below) - thickness(sum, uv + below),
  )
  normal = Vec3.of(slope, 0.8).normalize_or_zero()
  gloss = saturate(normal.dot(vec3(-0.5, -0.45, 0.74))).powi(24)
  body = 0.45 + (1 - exp(here.a * -0.12)) * 1.2
  (tint.vivid(here.rgb()) * (body * normal.z + gloss * 1.5)).opaque()
    * smoothstep(0.05, 0.9, here.a)
}
