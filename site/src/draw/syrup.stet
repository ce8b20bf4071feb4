// The falling light. Its grains are added up in a texture, which is then shaded as one thick
// liquid.
// So nothing paints the stream white: it's white wherever every hue is present.
import gpu
import graphics { Frame, RenderPass, Texture }
import shading {
  Camera2d, Quad, Rgba, Vec2, Vec3, direction, exp, fract, sin, saturate, smoothstep, transparent,
  vec2, vec3,
}
import ../ledger { Grain }
import ../motion { Motion }
import ../stage
import ../tint

// A premultiplied picture of the liquid.
pub fn render(edit frame: Frame, grains: gpu.Buffer<Grain<Motion>>, view: Camera2d) -> Texture {
  sum = frame.render_to_texture(frame.width, frame.height, transparent, (edit pass) => {
    pass.camera = view
    add_up(edit pass, grains, stage.sun_in(view))
  })

  frame.render_to_texture(frame.width, frame.height, transparent, (edit pass) => {
    pass.fill_with_alpha(:replace, pixel => color_at(pixel.uv, sum, view))
  })
}

// The texture's alpha is how many grains deep the light lies.
fn add_up(edit pass: RenderPass, grains: gpu.Buffer<Grain<Motion>>, sun: Vec2) {
  pass.draw_quads(
    grains,
    :sum,
    grain => smear(grain.motion),
    (pixel, grain) => {
      if is_behind(sun, grain.motion) { return none }

      weight = saturate(1 - (pixel.uv * 2 - 1).length_squared()).powi(2)
      size = smear_size(grain.motion)
      tint.of_hue(grain.hue).opaque() * (weight / max(size.x * size.y, 1))
    },
  )
}

// Where the sun is drawn further along its stream, a grain only shows once it has got that far.
fn is_behind(sun: Vec2, motion: Motion) -> Bool {
  motion.airtime < 1 and motion.phase == :sunlit and motion.at.x < sun.x
}

fn smear(motion: Motion) -> Quad {
  size = smear_size(motion)
  Quad {
    center: motion.at,
    across: motion.heading * size.x,
    down: motion.heading.perpendicular() * size.y,
  }
}

// A long smear can't follow a curl, and would stick out of it as a spike. So stirring rounds it.
fn smear_size(motion: Motion) -> Vec2 {
  calm = calm_size(motion)
  calm.mix(vec2(1.15, 1.15) * (calm.x * calm.y).sqrt(), motion.stirred)
}

// Long smears melt together into a smooth rope, and short ones break up into drops.
fn calm_size(motion: Motion) -> Vec2 {
  match motion.phase {
    :sunlit => vec2(4.2, 1.15)
    :combed => vec2(2.6, 0.7).mix(vec2(1.25, 1.15), saturate(motion.age / 2.5))
    :sliding => vec2(2, 0.9)
    :poured => vec2(2, 1).mix(vec2(3.6, 1.2), saturate(motion.age * 3))
    :potted => vec2(1.5, 1.15)
    :trickling => vec2(0.7, 0.28)
  }
}

fn thickness(sum: Texture, uv: Vec2) -> F32 { (1 + sum.sample(uv).a * 0.5).ln() }

// The liquid is lit from inside, is deeper in colour at its edges, and has a wet shine.
fn color_at(uv: Vec2, sum: Texture, view: Camera2d) -> Rgba {
  here = sum.sample(uv)
  if here.a < 0.01 { return transparent }

  (right, below) = (vec2(0.25, 0) / view.size, vec2(0, 0.25) / view.size)
  slope = vec2(
    thickness(sum, uv - right) - thickness(sum, uv + right),
    thickness(sum, uv - below) - thickness(sum, uv + below),
  )
  normal = Vec3.of(slope, 0.6).normalize_or_zero()
  gloss = saturate(normal.dot(vec3(-0.42, -0.42, 0.805))).powi(40)
  color = tint.wet(here.rgb())
  body = color * (0.2 + (1 - exp(here.a * -0.11)) * 2.3 * normal.z.powi(2))
  cover = smoothstep(0.9, 1.5, here.a)
  (body + (color + 0.7) * (gloss * 1.5)).opaque() * cover
    + (color * saturate(here.a)).with_alpha(0) * 0.2
}

// Each grain glints in its own colour now and then, which shows what the white is made of.
pub fn draw_glitter(edit pass: RenderPass, grains: gpu.Buffer<Grain<Motion>>, view: Camera2d) {
  sun = stage.sun_in(view)
  pass.draw_quads(
    grains,
    :alpha,
    grain => glint(grain),
    (pixel, grain) => {
      if is_behind(sun, grain.motion) { return none }

      cover = smoothstep(0.5, 0.2, (pixel.uv - 0.5).length())
      (tint.vivid(tint.of_hue(grain.hue)) * 3).with_alpha(cover * 0.85)
    },
  )
}

// A ray's grains are all in one place, so their glints are scattered a little around it.
fn glint(grain: Grain<Motion>) -> Quad {
  quirk = grain.motion.lane * 91 + F32(Int(grain.hue)) * 2.4
  at = grain.motion.at + direction(quirk) * (fract(quirk * 3.7) * 1.3)
  Quad.square(at, saturate(sin(grain.motion.airtime * 3 + quirk * 5)) * 0.16)
}
