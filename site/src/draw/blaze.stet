// A tree that's drenched in light: flames run over its leaves, and sparks rise from it.
import gpu
import graphics { RenderPass }
import shading { Quad, Rgb, Vec2, direction, exp, fract, noise, random, sin, smoothstep, vec2 }
import ../garden/crown { Crown }
import ../garden/parts { Part }
import ../tint
import ./patterns { one_strand }

// However much is poured, the tree keeps some of its shape.
pub fn strength(crown: Crown) -> Rgb { tint.wet(crown.blaze) * (1 - exp(-tint.peak(crown.blaze))) }

// Pulses run down the wood, all the way to the roots.
pub fn flame(crown: Crown, part: Part, at: Vec2, time: F32) -> Rgb {
  if part.shape == :stalk {
    pulse = sin(at.y * 0.5 - time * 4 + noise(at * vec2(2.5, 0.3)) * 5) * 0.5 + 0.5
    return strength(crown) * (0.1 + pulse.powi(3) * 1.8)
  }

  lick = noise(part.from * 0.25 + vec2(0, time * 1.4)) * (0.4 + noise(part.from * 9) * 1.1)
  color = strength(crown).mix(one_strand(strength(crown), part.to.x * 0.37 + time * 0.1), 0.4)
  color * (0.1 + lick.powi(4) * 11)
}

data Spark { at: Vec2, color: Rgb }

pub fn draw_sparks(edit pass: RenderPass, crown: Crown, time: F32) {
  if tint.peak(crown.blaze) < 0.01 { return }

  sparks = gpu.Buffer.filled_by(260, k => {
    life = fract(time * (0.15 + random(k) * 0.2) + F32(k) * 0.618)
    start = crown.center + direction(F32(k) * 2.4) * crown.radii * (F32(k) / 260).sqrt()
    at = start + vec2(sin(life * 7 + F32(k)) * 3 * life, life * -20)
    Spark { at, color: one_strand(strength(crown), F32(k) * 0.31) * (life * (1 - life) * 20) }
  })

  pass.draw_quads(
    sparks,
    :add,
    spark => Quad.square(spark.at, 0.4),
    (pixel, spark) => spark.color.with_alpha(smoothstep(0.5, 0, (pixel.uv - 0.5).length()).powi(2)),
  )
}
