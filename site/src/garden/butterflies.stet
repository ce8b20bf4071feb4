// Butterflies, which each go wherever their own colour is brightest. When the cornflowers go black,
// the blue ones leave to circle the pot that has the blue.
import shading { Rgb, Vec2, black, noise, rgb, smoothstep, vec2 }
import ../stage { step_seconds }
import ./beds { Beds }

// `quirk` makes each one wander in its own way, and `light` is what's shining on it.
pub data Butterfly {
  at: Vec2,
  velocity: Vec2 = Vec2.zero(),
  pigment: Rgb,
  quirk: F32,
  light: Rgb = black,
}

// Something that glows: a pot, a tree or a flower bed.
pub data Lure { at: Vec2, light: Rgb }

const pigments: [Rgb; 3] = [rgb(0.04, 0.3, 1.4), rgb(1.4, 0.2, 0.01), rgb(0.45, 1.3, 0.12)]

pub fn hatch() -> List<Butterfly> {
  List.filled_by(15, k => {
    quirk = F32(k) * 7.3
    Butterfly { at: favorite_bed(quirk, 0), pigment: pigments[k % pigments.size], quirk }
  })
}

fn favorite_bed(quirk: F32, time: F32) -> Vec2 {
  vec2((quirk + time * 0.02).sin() * 72, stage.ground_y - 15)
}

pub fn Butterfly.fly(edit self, lures: [Lure], soaked: Beds, time: F32) {
  bed = favorite_bed(@quirk, time)
  var best = Lure { at: bed, light: soaked.shining[beds.bed_at(bed.x)] }
  for lure in lures {
    if @liking(lure) > @liking(best) + 0.05 { best = lure }
  }

  whim = vec2(noise(vec2(@quirk, time * 0.7)), noise(vec2(time * 1.1, @quirk))) - 0.5
  toward = best.at + whim * vec2(30, 16) - @at
  @velocity = @velocity.mix(toward * (2 / (1 + toward.length() * 0.14)), 3 * step_seconds)
  @at += @velocity * step_seconds
  @light = soaked.shining[beds.bed_at(@at.x)].max(
    best.light * smoothstep(35, 12, (best.at - @at).length())
  )
}

fn Butterfly.liking(self, lure: Lure) -> F32 {
  liked = @pigment * @pigment * lure.light
  liked.r + liked.g + liked.b
}
