// Prisms, which are the only things in the air that treat one hue differently from another. Real
// glass can reflect violet back inside itself, so these keep to the simpler rule in spectrum.stet.
import shading { Vec2, direction, sin, vec2 }
import ../motion { Motion, syrup_speed }
import ../spectrum { Hue }
import ../stage { step_seconds }
import ./piece { Piece }

// From a prism's centre to the middle of each face.
pub const inradius: F32 = 4.4

// The outward normal of the face that's nearest to a place in the prism's own frame.
pub fn nearest_face(local: Vec2) -> Vec2 {
  side = vec2(if local.x < 0 { -0.866 } else { 0.866 }, -0.5)
  if local.y > local.dot(side) { vec2(0, 1) } else { side }
}

// The distance to the prism's outline, which is negative inside it.
pub fn outline(local: Vec2) -> F32 { local.dot(nearest_face(local)) - inradius }

// `bit` is this prism's bit in `Motion.inside_prisms`, so that each prism of a stack bends a grain
// once, even where they overlap.
pub fn act_on(prism: Piece, bit: u8, hue: Hue, edit grain: Motion, time: F32) {
  // The bit stays set until the grain is well clear, or one that skims a face would bend twice.
  if not prism.is_within(2 * inradius + 1, grain.at) {
    grain.inside_prisms &= ~bit
    return
  }

  if outline(prism.to_local(grain.at)) > 0 { return }

  if (grain.inside_prisms & bit) == 0 {
    grain.inside_prisms |= bit
    refract(prism, hue, edit grain)
    grain.speed = dripping_speed(hue, time)
  }

  grain.enter(:combed)
  narrow_strand(prism, edit grain)
}

// A grain turns toward the inside of the face that it meets, and more so at a glancing angle.
fn refract(prism: Piece, hue: Hue, edit grain: Motion) {
  outward = nearest_face(prism.to_local(grain.at)).rotate(direction(prism.angle))
  slant = outward.cross(grain.heading)
  power = (55 + slant.abs() * 45).to_int_clamped(1, 100)
  angle = F32(spectrum.bend(hue, power)) / F32(spectrum.bends_per_radian)
  grain.heading = grain.heading.rotate(direction(angle.copysign(slant)))
}

// Each hue's speed pulses to its own beat. The quick grains catch the slow ones, and make drops.
fn dripping_speed(hue: Hue, time: F32) -> F32 {
  syrup_speed * (1 + sin(time * 9 + F32(Int(hue)) * 2.4) * 0.05)
}

// Drawing each hue into a thin strand, without turning it, lets a pot take one and leave the next.
fn narrow_strand(prism: Piece, edit grain: Motion) {
  across = grain.heading.perpendicular()
  grain.at -= across * ((grain.at - prism.at).dot(across) * 4.5 * step_seconds)
}
