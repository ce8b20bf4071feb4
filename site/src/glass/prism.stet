// Prisms, which are the only things in the air that treat one hue differently from another. Real
// glass can reflect violet back inside itself, so these keep to the simpler rule in spectrum.stet.
import shading { Vec2, direction, sin, vec2 }
import ../motion { Motion, syrup_speed }
import ../spectrum { Hue, least_power }
import ../stage { step_seconds }
import ./piece { Piece }

// From a prism's centre to the middle of each face.
pub const inradius: F32 = 4.4

// A little beyond its corners.
pub const reach: F32 = 2 * inradius + 1

// The outward normal of the face that's nearest to a place in the prism's own frame.
pub fn nearest_face(local: Vec2) -> Vec2 {
  side = vec2(if local.x < 0 { -0.866 } else { 0.866 }, -0.5)
  if local.y > local.dot(side) { vec2(0, 1) } else { side }
}

// The distance to the prism's outline, which is negative inside it.
pub fn outline(local: Vec2) -> F32 { local.dot(nearest_face(local)) - inradius }

// `bit` is this prism's bit in `Motion.inside_prisms`, so that each prism of a stack bends a grain
// once, even where they overlap.
pub fn act_on(prism: Piece, bit: u8, hue: Hue, edit grain: Motion, time: F32) {
  spec is_near = prism.is_within(reach, old grain.at)
  spec is_outside = not is_near or outline(prism.to_local(old grain.at)) > 0
  spec was_bent = (old grain.inside_prisms & bit) != 0

  // A grain is bent as it enters, by its own hue's turn, and at no other time.
  claim if is_outside or was_bent {
    identical(grain.heading, old grain.heading)
  } else {
    identical(grain.heading, turned(old grain.heading, turn_of(prism, hue, old grain)))
  }

  // This prism remembers the grain from then until it's clear, and leaves the others' bits alone.
  claim if not is_near {
    grain.inside_prisms == (old grain.inside_prisms & ~bit)
  } else {
    grain.inside_prisms
      == (old grain.inside_prisms | (if is_outside or was_bent { 0 } else { bit }))
  }

  // The bit stays set until the grain is well clear, or one that skims a face would bend twice.
  if not prism.is_within(reach, grain.at) {
    grain.inside_prisms &= ~bit
    return
  }

  if outline(prism.to_local(grain.at)) > 0 { return }

  if (grain.inside_prisms & bit) == 0 {
    grain.inside_prisms |= bit
    grain.heading = turned(grain.heading, turn_of(prism, hue, grain))
    grain.speed = dripping_speed(hue, time)
  }

  grain.enter(:combed)
  narrow_strand(prism, edit grain)
}

// A grain turns toward the inside of the face that it meets, and more so at a glancing angle. The
// turn is in the units of `spectrum.bend`, and is positive if it's clockwise.
fn turn_of(prism: Piece, hue: Hue, grain: Motion) -> Int {
  outward = nearest_face(prism.to_local(grain.at)).rotate(direction(prism.angle))
  slant = outward.cross(grain.heading)
  strength = F32(least_power) + slant.abs() * F32(100 - least_power)
  bend = spectrum.bend(hue, strength.to_int_clamped(least_power, 100))
  if slant < 0 { -bend } else { bend }
}

fn turned(heading: Vec2, turn: Int) -> Vec2 {
  heading.rotate(direction(F32(turn) / F32(spectrum.bends_per_radian)))
}

// Grains that arrive together, as a ray's do, all turn to the same side, and the bluer the further.
pub proof fn a_ray_fans_out_in_order(prism: Piece, ray: Motion, redder: Hue, bluer: Hue) {
  require Int(redder) < Int(bluer)

  spec less = turn_of(prism, redder, ray)
  spec more = turn_of(prism, bluer, ray)
  claim 0 < less < more or more < less < 0
}

// Any violet grain turns further than any red one, even at another prism or another angle.
pub proof fn violet_always_turns_more(one: Piece, violet: Motion, other: Piece, red: Motion) {
  claim turn_of(one, :violet, violet).abs() > turn_of(other, :red, red).abs()
}

// No turn reaches a right angle, so a larger one can never look like a smaller one.
pub proof fn turns_less_than_a_right_angle(prism: Piece, hue: Hue, grain: Motion) {
  claim turn_of(prism, hue, grain).abs() * 100 < 157 * spectrum.bends_per_radian
}

// Each hue's speed pulses to its own beat. The quick grains catch the slow ones, and make drops.
fn dripping_speed(hue: Hue, time: F32) -> F32 {
  syrup_speed * (1 + sin(time * 9 + F32(Int(hue)) * 2.4) * 0.05)
}

// Drawing each hue into a thin strand, without turning it, lets a pot take one and leave the next.
fn narrow_strand(prism: Piece, edit grain: Motion) {
  across = grain.heading.perpendicular()
  grain.at -= across * ((grain.at - prism.at).dot(across) * 4.5 * step_seconds)
}
