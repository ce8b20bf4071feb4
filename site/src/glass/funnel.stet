// A wide glass funnel, which gathers whatever is left of the rainbow back into one rope.
import shading { Vec2, sin, vec2 }
import ../motion { Motion, syrup_speed }
import ./piece { Piece }

// These are measured from the funnel's throat.
pub const half_width: F32 = 24
pub const throat: F32 = 2
pub const depth: F32 = 6

// The height of the dish at this distance from the middle. It steepens toward the throat.
pub fn dish_y(x: F32) -> F32 {
  -depth * (max(x.abs() - throat, 0) / (half_width - throat)).sqrt()
}

pub fn rough_outline(local: Vec2) -> F32 {
  max(local.x.abs() - half_width, max(local.y - dish_y(local.x) - 1, -depth - 1 - local.y))
}

pub fn act_on(funnel: Piece, edit grain: Motion, time: F32) {
  (x, y) = (grain.at.x - funnel.at.x, grain.at.y - funnel.at.y)

  // Each lane rides at its own height, which gives the film of light a thickness.
  lift = 0.9 + grain.lane * 0.4
  is_on_dish = -depth - 2 < y < 1 and x.abs() < half_width and -lift - 0.3 < y - dish_y(x) < 0.5
  if is_on_dish and x.abs() > throat {
    slide(edit grain, x, y - dish_y(x) + lift)
  } else if x.abs() <= throat + 0.5 and -2 < y < 1.5 {
    mix(edit grain, vec2(x, y))
  } else if grain.phase == :sliding {
    drop(edit grain, time)
  }
}

// A grain that slips through the dish is no longer sliding, so a pot can catch it.
pub fn let_through(edit grain: Motion) {
  if grain.phase == :sliding { grain.enter(:poured) }
}

// `sunk` is how far the grain is below the height at which it rides.
fn slide(edit grain: Motion, x: F32, sunk: F32) {
  inward = -x.sign()
  grain.enter(:sliding)
  grain.heading = vec2(inward, dish_y(x + inward) - dish_y(x) - sunk).normalize_or_zero()

  // Lanes slide at different speeds, which smooths the drops out again.
  grain.speed = syrup_speed * (1.4 + grain.lane * 0.35)
}

// Grains from both sides cross to their own lanes, so the rope is one colour all the way through.
fn mix(edit grain: Motion, local: Vec2) {
  grain.enter(:sliding)
  grain.heading = (vec2(grain.lane * 1.3, 1.9) - local).normalize_or_zero()
}

// The rope coils as it leaves, as syrup does.
fn drop(edit grain: Motion, time: F32) {
  grain.enter(:poured)
  grain.heading = vec2(sin(time * 4) * 0.25, 1).normalize_or_zero()
  grain.speed = syrup_speed
}
