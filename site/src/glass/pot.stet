// Round-bellied paint pots. Light packs ever tighter in them, so they never overflow.
import shading { Vec2, direction, sin, vec2 }
import ../flow { flow_from, most_falling }
import ../ledger { Ledger, Paint, PotId, pot_count }
import ../motion { Motion, syrup_speed }
import ../paint
import ../stage { step_seconds }
import ./piece { Piece }

// These are measured from the centre of the belly.
pub const radius: F32 = 6
pub const lip: Vec2 = vec2(6.2, -5.2)
const neck_y: F32 = -2.4

pub const pouring_angle: F32 = 1.9
const spilling_angle: F32 = 1.2

// A pot that's whisked through the rainbow picks nothing up, so its paint stays pure on the way.
fn is_collecting(pot: Piece) -> Bool { pot.angle.abs() < 0.6 and (pot.goal - pot.at).length() < 1 }

// The paint's surface, which rises quickly at first and never reaches the lip.
pub fn surface_y(grains: Int) -> F32 {
  fullness = (F32(grains) / (F32(grains) + 6000)).sqrt()
  radius - 0.5 - fullness * 9
}

// Whether a grain is in the pot's mouth or its belly.
pub fn surrounds(pot: Piece, grain: Motion) -> Bool {
  if not can_touch(pot, grain) { return false }

  local = grain.at - pot.at
  (lip.y < local.y < neck_y and local.x.abs() < lip.x) or local.length() <= radius - 0.5
}

pub fn draw_to_bottom(pot: Piece, edit grain: Motion) {
  grain.enter(:potted)
  grain.heading = (pot.at + vec2(0, radius * 0.6) - grain.at).normalize_or_zero()
}

// Light slides around the outside of the belly.
pub fn act_on(pot: Piece, edit grain: Motion) {
  if not can_touch(pot, grain) { return }

  local = grain.at - pot.at
  if local.y >= neck_y and radius - 0.5 < local.length() < radius + 0.7 {
    grain.at.x += (syrup_speed * step_seconds).copysign(local.x)
    grain.heading = vec2(0, 1)
  }
}

// The inside of a pot, below its paint's surface or near its bottom, where grains come to rest.
pub data Well { pot: Piece, id: PotId, top: F32 }

pub fn well_of(glass: Piece, pots: [Paint]) -> Well? {
  :pot(id) = glass.kind else return none
  Well { pot: glass, id, top: glass.at.y + min(surface_y(paint.size(pots[id])), radius - 2.5) }
}

pub fn Well.has_caught(self, grain: Motion) -> Bool {
  grain.at.y > @top and can_touch(@pot, grain) and (grain.at - @pot.at).length() <= radius - 0.5
}

// Light that's sliding down the funnel passes behind a pot, so that a pot can stand in the funnel.
fn can_touch(pot: Piece, grain: Motion) -> Bool {
  pot.is_within(radius + 1, grain.at) and is_collecting(pot) and grain.phase != :sliding
}

// A tipped pot pours its hues in the proportions in which it holds them, and then stands up.
pub fn pour(edit pot: Piece, id: PotId, edit light: Ledger<Motion>, time: F32) {
  claim every other in 0..pot_count { other == id or light.pots[other] == (old light).pots[other] }
  claim light.rays == old light.rays and light.garden == old light.garden
  claim identical(light.wall, old light.wall)
  claim if old pot.angle.abs() < spilling_angle { identical(light, old light) }
  claim if old light.falling.size >= most_falling {
    light.falling.size <= old light.falling.size + 1
  }

  // Paint is never stuck in a pot that's on its side.
  claim if old pot.angle.abs() >= 1.5 and paint.size((old light).pots[id]) > 0 {
    paint.size(light.pots[id]) < paint.size((old light).pots[id])
  }

  if pot.angle.abs() < spilling_angle { return }

  held = paint.size(light.pots[id])
  if held == 0 { pot.goal_angle = 0 }
  due = if light.falling.size >= most_falling { 1 } else { flow_from(held) }
  for poured in 0..min(due, held) {
    invariant paint.size(light.pots[id]) == held - poured
    invariant light.falling.size == old light.falling.size + poured

    prove paint.size(light.pots[id]) > 0  // So no claim rests on the panic.
    hue = paint.next_hue(light.pots[id]) else panic("it has that many grains")
    light.pour(id, hue, over_lip(pot, motion.lane_for(held - poured), time))
  }
}

fn over_lip(pot: Piece, lane: F32, time: F32) -> Motion {
  side = pot.angle.sign()
  Motion {
    at: pot.at + vec2(lip.x * side * 0.8, lip.y + lane * 1.2).rotate(direction(pot.angle)),
    heading: vec2(side * 0.3 + sin(time * 3) * 0.15, 1).normalize_or_zero(),
    speed: syrup_speed * (1.1 + sin(time * 7) * 0.04),
    lane,
    phase: :poured,
  }
}
