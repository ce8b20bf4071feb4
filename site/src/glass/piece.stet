// What all the glassware has in common. It floats wherever it's left.
import math
import shading { Vec2, direction, mix }
import ../ledger { PotId }
import ../stage { step_seconds }
import ./funnel
import ./pot
import ./prism

pub type Kind = prism | funnel | pot(PotId)

// What a person can do to a piece. Picking it up changes nothing until it's carried.
pub type Handling = pick_up | carry_to(Vec2) | work | twist(F32)

// A piece glides toward `goal` and turns toward `goal_angle`. Angles run clockwise from upright.
// `left_at` is where it was left, for as long as the window hides that place.
pub data Piece {
  kind: Kind,
  at: Vec2,
  goal: Vec2,
  angle: F32 = 0,
  goal_angle: F32 = 0,
  haste: F32 = 14,
  left_at: Vec2? = none,
}

pub fn Piece.new(kind: Kind, at: Vec2, angle: F32 = 0) -> Piece {
  Piece { kind, at, goal: at, angle, goal_angle: angle }
}

pub fn Piece.handle(edit self, handling: Handling) {
  match handling {
    :pick_up => {}
    :carry_to(goal) => @carry_to(goal)
    :work => @work()
    :twist(angle) => @twist(angle)
  }
}

pub fn Piece.carry_to(edit self, goal: Vec2) { (@goal, @haste, @left_at) = (goal, 14, none) }
pub fn Piece.drift_to(edit self, goal: Vec2) { (@goal, @haste, @left_at) = (goal, 1.8, none) }

// Unlike a glide, this crosses no light on the way.
pub fn Piece.jump_to(edit self, place: Vec2) { (@at, @goal, @left_at) = (place, place, none) }

// A piece waits in a refuge until it's told to leave, or something else moves it.
pub fn Piece.take_refuge(edit self, place: Vec2) { (@at, @goal, @left_at) = (place, place, @goal) }

pub fn Piece.leave_refuge(edit self) {
  if @left_at is some(place) { @jump_to(place) }
}

pub fn Piece.glide(edit self) {
  @at = @at.mix(@goal, @haste * step_seconds)
  @angle = mix(@angle, @goal_angle, 4 * step_seconds)
}

// A prism turns by a notch. A pot tips, or stands up again.
fn Piece.work(edit self) {
  match @kind {
    :prism => @twist(math.tau / 18)
    :pot(_) => if @is_tipped() { @stand_up() } else { @tip() }
    :funnel => {}
  }
}

// A pot tips away from the place where the stream falls.
pub fn Piece.tip(edit self) {
  if @kind is :pot(_) {
    @goal_angle = pot.pouring_angle.copysign(@at.x - stage.stream_x)
  }
}

pub fn Piece.stand_up(edit self) {
  if @kind is :pot(_) { @goal_angle = 0 }
}

pub fn Piece.twist(edit self, angle: F32) {
  if @kind == :prism { @goal_angle += angle }
}

pub fn Piece.is_tipped(self) -> Bool { @kind is :pot(_) and @goal_angle != 0 }

// Roughly how far a place is outside the piece.
pub fn Piece.distance_to(self, at: Vec2) -> F32 {
  local = @to_local(at)
  match @kind {
    :prism => prism.outline(local)
    :pot(_) => local.length() - pot.radius
    :funnel => funnel.rough_outline(local)
  }
}

// A place in the world, as the piece would see it if it stood upright at the origin.
pub fn Piece.to_local(self, at: Vec2) -> Vec2 { (at - @at).rotate(direction(-@angle)) }

// A quick test that spares most grains a closer look.
pub fn Piece.is_within(self, reach: F32, at: Vec2) -> Bool {
  (at.y - @at.y).abs() < reach and (at.x - @at.x).abs() < reach
}
