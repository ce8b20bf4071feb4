// What all the glassware has in common. It floats wherever it's left.
import math
import shading { Camera2d, Vec2, direction, mix, vec2 }
import ../ledger { PotId }
import ../stage { step_seconds }
import ./funnel
import ./pot
import ./prism

pub type Kind = prism | funnel | pot(PotId)

// A piece glides toward `goal` and turns toward `goal_angle`. Angles run clockwise from upright.
pub data Piece {
  kind: Kind,
  at: Vec2,
  goal: Vec2,
  angle: F32 = 0,
  goal_angle: F32 = 0,
  haste: F32 = 14,
}

pub fn Piece.new(kind: Kind, at: Vec2, angle: F32 = 0) -> Piece {
  Piece { kind, at, goal: at, angle, goal_angle: angle }
}

pub fn Piece.carry_to(edit self, goal: Vec2) { (@goal, @haste) = (goal, 14) }
pub fn Piece.drift_to(edit self, goal: Vec2) { (@goal, @haste) = (goal, 1.8) }

pub fn Piece.glide(edit self) {
  @at = @at.mix(@goal, @haste * step_seconds)
  @angle = mix(@angle, @goal_angle, 4 * step_seconds)
}

pub fn Piece.keep_within(edit self, view: Camera2d) {
  corner = view.top_left + 4
  @goal =
    @goal.max(corner).min(vec2(view.top_left.x + view.size.x - 4, stage.ground_y - pot.radius))
}

// A prism turns by a notch. A pot tips, or stands up again.
pub fn Piece.work(edit self) {
  match @kind {
    :prism => @twist(math.tau / 18)
    :pot(_) => if @is_tipped() { @stand_up() } else { @tip() }
    :funnel => {}
  }
}

// A pot tips away from the place where the stream falls.
pub fn Piece.tip(edit self) {
  if @kind is :pot(_) {
    @goal_angle = pot.pouring_angle.copysign(@at.x - stage.stream_x)
  }
}

pub fn Piece.stand_up(edit self) {
  if @kind is :pot(_) { @goal_angle = 0 }
}

pub fn Piece.twist(edit self, angle: F32) {
  if @kind == :prism { @goal_angle += angle }
}

pub fn Piece.is_tipped(self) -> Bool { @kind is :pot(_) and @goal_angle != 0 }

// Roughly how far a place is outside the piece.
pub fn Piece.distance_to(self, at: Vec2) -> F32 {
  local = @to_local(at)
  match @kind {
    :prism => prism.outline(local)
    :pot(_) => local.length() - pot.radius
    :funnel => funnel.rough_outline(local)
  }
}

// A place in the world, as the piece would see it if it stood upright at the origin.
pub fn Piece.to_local(self, at: Vec2) -> Vec2 { (at - @at).rotate(direction(-@angle)) }

// A quick test that spares most grains a closer look.
pub fn Piece.is_within(self, reach: F32, at: Vec2) -> Bool {
  (at.y - @at.y).abs() < reach and (at.x - @at.x).abs() < reach
}
