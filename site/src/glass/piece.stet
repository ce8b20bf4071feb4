// What all the glassware has in common. It floats wherever it's left.
import math
import shading { Camera2d, Vec2, direction, mix, vec2 }
import ../ledger { PotId }
import ../stage { step_seconds }
import ./funnel
import ./pot
import ./prism

pub type Kind = prism | funnel | pot(PotId)

// A piece glides toward `goal` and turns toward `goal_angle`. Angles run clockwise from upright.
pub data Piece { kind: Kind, at: Vec2, goal: Vec2, angle: F32 = 0, goal_angle: F32 = 0 }

pub fn Piece.new(kind: Kind, at: Vec2, angle: F32 = 0) -> Piece {
  Piece { kind, at, goal: at, angle, goal_angle: angle }
}

pub fn Piece.glide(edit self) {
  @at = @at.mix(@goal, 14 * step_seconds)
  @angle = mix(@angle, @goal_angle, 4 * step_seconds)
}

pub fn Piece.keep_within(edit self, view: Camera2d) {
  corner = view.top_left + 4
  @goal = @goal.max(corner).min(vec2(-corner.x, stage.ground_y - pot.radius))
}

// A prism turns by a notch. A pot tips toward the nearer end of the garden, or stands up again.
pub fn Piece.work(edit self) {
  match @kind {
    :prism => @twist(math.tau / 18)
    :pot(_) => @goal_angle = if @is_tipped() { 0 } else { pot.pouring_angle.copysign(@at.x) }
    :funnel => {}
  }
}

pub fn Piece.twist(edit self, angle: F32) {
  if @kind == :prism { @goal_angle += angle }
}

pub fn Piece.is_tipped(self) -> Bool { @kind is :pot(_) and @goal_angle != 0 }

// Roughly how far a place is outside the piece.
pub fn Piece.distance_to(self, at: Vec2) -> F32 {
  local = @to_local(at)
  match @kind {
    :prism => prism.outline(local)
    :pot(_) => local.length() - pot.radius
    :funnel => funnel.rough_outline(local)
  }
}

// A place in the world, as the piece would see it if it stood upright at the origin.
pub fn Piece.to_local(self, at: Vec2) -> Vec2 { (at - @at).rotate(direction(-@angle)) }

// A quick test that spares most grains a closer look.
pub fn Piece.is_within(self, reach: F32, at: Vec2) -> Bool {
  (at.y - @at.y).abs() < reach and (at.x - @at.x).abs() < reach
}

// One prism and the funnel are already at work, and the spares stand on the wall, where they don't
// shelter the trees.
pub fn first_arrangement() -> List<Piece> {
  [
    Piece(:prism, vec2(-16.6, 29), angle: 0.2),
    Piece(:prism, vec2(70, stage.ledge_y - prism.inradius)),
    Piece(:prism, vec2(-70, stage.ledge_y - prism.inradius)),
    Piece(:funnel, vec2(4, 68)),
    Piece(:pot(0), vec2(20, stage.crest_y - pot.radius)),
    Piece(:pot(1), vec2(6.5, stage.crest_y - pot.radius)),
    Piece(:pot(2), vec2(-7, stage.crest_y - pot.radius)),
  ]
}
