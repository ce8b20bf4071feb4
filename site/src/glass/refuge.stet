// Where a piece waits while the window hides the place where it was left.
import shading { Camera2d, Vec2, vec2 }
import ../stage
import ./funnel
import ./piece { Kind, Piece, brought_in }
import ./pot
import ./prism

data Area { top_left: Vec2, bottom_right: Vec2 }

// The sun with its stream along the crest, and then all that's below: the rainbow and the funnel's
// rope, or the straight fall that's left without them.
const sunlit_areas: List<Area> = [
  Area { top_left: vec2(-63, 2), bottom_right: vec2(-15, 21) },
  Area { top_left: vec2(-25, 21), bottom_right: vec2(23, stage.ground_y) },
]

// The search goes far enough to take the funnel from the ground up to the sky.
const stride: F32 = 4
const most_strides = 22

// The nearest place that's wholly in view and out of the sun's stream, and that's clear of the
// other glass if there's room.
pub fn place_for(index: Size, glassware: [Piece], view: Camera2d) -> Vec2 {
  (kind, left_at) = (glassware[index].kind, glassware[index].goal)
  var taken = glassware.map(glass => area_of(glass.kind, glass.goal))
  _ = taken.remove(index)

  nearest = brought_in(left_at, view, half_size(kind))
  var places = List<Vec2>()
  for row in -most_strides..=most_strides {
    for column in -most_strides..=most_strides {
      at = nearest + vec2(F32(column), F32(row)) * stride
      places.push(brought_in(at, view, half_size(kind)))
    }
  }

  places.min_by(at => {
    area = area_of(kind, at)
    (area.meets_any(sunlit_areas), area.meets_any(taken), (at - left_at).length())
  }) else panic("there are places to try")
}

// A little more than a piece covers, however it's turned or tipped.
fn half_size(kind: Kind) -> Vec2 {
  match kind {
    :prism => vec2(prism.reach, prism.reach)
    :funnel => vec2(funnel.half_width + 1, funnel.depth + 3)
    :pot(_) => vec2(pot.radius + 3, pot.radius + 3)
  }
}

fn area_of(kind: Kind, at: Vec2) -> Area {
  Area { top_left: at - half_size(kind), bottom_right: at + half_size(kind) }
}

fn Area.meets_any(self, others: [Area]) -> Bool {
  others.any(other => {
    shared = @bottom_right.min(other.bottom_right) - @top_left.max(other.top_left)
    shared.x > 0 and shared.y > 0
  })
}
