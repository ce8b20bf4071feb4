// Keeps the glass, and a tool that the keyboard moves, where they can be seen.
import shading { Camera2d, Vec2, vec2 }
import ./glass/funnel
import ./glass/piece { Kind, Piece }
import ./glass/pot
import ./glass/prism
import ./glass/set { Glass }
import ./stage { crest_y, ground_y, stream_x, sun }

// How near a piece's centre, or a tool's, can be to the window's edge and to the soil.
const glass_margin: Vec2 = vec2(4, 4)
const lowest_glass: F32 = ground_y - pot.radius
const tool_margin: Vec2 = vec2(2, 2)
const lowest_tool: F32 = ground_y - 2

// The nearest place that's so far inside a window's top and sides, and no lower than `lowest`.
fn brought_in(at: Vec2, view: Camera2d, margin: Vec2, lowest: F32) -> Vec2 {
  right = view.top_left.x + view.size.x
  at.max(view.top_left + margin).min(vec2(right - margin.x, lowest))
}

pub fn for_tool(at: Vec2, view: Camera2d) -> Vec2 { brought_in(at, view, tool_margin, lowest_tool) }

fn for_glass(at: Vec2, view: Camera2d) -> Vec2 { brought_in(at, view, glass_margin, lowest_glass) }

// A piece that's being taken out of the window stops at its edge.
pub fn keep(edit glassware: [Piece], view: Camera2d) {
  for edit glass in glassware { glass.goal = for_glass(glass.goal, view) }
}

// Fits the glass to a window that may have changed its shape. Each piece goes back to where it was
// left, and takes refuge if that's hidden.
pub fn refit(edit glassware: [Piece], before: Camera2d, now: Camera2d) {
  if now == before { return }

  keep(edit glassware, before)  // A drag may just have gone past the edge.
  for glass in Glass.all {
    edit piece = glassware[Int(glass)]
    piece.leave_refuge()

    // Glass that was at home, or on its way there, is at home in the window's new shape.
    (old_home, home) = (glass.home_in(before), glass.home_in(now))
    if piece.goal == old_home and home != old_home { piece.jump_to(home) }
  }

  for index in 0..glassware.size {
    is_hidden = for_glass(glassware[index].goal, now) != glassware[index].goal
    if not is_hidden { continue }

    refuge = refuge_for(index, glassware, now)
    glassware[index].take_refuge(refuge)
  }
}

data Area { top_left: Vec2, bottom_right: Vec2 }

// The light's usual way down, with a little to spare. How far the rainbow reaches was measured, and
// depends on the first prism's home. in_view.tests follows real sunlight, and fails if a change to
// the sun, the stream or the glass's homes takes it outside these.
const sunlit_areas: List<Area> = [
  // The sun, and its stream along the crest and over the edge.
  Area { top_left: sun - 7, bottom_right: vec2(stream_x + 5, crest_y + 6) },
  // The rainbow and the funnel's rope, or the straight fall that's left without them.
  Area { top_left: vec2(stream_x - 5, crest_y + 6), bottom_right: vec2(rainbow_end_x, ground_y) },
]

const rainbow_end_x: F32 = 23

// The search goes far enough to take the funnel from the ground up to the sky.
const stride: F32 = 4
const most_strides = 22

// The nearest place that's wholly in view and out of the sun's stream, and that's clear of the
// other glass if there's room.
fn refuge_for(index: Size, glassware: [Piece], view: Camera2d) -> Vec2 {
  (kind, left_at) = (glassware[index].kind, glassware[index].goal)
  var taken = glassware.map(glass => area_of(glass.kind, glass.goal))
  _ = taken.remove(index)

  nearest = brought_in(left_at, view, half_size(kind), lowest_glass)
  var places = List<Vec2>()
  for row in -most_strides..=most_strides {
    for column in -most_strides..=most_strides {
      at = nearest + vec2(F32(column), F32(row)) * stride
      places.push(brought_in(at, view, half_size(kind), lowest_glass))
    }
  }

  places.min_by(at => {
    area = area_of(kind, at)
    (area.meets_any(sunlit_areas), area.meets_any(taken), (at - left_at).length())
  }) else panic("there are places to try")
}

// A little more than a piece covers, however it's turned or tipped.
fn half_size(kind: Kind) -> Vec2 {
  match kind {
    :prism => vec2(prism.reach, prism.reach)
    :funnel => vec2(funnel.half_width + 1, funnel.depth + 3)
    :pot(_) => vec2(pot.radius + 3, pot.radius + 3)
  }
}

fn area_of(kind: Kind, at: Vec2) -> Area {
  Area { top_left: at - half_size(kind), bottom_right: at + half_size(kind) }
}

fn Area.meets_any(self, others: [Area]) -> Bool {
  others.any(other => {
    shared = @bottom_right.min(other.bottom_right) - @top_left.max(other.top_left)
    shared.x > 0 and shared.y > 0
  })
}
