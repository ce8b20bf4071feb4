// How paint is washed off the wall, and sets off down it.
import shading { Vec2, fract, noise, round, saturate, vec2 }
import ./brush
import ./flow { flow_from, most_falling }
import ./ledger { Ledger, has_only_loosened }
import ./motion { Motion, syrup_speed }
import ./mural { Spot, spot_at }
import ./paint
import ./stage

pub const radius: F32 = 4

// A grain shows as far from its spot as a brush is wide, and the sponge only has to touch that.
const reach: F32 = radius + brush.radius

// Loosens all the paint that the sponge touches on its way from one place to another.
pub fn rub(from: Vec2, to: Vec2, edit light: Ledger<Motion>) {
  claim has_only_loosened(light, old light)

  first = spot_at(vec2(min(from.x, to.x) - reach, max(min(from.y, to.y) - reach, stage.crest_y)))
  last = spot_at(vec2(max(from.x, to.x) + reach, min(max(from.y, to.y) + reach, stage.ground_y)))
  for column in first.column..=last.column {
    for row in first.row..=last.row {
      spot = Spot { column, row }
      if distance_to_path(spot.center(), from, to) <= reach { light.loosen(spot) }
    }
  }
}

fn distance_to_path(at: Vec2, from: Vec2, to: Vec2) -> F32 {
  along = saturate((at - from).dot(to - from) / max((to - from).length_squared(), 1e-6))
  (at - from.mix(to, along)).length()
}

// Loosens about as much as a pot would pour in a step, once the last lot has run off. So the wall
// is washed gradually, and that can be called off.
pub fn rinse(edit light: Ledger<Motion>) {
  claim has_only_loosened(light, old light)

  if not light.wall.loose.is_empty() { return }

  var wanted = flow_from(paint.size(light.wall.total))
  while wanted > 0 and not light.wall.stuck.is_empty() {
    last = light.wall.stuck.size - 1
    wanted -= paint.size(light.wall.stuck.value_at(last))
    light.loosen(copy light.wall.stuck.key_at(last))
  }
}

// Loose paint runs off at once, as far as there's room in the air, and otherwise drips.
pub fn drain(edit light: Ledger<Motion>) {
  claim identical(light.wall.stuck, old light.wall.stuck)
  claim identical(light.wall.layers, old light.wall.layers)
  claim light.rays == old light.rays
    and light.pots == old light.pots
    and light.garden == old light.garden
  claim light.falling.size <= max(old light.falling.size + 1, most_falling)

  for _ in 0..max(most_falling - light.falling.size, 1) {
    if light.wall.loose.is_empty() { return }

    // Each grain that runs off is one edit of the wall, so the edits number the grains in turn,
    // even when they drip one to a step.
    lane = motion.lane_for(light.wall.edits)
    light.run_off(spot => running_from(spot, lane))
  }
}

const trickle_gap: F32 = 2.5

// Paint gathers into trickles, which each have their own pace, so a line doesn't fall as a bar.
fn running_from(spot: Spot, lane: F32) -> Motion {
  trickle = round(spot.center().x / trickle_gap)
  at = vec2(trickle * trickle_gap + lane * 0.2, spot.center().y)
  pace = 0.55 + noise(vec2(trickle, 0)) * 0.3 + fract(lane * 13) * 0.4
  Motion { at, heading: vec2(0, 1), speed: syrup_speed * pace, lane, phase: :poured }
}
