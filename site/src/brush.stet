// How a brush takes paint from a pot to the wall. Grains are laid along the middle of a stroke, and
// are drawn as wide as it is.
import shading { Vec2, fract, vec2 }
import ./hand { tap_slack }
import ./ledger { Ledger, PotId, has_only_painted }
import ./motion { Motion }
import ./mural { Spot, spot_at, spot_size }
import ./paint

pub const radius: F32 = 1.5

const grains_per_unit: F32 = 20
const dab_grains = 60

// Each round end of a stroke takes this many, so the shortest stroke has as many as a dab.
const end_grains = 15

// A stroke waits for the tip to move this far, or a slow hand would pay for every tremble.
const shortest_stride: F32 = 1

// A stroke has been painted as far as `last_at`, apart from `owed`, which is less than a grain.
pub type Stroke {
  pub readonly pot: PotId,
  last_at: Vec2,
  is_drag: Bool = false,
  owed: F32 = 0,
  has_laid_any: Bool = false,
  pub readonly has_run_dry: Bool = false,
}

pub fn begin(pot: PotId, at: Vec2, edit light: Ledger<Motion>) -> Stroke {
  var stroke = Stroke { pot, last_at: at }
  stroke.lay(at, end_grains, edit light)
  stroke
}

pub fn Stroke.follow(edit self, tip: Vec2, edit light: Ledger<Motion>) {
  if (tip - @last_at).length() <= (if @is_drag { shortest_stride } else { tap_slack }) { return }

  @is_drag = true
  @reach(tip, edit light)
}

pub fn Stroke.finish(edit self, tip: Vec2, edit light: Ledger<Motion>) {
  if @is_drag { @reach(tip, edit light) }
  @lay(@last_at, if @is_drag { end_grains } else { dab_grains - end_grains }, edit light)
}

fn Stroke.reach(edit self, to: Vec2, edit light: Ledger<Motion>) {
  due = @owed + (to - @last_at).length() * grains_per_unit
  @owed = fract(due)
  @lay(to, due.to_int() else panic("a stroke has a length"), edit light)
}

// Spaces so many grains evenly from the end of the stroke to a new one.
fn Stroke.lay(edit self, to: Vec2, count: Int, edit light: Ledger<Motion>) {
  claim @pot == old @pot and has_only_painted(light, old light, @pot)

  from = replace(edit @last_at, to)
  for k in 0..count {
    invariant has_only_painted(light, old light, @pot)

    at = from.mix(to, (F32(k) + 0.5) / F32(count))
    if not spot_at(at).is_on_wall() { continue }

    left = paint.size(light.pots[@pot])
    if left == 0 { @has_run_dry = true }
    if @has_run_dry { return }
    light.daub(@pot, spot_near(at, left), starts_stroke: not @has_laid_any)
    @has_laid_any = true
  }
}

// Sharing grains out among the nearest spots keeps a slanting stroke from looking like stairs.
fn spot_near(at: Vec2, number: Int) -> Spot {
  // The steps are 1/p and 1/p², where p³ = p + 1. They spread any run of grains evenly over a
  // square, as the golden ratio does along a line. 1081 of them come to almost exactly 816 and 616,
  // so the count can start again there, before an F32 gets coarse.
  nudge = (vec2(0.7548777, 0.5698403) * F32(number % 1081)).map(fract) - 0.5
  spot = spot_at(at + nudge * spot_size)
  if spot.is_on_wall() { spot } else { spot_at(at) }
}
