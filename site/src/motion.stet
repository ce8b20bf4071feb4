// How a grain of light moves when nothing is in its way.
import math { tau }
import shading { Vec2, fract, saturate, sin, vec2 }
import ./stage { step_seconds }

// What last happened to a grain: it left the sun, met a prism, landed on the funnel's dish, was
// poured, or fell into a pot or a tree. It's `poured` when it leaves the funnel, runs out of a pot
// or is washed off the wall.
pub type Phase = sunlit | combed | sliding | poured | potted | trickling

// `lane` is the grain's place across its stream, from -1 to 1, and `age` is the seconds that it has
// spent in this phase, out of `airtime` in all. `inside_prisms` has a bit for each prism that it's
// passing through. `stirred` grows from 0 to 1 as it's stirred in this phase.
pub data Motion {
  at: Vec2,
  heading: Vec2,
  speed: F32,
  lane: F32,
  phase: Phase,
  age: F32 = 0,
  airtime: F32 = 0,
  inside_prisms: u8 = 0,
  has_met_leaves: Bool = false,
  stirred: F32 = 0,
}

pub const syrup_speed: F32 = 10
const slide_seconds: F32 = 4.5

// Stepping by the golden ratio spreads any run of grains evenly over the lanes.
pub fn lane_for(number: Int) -> F32 { fract(F32(number % 2584) * 0.618034) * 2 - 1 }

pub fn from_sun(ray: Int) -> Motion {
  lane = lane_for(ray)
  at = stage.sun + vec2(0, lane * -2.5 + sin(F32(ray % 210) / 210 * tau) * 0.55)
  Motion { at, heading: vec2(1, 0), speed: syrup_speed, lane, phase: :sunlit }
}

pub fn Motion.enter(edit self, phase: Phase) { (@phase, @age, @stirred) = (phase, 0, 0) }

// Nothing here knows a grain's hue, so the grains of a ray stay together and look white.
pub fn Motion.flow(edit self, time: F32) {
  @age += step_seconds
  @airtime += step_seconds
  if @phase == :sunlit and @age < slide_seconds { @slide_over_wall() } else { @sag() }

  meander = sin(@at.y * 0.3 - time * 0.9 + @at.x * 0.2) * saturate(@at.y / 30 - 1)
  @at.x += (@heading.x * @speed + meander) * step_seconds
  @at.y += @heading.y * @speed * step_seconds
}

// From the sun, each lane follows its own Bézier curve along the wall's crest and over the edge.
fn Motion.slide_over_wall(edit self) {
  t = @age / slide_seconds
  (early, middle, late) = ((1 - t) * (1 - t), 2 * t * (1 - t), t * t)
  lane = @lane * (1 - @stirred)
  x = early * (18 + lane * 3.5) + middle * (18 - lane * 1.3)
  y = early * (6 - lane * 1.5) + middle * (-10 + lane * 0.5) + late * (19 + lane * 2)
  @speed = @turn_to(x, y) * 3 / slide_seconds
}

// How far those curves would have taken a grain from the middle of the sun's stream.
fn Motion.lane_offset(self) -> Vec2 {
  if @phase != :sunlit { return Vec2.zero() }

  t = min(@age / slide_seconds, 1)
  (early, middle, late) = (1 - (1 - t).powi(3), t * t * (3 - 2 * t), t.powi(3))
  vec2(early * 3.5 - middle * 1.3, -2.5 - early * 1.5 + middle * 0.5 + late * 2) * @lane
}

// The place on the stream's middle line that a grain clings to.
pub fn Motion.spine(self) -> Vec2 { @at - @lane_offset() * (1 - @stirred) }

// Syrup holds together. Its lanes are drawn into one thread as it's stirred, so that it folds and
// curls, where they would otherwise be torn apart.
pub fn Motion.stir(edit self, push: Vec2) {
  gathering = min(push.length() * 0.8, 1 - @stirred)
  @at += push - @lane_offset() * gathering
  @stirred += gathering

  // The lanes also left the wall at different speeds.
  if @phase == :sunlit { @speed -= @lane * 2 * 3 / slide_seconds * gathering }
  @heading = (@heading + push * 0.15).normalize_or_zero()
}

// Light that leaves a prism flies straight at first, and then remembers that it's heavy.
fn Motion.sag(edit self) {
  // Going by distance keeps the quick and slow grains of a strand on the same arc.
  distance = @age * @speed
  droop = 0.00005 + saturate(@heading.y) * 0.00006
  weight: F32 = match @phase {
    :combed => distance * distance * @speed * droop
    :trickling => @age * 0.7
    else => 3
  }

  _ = @turn_to(@heading.x, @heading.y + weight * step_seconds)
}

// Heads along (x, y), and returns that vector's length.
fn Motion.turn_to(edit self, x: F32, y: F32) -> F32 {
  length = max((x * x + y * y).sqrt(), 0.001)
  @heading.x = x / length
  @heading.y = y / length
  length
}
