// A tree's crown, which blazes with whatever light is trickling through it.
import shading { Rgb, Vec2, black, direction, round }
import ../channels { Channel, amount, approach, has_faded, lacks }
import ../ledger { Paint }
import ../motion { Motion, syrup_speed }
import ../stage { step_seconds }
import ../tint

pub data Crown { center: Vec2, radii: Vec2, blaze: Rgb = black }

pub fn Crown.contains(self, at: Vec2) -> Bool {
  if (at.x - @center.x).abs() > @radii.x { return false }

  (x, y) = ((at.x - @center.x) / @radii.x, (at.y - @center.y) / @radii.y)
  x * x + y * y < 1
}

// The leaves break a stream into a fan of slow trickles.
pub fn Crown.act_on(self, edit grain: Motion) {
  if grain.phase == :trickling or not @contains(grain.at) { return }

  grain.enter(:trickling)

  // A grain is only turned once, or the leaves would keep throwing it back at any glass among them.
  if grain.has_met_leaves { return }
  grain.has_met_leaves = true
  inward = (@center - grain.at).normalize_or_zero()
  grain.heading = inward.rotate(direction(round(grain.lane * 5.4) * 0.24 + grain.lane * 0.1))
  grain.speed = syrup_speed * 0.8
}

// `held` is the light that's among the leaves now.
pub fn Crown.kindle(edit self, held: Paint) {
  claim every channel: Channel {
    if lacks(held, channel) {
      has_faded(amount(@blaze, channel), amount(old @blaze, channel))
    }
  }

  @blaze = approach(@blaze, tint.of_paint(held) / 1500, step_seconds * 0.7)
}
