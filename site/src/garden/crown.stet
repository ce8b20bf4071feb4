// A tree's crown, which blazes with whatever light is trickling through it.
import shading { Rgb, Vec2, black, direction, round }
import ../ledger { Grain }
import ../motion { Motion, syrup_speed }
import ../paint
import ../stage { step_seconds }
import ../tint

pub data Crown { center: Vec2, radii: Vec2, blaze: Rgb = black }

fn Crown.contains(self, at: Vec2) -> Bool {
  (x, y) = ((at.x - @center.x) / @radii.x, (at.y - @center.y) / @radii.y)
  x * x + y * y < 1
}

// The leaves break a stream into a fan of slow trickles.
pub fn Crown.act_on(self, edit grain: Motion) {
  if grain.phase == :trickling or not @contains(grain.at) { return }

  grain.enter(:trickling)
  inward = (@center - grain.at).normalize_or_zero()
  grain.heading = inward.rotate(direction(round(grain.lane * 5.4) * 0.24 + grain.lane * 0.1))
  grain.speed = syrup_speed * 0.8
}

pub fn Crown.kindle(edit self, grains: [Grain<Motion>]) {
  var held = paint.empty
  for grain in grains {
    if grain.motion.phase == :trickling and @contains(grain.motion.at) { held[Int(grain.hue)] += 1 }
  }

  @blaze = @blaze.mix(tint.of_paint(held) / 1500, step_seconds * 0.7)
}
