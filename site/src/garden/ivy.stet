// Ivy, which hangs over the top of the wall in curtains.
import shading { rgb, vec2 }
import ../stage
import ./parts { Nursery }

// These leave the stream, the rainbow and the spare glass clear.
const curtain_places: [F32; 6] = [-122, -79, -39, 33, 81, 124]

pub fn hang(edit nursery: Nursery) {
  for place in curtain_places {
    for _ in 0..14 {
      aside = nursery.between(-1, 1)
      length = 2 + nursery.between(0.2, 1) * (1 - aside * aside) * 22
      hang_strand(edit nursery, place + aside * 6, length)
    }
  }
}

// The leaves get smaller and paler toward the growing tip.
fn hang_strand(edit nursery: Nursery, x: F32, length: F32) {
  foot = vec2(x, stage.wall_top(x) - 0.3)
  nursery.begin_plant(foot, 0.0015)
  var at = foot
  while at.y < foot.y + length {
    youth = (at.y - foot.y) / length
    size = 1.1 - youth * 0.55
    green = rgb(0.008, 0.06, 0.02).mix(rgb(0.07, 0.2, 0.025), youth * 0.4 + nursery.between(0, 0.6))
    tip = at - nursery.upward(1.7) * (size * 1.9)
    nursery.add(:leaf, at, tip, size * 0.7, green)
    at += vec2(nursery.between(-0.2, 0.2), size * 0.6)
  }
}
