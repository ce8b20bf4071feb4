// Fruit trees. Their branches and their roots grow by the same rule.
import shading { Rgb, Vec2, direction, rgb, vec2 }
import ../stage
import ./crown { Crown }
import ./parts { Nursery, Shape }

pub table Variety | leaf: Rgb               | bloom: Shape  | pigment: Rgb         | radius: F32 | per_tuft: Int {
  orange          | rgb(0.035, 0.22, 0.025) | :berry        | rgb(1.3, 0.3, 0)     | 0.85        | 1
  cherry          | rgb(0.42, 0.09, 0.17)   | :round_flower | rgb(1.1, 0.62, 0.72) | 0.7         | 14
  pear            | rgb(0.08, 0.24, 0.12)   | :round_flower | rgb(1, 1, 0.95)      | 0.6         | 7
}

const bark: Rgb = rgb(0.13, 0.075, 0.04)

pub fn grow(edit nursery: Nursery, id: parts.TreeId, variety: Variety, x: F32) -> Crown {
  foot = vec2(x, stage.ground_y)
  center = vec2(x + nursery.between(-3, 3), nursery.between(53, 56))
  radii = vec2(nursery.between(15, 19), nursery.between(9, 11))

  nursery.begin_plant(foot, 0, tree: id)
  root_tips = scatter(edit nursery, 36, foot + vec2(0, 11), vec2(28, 9))
  branch(edit nursery, foot, vec2(0, 1), root_tips)

  nursery.begin_plant(foot, 0.0005, tree: id)
  tufts = scatter(edit nursery, 40, center, radii)
  branch(edit nursery, foot, vec2(0, -1), tufts)
  for tuft in tufts.sorted_by(at => at.y) {
    grow_tuft(edit nursery, variety, tuft, 0.85 - (tuft.y - center.y) / radii.y * 0.4)
  }

  Crown { center, radii: radii + 2 }
}

// Places that cover an oval evenly, as a sunflower's seeds do, and are then shaken.
fn scatter(edit nursery: Nursery, count: Int, center: Vec2, radii: Vec2) -> List<Vec2> {
  List.filled_by(count, k => {
    seat = direction(F32(k) * 2.4) * (F32(k) / F32(count)).sqrt()
    center + (seat + nursery.in_circle() * 0.16) * radii
  })
}

// A limb grows part of the way toward the middle of its tips, and then forks, with those on its
// left going to one side and the rest to the other.
fn branch(edit nursery: Nursery, from: Vec2, heading: Vec2, tips: [Vec2]) {
  var middle = Vec2.zero()
  for tip in tips { middle += tip / F32(tips.size) }

  to = if tips.size == 1 { middle } else { from.mix(middle, 0.42) + nursery.in_circle() }
  elbow = from + heading * ((to - from).length() * 0.4) + nursery.in_circle() * 0.8
  add_limb(edit nursery, from, elbow, to, F32(tips.size).sqrt() * 0.26)
  if tips.size == 1 { return }

  onward = (to - elbow).normalize_or_zero()
  in_order = tips.sorted_by(tip => onward.cross(tip - to).atan2(onward.dot(tip - to)))
  split = (F32(tips.size) * nursery.between(0.35, 0.65)).to_int_clamped(1, tips.size - 1)
  branch(edit nursery, to, onward, in_order[..split])
  branch(edit nursery, to, onward, in_order[split..])
}

// A tapering curve, which is pulled toward `elbow`.
fn add_limb(edit nursery: Nursery, from: Vec2, elbow: Vec2, to: Vec2, radius: F32) {
  var last = from
  for k in 1..=4 {
    share = F32(k) / 4
    next = from.mix(elbow, share).mix(elbow.mix(to, share), share)
    nursery.add(:stalk, last, next, radius * (1.15 - share * 0.3), bark)
    last = next
  }
}

// A tuft is paler on top, which makes it look round.
fn grow_tuft(edit nursery: Nursery, variety: Variety, center: Vec2, shade: F32) {
  for _ in 0..36 {
    offset = nursery.in_circle()
    base = center + offset * vec2(2.8, 1.9)
    tip = base + (offset + nursery.in_circle()).normalize_or_zero() * 1.9
    nursery.add(:leaf, base, tip, 0.52, variety.leaf * (shade * (0.8 - offset.y * 0.65)))
  }

  for _ in 0..variety.per_tuft {
    at = center + nursery.in_circle() * vec2(3.2, 2) - vec2(0, 0.6)
    nursery.add_bloom(variety.bloom, at, variety.radius, variety.pigment * (shade + 0.15))
  }
}
