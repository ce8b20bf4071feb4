// The border: drifts of flowers in three ranks, with grass between them.
import shading { Rgb, Vec2, rgb, vec2 }
import ../stage
import ./parts { Nursery, Shape }

// A species with more than one bloom carries them in a spire.
pub table Species | shape: Shape   | radius: F32 | height: F32 | blooms: Int | pigment: Rgb {
  cornflower      | :ragged_flower | 1.7         | 10          | 1           | rgb(0.03, 0.13, 1.2)
  poppy           | :round_flower  | 1.5         | 9.5         | 1           | rgb(1.1, 0.015, 0.01)
  daisy           | :rayed_flower  | 1.15        | 4.5         | 1           | rgb(0.95, 0.95, 0.95)
  marigold        | :ragged_flower | 1.15        | 4           | 1           | rgb(1.2, 0.3, 0)
  sunflower       | :rayed_flower  | 2.7         | 18          | 1           | rgb(1.2, 0.62, 0)
  hollyhock       | :round_flower  | 1.25        | 20          | 13          | rgb(1, 0.14, 0.36)
  larkspur        | :ragged_flower | 0.85        | 18          | 26          | rgb(0.27, 0.07, 1)
}

// The border runs this far each way, which fills all but the widest windows.
const reach: F32 = 135

pub fn sow_border(edit nursery: Nursery) {
  sow_grass(edit nursery, 12, 0.3)
  sow_rank(edit nursery, [:hollyhock, :larkspur, :sunflower], 3)
  sow_grass(edit nursery, 7, 0.6)
  sow_rank(edit nursery, [:cornflower, :cornflower, :poppy], 10)
  sow_rank(edit nursery, [:daisy, :marigold], 4)
  sow_grass(edit nursery, 2.6, 1.1)
}

// The species take turns, so that every seed's garden has all of them.
fn sow_rank(edit nursery: Nursery, choices: [Species], per_drift: Int) {
  var x = -reach, turn = nursery.below(choices.size)
  while x < reach {
    for _ in 0..per_drift {
      foot = vec2(x + nursery.between(-8, 8), stage.ground_y + 0.5)
      grow_flower(edit nursery, choices[turn % choices.size], foot)
    }

    x += nursery.between(9, 16)
    turn += 1
  }
}

fn grow_flower(edit nursery: Nursery, species: Species, foot: Vec2) {
  // Nothing grows tall enough to hide the funnel.
  height = min(species.height, 10 + foot.x.abs() * 0.25) * nursery.between(0.55, 1.2)
  top = vec2(nursery.between(-0.2, 0.2), -1) * height
  green = foliage(edit nursery)
  nursery.begin_plant(foot, 0.07 / height)

  for k in 0..4 {
    (low, high) = (foot + on_stem(top, F32(k) / 4), foot + on_stem(top, F32(k + 1) / 4))
    nursery.add(:stalk, low, high, 0.07 + height * 0.005, green)
    tip = low + nursery.upward(1.4) * (1.2 + height * 0.17)
    nursery.add(:leaf, low, tip, 0.15 + height * height * 0.003, green)
  }

  for k in reverse 0..species.blooms {
    lowness = F32(k) / F32(species.blooms)
    aside = vec2(lowness * nursery.between(-1.4, 1.4), 0)
    size = if species.blooms == 1 { nursery.between(0.75, 1.1) } else { 0.45 + lowness * 0.7 }
    at = foot + on_stem(top, 1 - lowness * 0.5) + aside
    nursery.add_bloom(species.shape, at, species.radius * size, species.pigment)
  }
}

// A stem starts upright, and leans more as it nears `top`.
fn on_stem(top: Vec2, share: F32) -> Vec2 { top * vec2(share * share, share) }

fn sow_grass(edit nursery: Nursery, height: F32, shade: F32) {
  for _ in 0..700 {
    foot = vec2(nursery.between(-reach, reach), stage.ground_y + nursery.between(0.3, 1.2))
    tip = foot + nursery.upward(0.45) * (height * nursery.between(0.5, 1.2))
    green = foliage(edit nursery) * shade
    nursery.begin_plant(foot, 0.1 / height)
    nursery.add(:leaf, foot, tip, 0.16 + height * 0.035, green)
  }
}

fn foliage(edit nursery: Nursery) -> Rgb {
  rgb(0.015, 0.14, 0.05).mix(rgb(0.1, 0.3, 0.02), nursery.between(0, 1))
}
