// The pieces that every plant is made of, and the chance that shapes them.
import math { pi }
import random { Rng }
import shading { Rgb, Vec2, direction }

pub const tree_count = 4

pub type TreeId = Int where 0 <= it < tree_count
pub type Shape = stalk | leaf | round_flower | rayed_flower | ragged_flower | berry

// A stalk or a leaf runs from `from` to `to`. A flower or a berry is centred on `from`, and `to` is
// on its edge. `foot` is where the plant meets the ground, and `give` is how far the wind bends it.
pub data Part {
  shape: Shape,
  from: Vec2,
  to: Vec2,
  radius: F32,
  pigment: Rgb,
  foot: Vec2,
  give: F32,
  tree: TreeId?,
}

// Collects parts from back to front, one plant at a time.
pub type Nursery {
  rng: Rng,
  pub readonly parts: List<Part> = [],
  foot: Vec2 = Vec2.zero(),
  give: F32 = 0,
  tree: TreeId? = none,
}

pub fn Nursery.new(seed: Int) -> Nursery { Nursery { rng: random.new(seed) } }

pub fn Nursery.begin_plant(edit self, foot: Vec2, give: F32, tree: TreeId? = none) {
  (@foot, @give, @tree) = (foot, give, tree)
}

pub fn Nursery.add(edit self, shape: Shape, from: Vec2, to: Vec2, radius: F32, pigment: Rgb) {
  @parts.push(Part { shape, from, to, radius, pigment, foot: @foot, give: @give, tree: @tree })
}

// A flower is squashed, as if it were nodding away from the viewer.
pub fn Nursery.add_bloom(edit self, shape: Shape, at: Vec2, radius: F32, pigment: Rgb) {
  squash = if shape == :berry { 1 } else { @between(0.65, 1) }
  edge = at + @upward(0.7) * (radius * squash)
  shade = @between(0.7, 1)
  @add(shape, at, edge, radius, pigment * shade)
}

pub fn Nursery.between(edit self, low: F32, high: F32) -> F32 {
  low + F32(@rng.float()) * (high - low)
}

pub fn Nursery.below(edit self, limit: Int) -> Int { @rng.below(limit) }

// A direction that's within this many radians of straight up.
pub fn Nursery.upward(edit self, spread: F32) -> Vec2 {
  direction(@between(-spread, spread) - pi / 2)
}

// A place in the circle of radius 1 around the origin.
pub fn Nursery.in_circle(edit self) -> Vec2 { @upward(pi) * @between(0, 1).sqrt() }
