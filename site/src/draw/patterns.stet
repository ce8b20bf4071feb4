// Patterns that several shaders share.
import math { tau }
import shading { Rgb, Vec2, cos, noise, rgb, vec2 }

// Noise at four scales, from 0 to 1. Turning each one hides the grid that it's made on.
pub fn billows(at: Vec2) -> F32 {
  noise(at) * 0.54
    + noise(at.rotate(vec2(1.9, 0.9))) * 0.27
    + noise(at.rotate(vec2(2.8, 3.6))) * 0.13
    + noise(at.rotate(vec2(9.5, 4.1))) * 0.06
}

// A random number from 0 to 1 for a cell, whose coordinates are whole numbers.
pub fn speckle(cell: Vec2) -> F32 { noise(cell) }

// Picks one colour out of a mixed light, going around the spectrum as `turn` goes from 0 to 1. It
// only ever scales the light, so it can't show a colour that isn't there.
pub fn one_strand(light: Rgb, turn: F32) -> Rgb {
  light * rgb(0, 0.333, 0.667).map(phase => 0.04 + (1 + cos((turn - phase) * tau)).powi(3) * 0.3)
}
