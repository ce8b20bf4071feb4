// What every shader needs to know about the moment that's being drawn.
import graphics { Texture }
import shading { Camera2d, Rgb, Vec2, smoothstep, vec2 }
import ../garden/beds

// `pixel` is a pixel's size in the world's units. `daylight` is the colour of the light that's
// reaching the garden, and `glow` is a blurred picture of the light that's still falling.
pub data Lighting {
  time: F32,
  view: Camera2d,
  pixel: F32,
  daylight: Rgb,
  glow: Texture,
  beds: Texture,
}

// The light that has soaked into the garden at this distance along it.
pub fn Lighting.beds_at(self, x: F32) -> Rgb { @beds.sample(vec2(beds.across(x), 0.5)).rgb() }

// What the falling light casts on things that are near it.
pub fn Lighting.glow_at(self, at: Vec2) -> Rgb {
  @glow.sample((at - @view.top_left) / @view.size).rgb()
}

// How much of a pixel a shape covers, given the distance to its outline.
pub fn Lighting.cover(self, outline: F32) -> F32 {
  smoothstep(@pixel * 0.8, @pixel * -0.8, outline)
}
