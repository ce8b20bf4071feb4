// Where the fixed things are. x runs right from the middle of the picture, and y runs down.
import shading { Camera2d, Vec2, smoothstep, vec2 }

// Every window shows at least this much.
pub const width: F32 = 156
pub const height: F32 = 104

pub const ground_y: F32 = 84
pub const stream_x: F32 = -20
pub const sun: Vec2 = vec2(-56, 9)

// The world moves in steps of this length, whatever the screen's frame rate.
pub const steps_per_second = 60
pub const step_seconds: F32 = 1.0 / 60.0

// `aspect` is the window's width over its height. A tall window gets more sky and deeper soil.
pub fn view(aspect: F32) -> Camera2d {
  size = vec2(aspect, 1) * max(height, width / aspect)
  Camera2d { top_left: vec2(size.x * -0.5, (height - size.y) * 0.6), size }
}

// The wall is high in the middle, to be a dark screen for the rainbow, and sweeps down to a ledge
// on each side.
pub const crest_y: F32 = 15
pub const ledge_y: F32 = 40

pub fn wall_top(x: F32) -> F32 {
  crest_y + (ledge_y - crest_y) * smoothstep(31, 50, (x + 4).abs())
}
