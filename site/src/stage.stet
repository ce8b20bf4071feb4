// Where the fixed things are. x runs right from the middle of the picture, and y runs down.
import shading { Camera2d, Vec2, smoothstep, vec2 }

// Every window but a narrow one shows at least this much.
pub const width: F32 = 156
pub const height: F32 = 104

pub const ground_y: F32 = 84
pub const stream_x: F32 = -20
pub const sun: Vec2 = vec2(-56, 9)

// The world moves in steps of this length, whatever the screen's frame rate.
pub const steps_per_second = 60
pub const step_seconds: F32 = 1.0 / 60.0

// A phone that's held upright shows from one inner tree's trunk to the other's, so that a pot is
// large enough for a finger.
const narrow_aspect: F32 = 0.7
const narrow_left: F32 = -56.2
const narrow_width: F32 = 116.5

// `aspect` is the window's width over its height. A tall window gets more sky and deeper soil.
pub fn view(aspect: F32) -> Camera2d {
  narrows = aspect < narrow_aspect
  size = vec2(aspect, 1) * max(height, (if narrows { narrow_width } else { width }) / aspect)
  left = if narrows { narrow_left } else { size.x * -0.5 }
  Camera2d { top_left: vec2(left, (height - size.y) * 0.6), size }
}

// What a window of the stage's own shape shows.
pub const whole_stage = view(width / height)

pub fn is_narrow(shown: Camera2d) -> Bool { shown.size.x < (narrow_width + width) / 2 }

// A narrow window would cut the sun in half, so there it's drawn a little way along its stream.
pub fn sun_in(shown: Camera2d) -> Vec2 { vec2(max(sun.x, shown.top_left.x + 7), sun.y) }

// The wall is high in the middle, to be a dark screen for the rainbow, and sweeps down to a ledge
// on each side.
pub const crest_y: F32 = 15
pub const ledge_y: F32 = 40

pub fn wall_top(x: F32) -> F32 {
  crest_y + (ledge_y - crest_y) * smoothstep(31, 50, (x + 4).abs())
}
