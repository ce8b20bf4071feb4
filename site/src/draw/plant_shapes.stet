// Cuts stalks, leaves, fruit and flowers out of their quads.
import shading { Rgb, Vec2, cos, noise, rgb, smoothstep, vec2 }
import ../garden/parts { Part, Shape }
import ../tint

// `outline` is the distance to the part's edge, and `wax` is how much of any light glances off it.
pub data Surface { outline: F32, pigment: Rgb, wax: F32 = 0 }

// Leaves room to smooth a stalk's edge.
pub const stalk_margin: F32 = 0.15

// `place` runs from -1 to 1 along the part's quad and across it, and `at` is in the world.
pub fn surface_of(part: Part, place: Vec2, at: Vec2) -> Surface {
  match part.shape {
    :stalk => stalk(part, place, at)
    :leaf => leaf(part, place)
    :berry => berry(part, place)
    else => flower(part, place)
  }
}

fn stalk(part: Part, place: Vec2, at: Vec2) -> Surface {
  (half_length, reach) = ((part.to - part.from).length() / 2, part.radius + stalk_margin)
  from_axis = vec2(max(place.x.abs() * (half_length + reach) - half_length, 0), place.y * reach)
  shade = (0.8 - place.y * 0.5) * (0.6 + noise(at * vec2(3, 0.6)) * 0.8)
  Surface {
    outline: from_axis.length() - part.radius,
    pigment: part.pigment * shade,
    wax: 0.012 * shade,
  }
}

fn leaf(part: Part, place: Vec2) -> Surface {
  pigment = part.pigment * (0.85 + place.x * 0.35 + smoothstep(-0.1, 0.1, place.y) * 0.25)
  outline = (place.y.abs() - (1 - place.x * place.x) * 0.9) * part.radius
  Surface { outline, pigment, wax: tint.peak(pigment) * 0.09 }
}

fn berry(part: Part, place: Vec2) -> Surface {
  gleam = smoothstep(0.4, 0, (place - vec2(0.4, -0.3)).length())
  Surface {
    outline: (place.length() - 0.9) * part.radius,
    pigment: part.pigment * (0.75 + place.x * 0.45),
    wax: gleam * 0.3,
  }
}

fn flower(part: Part, place: Vec2) -> Surface {
  distance = place.length()
  around = (place.y.atan2(place.x + 1e-6) + part.foot.x * 9) * petal_count(part.shape) / 2
  petal = cos(around).abs()
  edge = match part.shape {
    :rayed_flower => 0.55 + petal * 0.4
    :ragged_flower => 0.3 + petal.sqrt() * 0.45 + cos(around * 3).abs() * 0.22
    else => 0.72 + petal * 0.22
  }

  petals = part.pigment * ((0.45 + distance * 0.7) * (0.7 + petal * 0.3))
  (heart, heart_size) = heart_of(part)
  Surface {
    outline: (distance - edge) * part.radius,
    pigment: petals.mix(heart, smoothstep(0.05, -0.05, distance - heart_size)),
  }
}

table petal_count(shape: Shape) -> F32 {
  :rayed_flower  => 14
  :ragged_flower => 8
  else           => 5
}

// The pigment and the size of a flower's heart. Pale flowers have golden hearts, and others dark.
fn heart_of(part: Part) -> (Rgb, F32) {
  match part.shape {
    :rayed_flower => (rgb(0.08, 0.03, 0) + rgb(0.9, 0.5, 0) * part.pigment.b, 0.36)
    :ragged_flower => (part.pigment * rgb(1, 0.1, 0.3), 0.2)
    else => (rgb(0.9, 0.4, 0.1) * part.pigment.g, 0.2)
  }
}
