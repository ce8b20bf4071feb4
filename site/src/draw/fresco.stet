// How the paint on the wall looks. A lasting texture has the light of each spot's grains, and is
// only redrawn where that changes. Each frame spreads it as wide as a brush and shades it, which
// costs the same however much paint there is.
import gpu
import graphics { Frame, Texture }
import shading { Camera2d, Rgba, Vec2, exp, floor, noise, saturate, smoothstep, transparent, vec2 }
import ../mural { Mural, Spot, spot_size, strip_columns }
import ../paint
import ../stage
import ../tint
import ./wall

// The texture has a pixel for each spot, and a bare margin. It's as wide as twenty windows are
// high.
const columns = 4096
const rows = 160
const size: Vec2 = vec2(F32(columns), F32(rows)) * spot_size
const area = Camera2d { top_left: vec2(size.x / -2, stage.crest_y - 5), size }

// `edits` is how many of the mural's edits have been drawn.
pub type Fresco { spots: Texture, edits: Size }

pub fn Fresco.new() -> Fresco {
  Fresco { spots: graphics.create_writable_texture(columns, rows), edits: 0 }
}

pub fn Fresco.catch_up(edit self, painted: Mural) {
  corner = mural.spot_at(area.top_left)
  for first in painted.changed_since(replace(edit @edits, painted.edits)) {
    left = first - corner.column
    if not (0 <= left < columns) { continue }

    strip = gpu.Buffer.of(List.filled_by(strip_columns * rows, k => {
      light_at(painted, Spot { column: i32(first + k / rows), row: corner.row + i32(k % rows) })
    }))

    @spots.fill_part(
      left,
      0,
      strip_columns,
      rows,
      (column, row) => strip.items()[(column - left) * rows + row],
    )
  }
}

// The alpha is the number of grains. A pixel can only hold so much, and a thousand grains look no
// different from more.
fn light_at(painted: Mural, spot: Spot) -> Rgba {
  held = painted.paint_at(spot)
  grains = F32(paint.size(held))
  tint.of_paint(held).with_alpha(grains) / max(grains / 1000, 1)
}

// A premultiplied picture of the paint that's in view.
pub fn Fresco.render(self, edit frame: Frame, painted: Mural, view: Camera2d) -> Texture {
  if painted.total == paint.empty {
    return frame.render_to_texture(1, 1, transparent, (edit _) => {})
  }

  // The spread light has two pixels to a spot, each way.
  band = Camera2d {
    top_left: vec2(view.top_left.x, area.top_left.y),
    size: vec2(view.size.x, size.y),
  }

  width = (view.size.x / spot_size * 2).to_int_clamped(1, columns)
  across = frame.render_to_texture(width, rows, transparent, (edit pass) => {
    pass.camera = band
    pass.fill_with_alpha(:replace, pixel => {
      column = (pixel.position_2d().x - area.top_left.x) / spot_size
      spread(column, k => @spots.load(k, pixel.row()))
    })
  })

  depths = frame.render_to_texture(width, rows * 2, transparent, (edit pass) => {
    pass.fill_with_alpha(
      :replace,
      pixel => spread(pixel.uv.y * F32(rows), k => across.load(pixel.column(), k)),
    )
  })

  pixel_size = view.size.y / F32(frame.height)
  frame.render_to_texture(frame.width, frame.height, transparent, (edit pass) => {
    pass.camera = view
    pass.fill_with_alpha(:replace, pixel => color_at(pixel.position_2d(), depths, band, pixel_size))
  })
}

// A bell curve over a line of spots, among which `place` is counted. Two of them, at right angles,
// give the grains on each square unit.
fn spread(place: F32, light_of: fn(Int) -> Rgba) -> Rgba {
  nearest = floor(place).to_int_clamped(-columns, 2 * columns)
  var sum = transparent
  for k in -6..=6 {
    far = (F32(nearest + k) + 0.5 - place) * spot_size
    sum += light_of(nearest + k) * (exp(far * far * -1.08) * 0.586)
  }

  sum
}

// One stroke is this deep at its edges, and about twelve times as deep along its middle.
const edge_depth: F32 = 1

fn depth_at(at: Vec2, depths: Texture, band: Camera2d) -> Rgba {
  depths.sample((at - band.top_left) / band.size)
}

// The paint stands proud of the wall, and dips and swells a little, as it does under a brush.
fn height_at(at: Vec2, depths: Texture, band: Camera2d) -> F32 {
  (1 - exp(depth_at(at, depths, band).a * -0.16)) * (1 + noise(at * 0.55) * 0.7)
}

// It's lit by nothing but its own grains, so it's the same by day and by night.
fn color_at(at: Vec2, depths: Texture, band: Camera2d, pixel_size: F32) -> Rgba {
  here = depth_at(at, depths, band)
  if here.a < 0.002 or at.y > stage.ground_y { return transparent }

  (right, below) = (vec2(0.25, 0), vec2(0, 0.25))
  slope = vec2(
    height_at(at - right, depths, band) - height_at(at + right, depths, band),
    height_at(at - below, depths, band) - height_at(at + below, depths, band),
  )

  // The wet shine is a thin streak along whichever side faces the sun.
  sunward = saturate(slope.normalize_or_zero().dot(vec2(-0.6, -0.8)))
  gloss =
    exp(((slope.length() - 0.28) * 16).powi(2) * -1) * sunward.powi(2) * smoothstep(3.5, 6, here.a)

  // This deepens strong colours, and brings two that are nearly equal together.
  color = tint.vivid(here.rgb()).map(level => smoothstep(0.1, 1, level))
  body = color * (0.12 + (1 - exp(here.a * -0.09)) * 1.75) + (color + 1) * (gloss * 0.8)

  // Just outside its edge, the paint lights the stone.
  thickness = (here.a / edge_depth).ln()
  cover = smoothstep(-2 * pixel_size, 2 * pixel_size, thickness)
  halo = color * (smoothstep(-6.2, 1, thickness).powi(2) * 0.05)
  halo.with_alpha(0).mix(body.opaque(), cover)
    * smoothstep(-pixel_size, pixel_size, wall.depth_at(at))
}
