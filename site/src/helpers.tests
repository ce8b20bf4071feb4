// What the tests of several modules share. The page's tests have theirs in page/viewer.tests.
import shading { Camera2d, Rgb, Vec2, vec2 }
import ./brush
import ./garden/beds
import ./glass/piece { Piece }
import ./glass/set { Glass }
import ./deed { Gesture }
import ./ledger { Ledger, Paint, PotId }
import ./motion { Motion }
import ./spectrum { hue_count }
import ./stage { whole_stage }
import ./tint
import ./visit { Visit }

// Visits

pub fn stay(edit guest: Visit, seconds: Int, view: Camera2d = whole_stage) {
  for _ in 0..seconds * stage.steps_per_second { guest.step(view) }
}

pub fn carry(edit guest: Visit, glass: Glass, to: Vec2) {
  from = guest.world.glassware[Int(glass)].at
  for gesture in [Gesture.press(from), :move(to), :release] { guest.grant(:gesture(gesture)) }
}

// The first pot has twenty seconds' blue, and is on its way to be parked.
pub fn with_blue(parked: Vec2 = vec2(31, 66), view: Camera2d = whole_stage) -> Visit {
  var guest = Visit()
  carry(edit guest, :first_pot, set.under_blue)
  stay(edit guest, 20, view: view)
  carry(edit guest, :first_pot, parked)
  guest
}

// The prisms and the funnel, in the order of `Glass`. They keep the whole stream circling until it
// slips through, 40 seconds late.
pub const circling_glass: List<Piece> = [
  Piece(:prism, vec2(-32.9, 43), angle: -0.16),
  Piece(:prism, vec2(-15, 39.5), angle: 0.32),
  Piece(:prism, vec2(-16.4, 38.6), angle: 2.22),
  Piece(:funnel, vec2(-24, 41.1)),
]

// Paint, without a world around it

// This pot has this paint, and the rest of the sun's light has landed.
pub fn light_with(held: Paint, id: PotId = 0) -> Ledger<Motion> {
  var light = Ledger.new<Motion>()
  while light.pots[id] != held {
    light.shine(motion.from_sun(0))
    for k in reverse 0..hue_count {
      if light.pots[id][k] < held[k] { light.collect(k, id) } else { light.land(k) }
    }
  }

  light
}

// Paints one stroke from the first pot.
pub fn draw(edit light: Ledger<Motion>, path: [Vec2]) {
  var stroke = brush.begin(0, path[0], edit light)
  for at in path { stroke.follow(at, edit light) }
  stroke.finish(path[path.size - 1], edit light)
}

// The garden's light

// The trees that the first garden has in view.
pub const left_tree = 1
pub const right_tree = 2

pub fn blaze_of(guest: Visit, tree: Size) -> Rgb { guest.world.garden.crowns[tree].blaze }

pub fn beds_under(guest: Visit, tree: Size) -> [Rgb] {
  top = guest.world.garden.crowns[tree]
  (first, last) = (beds.bed_at(top.center.x - top.radii.x), beds.bed_at(top.center.x + top.radii.x))
  guest.world.beds.shining[first..last + 1]
}

pub fn is_blue(light: Rgb) -> Bool { light.b > max(light.r, light.g) * 2 }

// Its red, green and blue are within 5% of each other.
pub fn is_white(light: Rgb) -> Bool {
  tint.peak(light) < min(light.r, min(light.g, light.b)) * 1.05
}

// Windows

pub const phone = stage.view(390.0 / 844.0)
pub const phone_on_side = stage.view(844.0 / 390.0)

// Whether a window has room for something this wide at this place.
pub fn shows(shown: Camera2d, at: Vec2, half_width: F32) -> Bool {
  place = at - shown.top_left
  half_width <= place.x <= shown.size.x - half_width and 9 <= place.y <= shown.size.y
}
