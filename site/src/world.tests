import ./helpers { circling_glass }

const first_pot = Int(set.Glass.first_pot)

fn run_for(edit world: World, seconds: Int) {
  for _ in 0..seconds * stage.steps_per_second { world.step() }
}

fn mean_x(world: World, hue: Hue, from_y: F32, to_y: F32) -> F32 {
  grains =
    world.light.falling.filter(grain => grain.hue == hue and from_y < grain.motion.at.y < to_y)
  grains.sum(grain => grain.motion.at.x) / F32(grains.size)
}

test "sunlight that meets no prism reaches the garden white, even if it's stirred" {
  set_time_limit(300s)
  var world = World.new(1)
  world.glassware.clear()
  run_for(edit world, 10)
  for k in 0..15 * stage.steps_per_second {
    world.finger = vec2(-20, 40) + shading.direction(F32(k) * 0.1) * 6
    world.step()
  }

  garden = world.light.garden
  expect garden[0] > 100 and garden.all(count => count == garden[0])
}

test "the world starts with a rainbow, in order from red to violet" {
  world = World.new(1)
  places = Hue.all.map(hue => mean_x(world, hue, 42, 48))
  for k in 1..places.size { expect places[k] > places[k - 1] + 1.5 }
}

fn hues_in(world: World, id: ledger.PotId) -> List<Hue> {
  Hue.all.filter(hue => world.light.pots[id][Int(hue)] > 0)
}

fn place_pot(edit world: World, id: ledger.PotId, at: Vec2) {
  world.glassware[first_pot + id] = Piece(:pot(id), at)
}

test "the funnel gathers the whole rainbow into one rope" {
  var world = World.new(1)
  run_for(edit world, 5)
  low = world.light.falling.filter(grain => grain.motion.at.y > 72)
  expect low.size > 500 and low.all(grain => (grain.motion.at.x - 4).abs() < 4)
  expect world.light.pots.all(held => paint.size(held) == 0)
}

test "one pot can take just the blues and another the greens, and the garden goes without them" {
  var world = World.new(1)
  place_pot(edit world, 0, set.under_blue)
  place_pot(edit world, 1, set.under_green)
  run_for(edit world, 8)
  before = world.light.garden
  run_for(edit world, 10)
  expect hues_in(world, 0) == [:cyan, :azure, :blue, :violet]
  expect hues_in(world, 1) == [:yellow, :lime, :green, :emerald]
  arriving = Hue.all.filter(hue => world.light.garden[Int(hue)] > before[Int(hue)])
  expect arriving == [:red, :scarlet, :orange, :amber]
}

test "a pot under the blue fills even if it stands down in the funnel" {
  set_time_limit(120s)
  var world = World.new(1)
  place_pot(edit world, 0, set.under_blue + vec2(1.5, 7))
  run_for(edit world, 2)
  expect hues_in(world, 0) == [:cyan, :azure, :blue, :violet]
}

test "pouring a pot back gives the garden just what it would have had all along" {
  set_time_limit(120s)
  var borrowed = World.new(1), untouched = World.new(1)
  place_pot(edit borrowed, 0, set.under_blue)
  run_for(edit borrowed, 5)
  expect paint.size(borrowed.light.pots[0]) > 1000

  borrowed.glassware[first_pot] = Piece(:pot(0), vec2(34, 60), angle: pot.pouring_angle)
  run_for(edit borrowed, 12)
  run_for(edit untouched, 17)
  expect borrowed.light.garden == untouched.light.garden
  expect not borrowed.glassware[first_pot].is_tipped()
}

test "no arrangement of glass keeps light in the air" (places: [(i8, u8, u8); 7]) {
  var glassware = set.at_home()
  for k, (x, y, turn) in places {
    kind = glassware[k].kind
    at = vec2(F32(x) / 6 - 15, F32(y) / 5 + 20)
    glassware[k] = Piece(kind, at, angle: if kind == :prism { F32(turn) } else { 0 })
  }

  for hue in Hue.all {
    var grain = motion.from_sun(Int(hue))
    while grain.at.y < stage.ground_y {
      grain.flow(grain.airtime)
      meet_glassware(glassware, hue, edit grain, grain.airtime)
      expect grain.at.is_finite() and grain.airtime < 70
    }
  }
}

test "a pot of green that's tipped over one tree sets that tree alone blazing green for a while" {
  set_time_limit(120s)
  var world = World.new(1)
  place_pot(edit world, 0, set.under_green)
  run_for(edit world, 8)
  expect world.garden.crowns.all(crown => crown.blaze == shading.black)

  above = world.garden.crowns[1].center - vec2(3, 16)
  world.glassware[first_pot] = Piece(:pot(0), above, angle: pot.pouring_angle)
  run_for(edit world, 4)
  blaze = world.garden.crowns[1].blaze
  expect blaze.g > 0.5 and blaze.r < blaze.g / 2 and blaze.b < blaze.g / 10
  expect world.garden.crowns.count(crown => crown.blaze != shading.black) == 1

  run_for(edit world, 15)
  expect tint.peak(world.garden.crowns[1].blaze) < 0.01
}

// A tree that stands in the sun's stream.
const tree = Crown { center: vec2(stage.stream_x, 54), radii: vec2(19, 12) }

test "glass that's left in a tree doesn't trap the light" (x: i8, y: i8, turn: u8, ray: u8) {
  at = tree.center + vec2(F32(x), F32(y)) / 8
  for glass in [Piece(:prism, at, angle: F32(turn)), Piece(:funnel, at)] {
    for hue in Hue.all {
      var grain = motion.from_sun(ray), steps_in_tree = 0
      while grain.at.y < stage.ground_y and grain.airtime < longest_detour {
        fall(hue, edit grain, Wake(), [glass], [tree], grain.airtime)
        if tree.contains(grain.at) { steps_in_tree += 1 }
      }

      expect grain.at.y >= stage.ground_y and steps_in_tree < 10 * stage.steps_per_second
    }
  }
}

test "the leaves don't undo the bend of a prism that's among them" {
  headings = Hue.all.map(hue => {
    var grain = motion.from_sun(4)  // This ray is in the middle of the stream.
    while grain.inside_prisms == 0 and grain.at.y < stage.ground_y {
      fall(hue, edit grain, Wake(), [Piece(:prism, tree.center)], [tree], grain.airtime)
    }

    grain.heading
  })

  gaps = headings.map(heading => headings[0].cross(heading).abs())
  for k in 1..gaps.size { expect gaps[k] > gaps[k - 1] }
}

test "each of the three prisms bends a grain for itself, even when they're piled up" {
  turns = [1, 2, 3].map(count => {
    var glassware = set.at_home()
    for k in 0..count { glassware[k] = Piece(:prism, vec2(0, 40)) }
    var grain = Motion { ..motion.from_sun(0), at: vec2(-2, 39), heading: vec2(0, 1) }
    meet_glassware(glassware, :red, edit grain, 0)
    grain.heading.x
  })

  for k, turn in turns { expect turn.is_near(F32(k + 1) * 0.11, 0.01) }
}

// The middle of the bed that has the most blue.
fn bluest_place(row: [shading.Rgb]) -> F32 {
  most = row.max_by(light => light.b) else panic("there are no beds")
  bed = row.find(most) else panic("it's in the row")
  (F32(bed - beds.bed_count / 2) + 0.5) * beds.bed_width
}

test "light brightens the beds and stains the soil on the side where it lands" {
  x: F32 = each(-50, 50)
  var world = World { light: Ledger.new(), garden: Garden(1), glassware: [] }
  for _ in 0..stage.steps_per_second {
    world.light.shine(Motion { ..motion.from_sun(0), at: vec2(x, stage.ground_y), phase: :poured })
    world.step()
  }

  expect bluest_place(world.beds.shining).is_near(x, beds.bed_width / 2)
  expect bluest_place(world.runoff.layers[..beds.bed_count]).is_near(x, beds.bed_width / 2)
}

// A grain that's about to land. `phase` is what it last met.
data Drop { x: i8, hue: Hue, is_paint: Bool, phase: motion.Phase }

// How the beds shine once these have all landed together.
fn shine_from(drops: [Drop], grown: Garden) -> List<shading.Rgb> {
  var world = World { light: Ledger.new(), garden: grown, glassware: [] }
  for drop in drops {
    at = vec2(F32(drop.x), stage.ground_y)
    landing = Motion { ..motion.from_sun(0), at, heading: vec2(0, 1), phase: drop.phase, age: 5 }

    // A pot takes the rest of the grain's ray, and the grain too if it's to be paint.
    first = world.light.falling.size
    world.light.shine(landing)
    for k in reverse first..world.light.falling.size {
      if drop.is_paint or world.light.falling[k].hue != drop.hue { world.light.collect(k, 0) }
    }

    if drop.is_paint { world.light.pour(0, drop.hue, landing) }
  }

  world.step()
  world.beds.shining
}

test "sunlight lights the beds as it does in the open, whatever it met and whatever lands with it" (
  drops: List<Drop>,
) {
  set_time_limit(120s)
  grown = Garden(1)
  in_open = drops.map(drop => if drop.is_paint { drop } else { Drop { ..drop, phase: :sunlit } })
  expect shine_from(drops, grown) == shine_from(in_open, grown)
}

test "paint spreads as sunlight does, unless it drips from a tree, whatever lands with it" (
  x: i8,
  hue: Hue,
  others: List<Drop>,
) {
  set_time_limit(120s)
  (grown, phase) = (Garden(1), each(motion.Phase.all))
  lit = shine_from(others + [Drop { x, hue, is_paint: true, phase }], grown)
  if phase != :trickling {
    expect lit == shine_from(others + [Drop { x, hue, is_paint: false, phase }], grown)
    return
  }

  // It adds to the ground beneath, and not to beds that are more than a tree's width away.
  (without, beneath) = (shine_from(others, grown), beds.bed_at(F32(x)))
  for bed, light in lit {
    added = tint.peak(light - without[bed])
    if bed == beneath { expect added > 1e-5 }
    if (bed - beneath).abs() > 6 { expect added < 1e-8 }
  }
}

// Something that overlaps a pot.
type Clutter = nothing | funnel | prism | leaves | finger

// A place beside the sun's stream, anywhere from the sun down to the height of the trees.
fn beside_stream(along: u8, aside: i8) -> Vec2 {
  var grain = motion.from_sun(4)
  for _ in 0..Int(along) * 7 / 4 { grain.flow(grain.airtime) }
  grain.at + vec2(F32(aside) / 32, 4)
}

// Follows a grain from the sun, and expects the pot to catch it if it comes down through the mouth.
fn expect_no_leak(glassware: [Piece], crowns: [Crown], wake: Wake, hue: Hue, ray: Int) {
  well = pot.well_of(glassware[first_pot], [paint.empty]) else panic("that's a pot")
  var grain = motion.from_sun(ray), has_fallen_in = false
  while grain.at.y < stage.ground_y and grain.airtime < 70 {
    before = grain.at - well.pot.at
    fall(hue, edit grain, wake, glassware, crowns, grain.airtime)
    if well.has_caught(grain) { return }

    now = grain.at - well.pot.at
    is_in_mouth = before.y < pot.lip.y + 1 <= now.y and now.x.abs() < pot.lip.x - 1
    if is_in_mouth and grain.phase != :sliding { has_fallen_in = true }
  }

  expect not has_fallen_in
}

test "a pot keeps all that falls into it, wherever it stands and whatever overlaps it" (
  along: u8,
  aside: i8,
  offset: (i8, i8),
  turn: u8,
) {
  at = beside_stream(along, aside)
  near = at + vec2(F32(offset.0), F32(offset.1)) / 12
  var glassware = set.at_home().map(glass => Piece(glass.kind, vec2(70, 0)))
  var crowns = List<Crown>(), wake = Wake()
  glassware[first_pot] = Piece(:pot(0), at)
  match each(Clutter.all) {
    :nothing => {}
    :funnel => glassware[Int(set.Glass.funnel)] = Piece(:funnel, near)
    :prism => glassware[0] = Piece(:prism, near, angle: F32(turn))
    :leaves => crowns.push(Crown { ..tree, center: near + vec2(0, tree.radii.y) })
    :finger => for k in 0..12 {
      wake.step(near + shading.direction(F32(turn)) * F32(k) * 0.3)
    }
  }

  for hue in Hue.all { expect_no_leak(glassware, crowns, wake, hue, Int(hue)) }
}

test "a tipped pot pours even while prisms keep the whole stream circling" {
  set_time_limit(600s)
  var world = World {
    light: Ledger.new(),
    garden: Garden(1),
    glassware: circling_glass + [Piece(:pot(0), stage.sun)],
  }

  run_for(edit world, 1)
  place_pot(edit world, 0, vec2(30, 30))
  run_for(edit world, 44)
  before = paint.size(world.light.pots[0])
  expect before > 100 and world.light.falling.size > 30_000

  world.glassware[first_pot].tip()
  run_for(edit world, 2)
  expect paint.size(world.light.pots[0]) < before - 100
}

// Whether a pot that stands among this other glass catches a grain, and where the grain ends up.
fn ending(take grain: Motion, pot_at: Vec2, others: [Piece]) -> (Bool, Vec2) {
  well = pot.well_of(Piece(:pot(0), pot_at), [paint.empty]) else panic("that's a pot")
  glassware = others + [well.pot]
  while grain.at.y < stage.ground_y and not well.has_caught(grain) {
    fall(:red, edit grain, Wake(), glassware, [], 0)
  }

  (well.has_caught(grain), grain.at)
}

// A grain that has been up for this long, and is falling straight down.
fn falling_from(at: Vec2, phase: motion.Phase, airtime: F32) -> Motion {
  Motion { ..motion.from_sun(0), at, heading: vec2(0, 1), phase, age: 5, airtime }
}

test "a pot keeps the light that falls into it, whatever that last met and however late it is" (
  x: i8,
  seconds: u8,
) {
  grain = falling_from(vec2(F32(x) / 64, 48), each(motion.Phase.all), F32(seconds))
  expect ending(grain, vec2(0, 60), [Piece(:funnel, vec2(0, 20))]).0
}

test "light that comes at a pot from any side fares the same, however late it is" (
  turn: u8,
  aside: i8,
  seconds: u8,
) {
  (pot_at, heading) = (vec2(0, 60), shading.direction(F32(turn)))
  at = pot_at - heading * 10 + heading.perpendicular() * (F32(aside) / 16)
  fresh = Motion { ..falling_from(at, :combed, 0), heading, age: 0 }
  expect ending(Motion { ..fresh, airtime: F32(seconds) }, pot_at, []) == ending(fresh, pot_at, [])
}

// The last grain's time runs out just as it's behind the pot.
test "light that's sliding down the funnel passes behind a pot, until it has been up too long" {
  (airtime, is_caught) = each((F32(0), false), (F32(35), false), (F32(38.5), true))
  grain = falling_from(vec2(20, 50), :poured, airtime)
  expect ending(grain, vec2(8, 56), [Piece(:funnel, vec2(0, 60))]).0 == is_caught
}
