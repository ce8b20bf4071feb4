import shading { vec2 }
import ./glass/piece { Piece }
import ./glass/set { Glass }
import ./helpers {
  beds_under, blaze_of, carry, circling_glass, is_blue, is_white, left_tree, right_tree, stay,
  with_blue,
}
import ./spectrum { Hue }
import ./stage
import ./tint

test "picking up glass ends the daydream, and stirring doesn't" {
  set_time_limit(120s)
  var visit = Visit()
  visit.grant(:gesture(:press(vec2(-30, 70))))
  expect visit.summary().is_daydream
  carry(edit visit, :first_pot, set.under_blue)
  expect not visit.summary().is_daydream
}

test "pressing a pot as it drifts ends the daydream, and the pot still finishes its drift" {
  set_time_limit(300s)
  var visit = Visit()
  stay(edit visit, 12)
  for _ in 0..stage.steps_per_second / 5 { visit.step(stage.whole_stage) }
  visit.grant(:gesture(:press(visit.world.glassware[Int(Glass.first_pot)].at)))
  expect not visit.summary().is_daydream

  stay(edit visit, 5)
  expect (visit.world.glassware[Int(Glass.first_pot)].at - set.under_blue).length() < 0.1
  expect paint.size(visit.world.light.pots[0]) > 700
}

test "a pot of blue, poured into a pot of the gold that it left, makes white paint" {
  set_time_limit(300s)
  var visit = Visit()

  // Each pot collects for ten seconds, while a third keeps the blue out of the leftovers.
  carry(edit visit, :first_pot, set.under_blue)
  stay(edit visit, 10)
  carry(edit visit, :first_pot, vec2(31, 66))
  carry(edit visit, :third_pot, set.under_blue)
  stay(edit visit, 4)
  carry(edit visit, :second_pot, vec2(4, 78))
  stay(edit visit, 10)
  carry(edit visit, :second_pot, vec2(35, 78))
  expect daylight.full.next(paint_in(visit, 1)) == Daylight { ..daylight.full, has_blue: false }

  visit.world.glassware[Int(Glass.first_pot)].tip()
  stay(edit visit, 10)
  mixed = paint_in(visit, 1)
  expect min(mixed.r, min(mixed.g, mixed.b)) > 0.95
}

fn paint_in(visit: Visit, id: Size) -> shading.Rgb {
  tint.vivid(tint.of_paint(visit.world.light.pots[id]))
}

test "a new seed grows another garden, and leaves the paint in the pots" {
  set_time_limit(120s)
  var visit = Visit()
  carry(edit visit, :first_pot, set.under_blue)
  carry(edit visit, :third_pot, set.under_red)
  stay(edit visit, 3)
  before = copy visit.world
  sizes = before.light.pots.map(paint.size)
  expect sizes[0] > 100 and sizes[2] > 100

  visit.grant(:next_seed)
  expect visit.world.garden.parts != before.garden.parts
  expect visit.world.light == before.light and visit.world.glassware == before.glassware
  expect visit.summary().seed == 2 and visit.summary().borrowed == sizes[0] + sizes[2]
}

test "pouring it all back empties all three pots, and night turns to noon" {
  set_time_limit(300s)
  var visit = Visit()
  carry(edit visit, :first_pot, set.under_blue)
  carry(edit visit, :second_pot, set.under_green)
  carry(edit visit, :third_pot, set.under_red)
  stay(edit visit, 10)
  expect visit.summary().hour == :night

  visit.grant(:dance(:pouring_back))
  stay(edit visit, 25)
  expect visit.world.light.pots.all(held => held == paint.empty) and visit.summary().hour == :noon
}

test "pouring it all back includes the light that was thrown up over the pots" {
  set_time_limit(300s)
  var visit = Visit()
  carry(edit visit, :second_prism, vec2(-40, 7))
  stay(edit visit, 4)

  visit.grant(:dance(:pouring_back))
  stay(edit visit, 14)
  expect visit.summary().borrowed == 0
}

test "the caption names what's left when pots take the green, or the red with one other colour" {
  set_time_limit(300s)
  scenes: List<(List<shading.Vec2>, Str)> = [
    ([set.under_green], "A violet dusk. The leaves miss their green."),
    ([set.under_red, set.under_green], "The blue hour."),
    ([set.under_red, set.under_blue], "A green twilight."),
  ]

  (places, caption) = each(scenes)
  var visit = Visit()
  for k, at in places { carry(edit visit, [Glass.first_pot, :second_pot][k], at) }
  stay(edit visit, 15)
  expect visit.summary().hour.caption == caption
}

test "the caption holds still while one pot takes the greens" {
  set_time_limit(300s)
  var visit = Visit()
  carry(edit visit, :first_pot, set.under_green)
  stay(edit visit, 12)
  for _ in 0..5 * stage.steps_per_second {
    visit.step(stage.whole_stage)
    expect visit.summary().hour == :violet
  }
}

test "the garden isn't said to have every colour while a pot takes all its yellow" {
  set_time_limit(300s)
  var visit = Visit()
  carry(edit visit, :first_pot, vec2(-2, 55))
  stay(edit visit, 8)
  yellow = visit.world.light.garden[Int(Hue.yellow)]
  stay(edit visit, 4)
  expect visit.world.light.garden[Int(Hue.yellow)] == yellow
  expect not visit.summary().hour.caption.contains("every colour")
}

test "scrolling over the funnel doesn't call off the pouring back" {
  set_time_limit(300s)
  var visit = Visit()
  carry(edit visit, :first_pot, set.under_blue)
  stay(edit visit, 1)

  visit.grant(:dance(:pouring_back))
  for request in [Request.gesture(:move(Glass.funnel.home)), :wheel(0.2)] { visit.grant(request) }
  stay(edit visit, 6)
  expect visit.summary().borrowed == 0
}

test "a gesture ends a dance just when it picks up a piece or changes one" {
  set_time_limit(120s)
  var visit = Visit()
  for glass in Glass.all {
    at = glass.home
    for request in [
      Request.gesture(:move(at + 1)),
      :wheel(0),
      :wheel(0.2),
      :gesture(:release),
      :gesture(:press(at)),
      :gesture(:cancel),
    ] {
      visit.grant(:gesture(:move(at)))
      visit.grant(:dance(:daydream))
      before = copy visit.world.glassware
      visit.grant(request)
      is_handled = request is :gesture(:press(_)) or visit.world.glassware != before
      expect visit.summary().is_daydream == not is_handled
    }
  }
}

test "a stir by the keyboard goes once around its piece, and leaves the daydream alone" {
  set_time_limit(120s)
  var visit = Visit(), sides = Set<(Bool, Bool)>()
  for _ in 0..=Int(Glass.funnel) { visit.grant(:key(:select_next)) }

  // The funnel can't be tipped or turned.
  for key in [Key.work, :twist(0.05), :stir] { visit.grant(:key(key)) }
  for _ in 0..2 * stage.steps_per_second {
    visit.step(stage.whole_stage)
    at = visit.world.finger else continue
    _ = sides.add((at.x > Glass.funnel.home.x, at.y > Glass.funnel.home.y))
  }

  expect sides.size == 4 and visit.world.finger is none and visit.summary().is_daydream
}

fn with_blue_at_night() -> Visit {
  var visit = with_blue()
  carry(edit visit, :second_pot, vec2(-20, 21))
  stay(edit visit, 20)
  expect visit.summary().hour == :night
  visit
}

// Tips the first pot there, and gives its paint ten seconds.
fn pour_at(edit visit: Visit, at: shading.Vec2) {
  visit.world.glassware[Int(Glass.first_pot)] = Piece(:pot(0), at)
  visit.world.glassware[Int(Glass.first_pot)].tip()
  stay(edit visit, 10)
}

test "blue that's poured over one tree at night, or funnelled onto it, leaves the far side dark" {
  set_time_limit(300s)
  (funnel_at, pot_at) = each((Glass.funnel.home, vec2(52, 27)), (vec2(55, 30), vec2(52, 12)))
  var visit = with_blue_at_night()
  visit.world.glassware[Int(Glass.funnel)].carry_to(funnel_at)
  pour_at(edit visit, pot_at)
  expect is_blue(blaze_of(visit, right_tree)) and blaze_of(visit, right_tree).b > 2
  expect beds_under(visit, right_tree).any(light => is_blue(light) and light.b > 1)

  // A ray of sunlight gets past the second pot now and then, but none of the blue comes this far.
  expect beds_under(visit, left_tree).all(light => tint.peak(light) < 0.01)
  expect beds_under(visit, left_tree).all(light => light.b.is_near(light.r, 0.00001))
}

test "blue that's poured in the open at night lights the beds under both trees" {
  set_time_limit(300s)
  var visit = with_blue_at_night()
  pour_at(edit visit, vec2(10, 40))
  for tree in [left_tree, right_tree] {
    expect beds_under(visit, tree).all(light => is_blue(light) and light.b > 1)
  }
}

fn is_within(light: shading.Rgb, of: shading.Rgb, slack: F32) -> Bool {
  tint.peak((light - of).map(level => level.abs())) < slack
}

// Half a minute after these pieces were moved from the opening scene.
fn after_moving(moves: [(Glass, shading.Vec2)]) -> Visit {
  var visit = Visit()
  for (glass, to) in moves { carry(edit visit, glass, to) }
  stay(edit visit, 30)
  visit
}

fn expect_full_noon(visit: Visit) {
  expect visit.summary().hour.caption == "Noon. The garden has every colour."
  expect is_within(visit.world.beds.daylight(), shading.white, 0.1)
}

test "it stays noon while the whole stream runs through a tree, which blazes white" {
  set_time_limit(300s)
  visit = after_moving([(Glass.funnel, vec2(-40, 30))])
  expect_full_noon(visit)
  expect is_white(blaze_of(visit, left_tree)) and blaze_of(visit, left_tree).g.is_near(1.49, 0.02)
}

test "it stays noon while a second prism throws the greens and blues through a tree" {
  set_time_limit(300s)
  (at, blaze) =
    each((vec2(10, 42.6), shading.rgb(0, 0.9, 1.2)), (vec2(16, 45), shading.rgb(0.12, 0.45, 1.52)))
  visit = after_moving([(Glass.second_prism, at)])
  expect_full_noon(visit)
  expect is_within(blaze_of(visit, right_tree), blaze, 0.02)
}

test "with the red in a pot and the blues through a tree, the garden only lacks the red" {
  set_time_limit(300s)
  alone = after_moving([(Glass.first_pot, set.under_red)])
  visit = after_moving([(Glass.first_pot, set.under_red), (Glass.second_prism, vec2(10, 42.6))])
  expect visit.summary().hour.caption == "Undersea light. The poppies are going black."
  expect is_within(visit.world.beds.daylight(), alone.world.beds.daylight(), 0.1)
}

test "when sunlight and blue paint fall through one tree, only the sunlight reaches the far side" {
  set_time_limit(300s)
  var visit = with_blue()
  carry(edit visit, :funnel, vec2(-40, 30))
  stay(edit visit, 20)
  pour_at(edit visit, vec2(-55, 12))
  expect is_blue(blaze_of(visit, left_tree)) and blaze_of(visit, left_tree).r > 1
  expect beds_under(visit, right_tree).all(light => is_white(light) and light.r > 0.4)
}

const every_colour = "Noon. The garden has every colour."
const long_way = "The light is taking the long way round."

fn with_light_circling() -> Visit {
  var visit = Visit()
  visit.grant(:dance(:still))
  for k, glass in circling_glass {
    visit.world.glassware[k].carry_to(glass.at)
    visit.world.glassware[k].goal_angle = glass.angle
  }

  visit
}

test "a pot catches a stream that comes down 40 seconds late" {
  set_time_limit(600s)
  var visit = with_light_circling()
  stay(edit visit, 25)
  expect visit.summary().hour.caption == long_way
  stay(edit visit, 20)
  expect visit.summary().hour.caption == every_colour
  stay(edit visit, 15)

  carry(edit visit, :first_pot, vec2(-28, 72))
  stay(edit visit, 20)
  expect visit.summary().borrowed > 13_000
  expect visit.summary().hour.caption == "Night. The whole afternoon is somewhere else."
}

test "the daydream only says that the blue is missing while it's borrowed" {
  set_time_limit(900s)
  var visit = Visit(), now = 0
  for (second, caption, is_borrowing) in [
    (27, "A golden afternoon. The cornflowers are going black.", true),
    (143, long_way, false),
    (148, every_colour, false),
  ] {
    stay(edit visit, second - replace(edit now, second))
    expect visit.summary().hour.caption == caption
    expect (visit.summary().borrowed > 0) == is_borrowing
  }
}

test "the light takes the long way round while two spare prisms delay the blue" {
  set_time_limit(300s)
  var visit = Visit()
  carry(edit visit, :funnel, vec2(52, 12))
  stay(edit visit, 10)
  carry(edit visit, :second_prism, vec2(10, 43))
  carry(edit visit, :third_prism, vec2(-12, 46))
  stay(edit visit, 8)
  expect visit.summary().hour.caption == long_way and visit.summary().borrowed == 0
  stay(edit visit, 4)
  expect visit.summary().hour.caption == every_colour
}
