// Whole visits with a tool in hand.
import ./glass/set { Glass }
import ./helpers {
  beds_under, blaze_of, carry, is_blue, is_white, left_tree, right_tree, stay, with_blue,
}
import ./input
import ./spectrum { Hue }
import ./visit { Visit }
import ./stage
import ./tint

// Drags from each place to the next, in so many steps of the world.
fn drag(edit guest: Visit, path: [Vec2], steps: Int = 1) {
  guest.grant(:gesture(:press(path[0])))
  for leg in 1..path.size {
    for k in 1..=steps {
      guest.grant(:gesture(:move(path[leg - 1].mix(path[leg], F32(k) / F32(steps)))))
      guest.step(stage.whole_stage)
    }
  }

  guest.grant(:gesture(:release))
}

// Goes back and forth, from one place down to the other, for about this many units.
fn scribble(from: Vec2, to: Vec2, length: Int) -> List<Vec2> {
  legs = length / (to.x - from.x).to_int_clamped(1, 100)
  List.filled_by(
    legs + 1,
    k => vec2(if k % 2 == 0 { from.x } else { to.x }, from.mix(to, F32(k) / F32(legs)).y),
  )
}

const line: List<Vec2> = [vec2(0, 22), vec2(25, 22)]

// The pot has had time to settle where it was parked.
fn with_blue_brush() -> Visit {
  var guest = with_blue()
  stay(edit guest, 1)
  guest.grant(:toggle(:brush))
  guest
}

test "a blue line takes its grains from the pot, however fast it's drawn, and stays" {
  set_time_limit(300s)
  var quick = with_blue_brush()
  var slow = copy quick
  (before, borrowed) = (quick.world.light.pots[0], quick.summary().borrowed)
  drag(edit quick, line, steps: 12)
  drag(edit slow, line, steps: 300)

  (wall, size) = (copy quick.world.light.wall, quick.summary().on_wall)
  expect 500 <= size <= 560 and (slow.summary().on_wall - size).abs() <= 20
  for hue in [Hue.cyan, :azure, :blue, :violet] {
    expect (wall.total[Int(hue)] * 4 - size).abs() <= 5 * 4
  }

  expect paint.together(quick.world.light.pots[0], wall.total) == before
  expect quick.summary().borrowed == borrowed and quick.summary().in_pot == borrowed - size

  stay(edit quick, 60)
  expect quick.world.light.wall == wall
  expect quick.summary().hour.caption == "Noon, less what's in the pots."
}

test "a stroke from the sky only starts at the wall" {
  set_time_limit(300s)
  var guest = with_blue_brush()
  drag(edit guest, [vec2(21, 3), vec2(21, 25)], steps: 30)
  expect 200 <= guest.summary().on_wall <= 260
  expect guest.world.light.wall.stuck.all((spot, _) => spot.center().y > 15)
}

test "a stroke goes on laying paint past the window's edge, and undo reaches it there" {
  set_time_limit(300s)
  var guest = with_blue_brush()
  drag(edit guest, [vec2(68, 46), vec2(110, 46)])
  expect guest.summary().on_wall == 870 and guest.summary().in_pot == 3999
  guest.grant(:undo)
  expect guest.summary().on_wall == 0 and guest.summary().in_pot == 4869
}

test "tapping a pot chooses it, and red, green and blue lines add up to yellow and then white" {
  set_time_limit(300s)
  var guest = Visit()
  carry(edit guest, :first_pot, set.under_blue)
  carry(edit guest, :second_pot, set.under_green)
  carry(edit guest, :third_pot, set.under_red)
  stay(edit guest, 20)
  guest.grant(:toggle(:brush))

  colors = [set.under_red, set.under_green, set.under_blue].map(at => {
    drag(edit guest, [at])
    drag(edit guest, line, steps: 12)
    tint.vivid(tint.of_paint(guest.world.light.wall.total))
  })

  expect not guest.world.glassware.any(glass => glass.is_tipped())
  expect colors[0].r == 1 and colors[0].g < 0.25 and colors[0].b == 0
  expect colors[1].r == 1 and colors[1].g > 0.7 and colors[1].b < 0.05
  expect is_white(colors[2])
}

test "a long scribble runs its pot dry, and leaves the other pots alone" {
  set_time_limit(300s)
  var guest = with_blue_brush()
  held = guest.world.light.pots[0]
  path = scribble(vec2(0, 18), vec2(25, 30), 300)
  drag(edit guest, path, steps: 5)
  expect guest.world.light.wall.total == held and guest.summary().in_pot == 0
  expect guest.summary().has_run_dry

  // It gave out in the tenth of the twelve legs.
  lowest = guest.world.light.wall.stuck.map((spot, _) => spot.center().y).max() else 0
  expect path[9].y < lowest < path[10].y + 0.5
  stay(edit guest, 20)
  expect guest.summary().hour.caption == "Noon, less what's on the wall."

  carry(edit guest, :second_pot, set.under_red)
  stay(edit guest, 2)
  drag(edit guest, line)
  expect guest.world.light.wall.total == held and guest.summary().borrowed > paint.size(held)
}

test "the brush starts on the fullest pot, carries glass, and doesn't stir" {
  set_time_limit(300s)
  var guest = Visit()
  carry(edit guest, :third_pot, set.under_red)
  stay(edit guest, 1)
  carry(edit guest, :first_pot, set.under_blue)
  stay(edit guest, 1)
  guest.grant(:toggle(:brush))
  expect guest.tools.pot == 2

  drag(edit guest, [set.under_blue, vec2(31, 66)])
  expect (guest.world.glassware[Int(Glass.first_pot)].goal - vec2(31, 66)).length() < 0.001
  expect guest.tools.pot == 2 and guest.summary().on_wall == 0

  drag(edit guest, line)
  expect guest.world.finger is none and guest.summary().on_wall > 0

  painted = guest.summary().on_wall
  guest.grant(:toggle(:brush))
  drag(edit guest, line)
  expect guest.world.finger is not none and guest.summary().on_wall == painted
}

test "a tool ends a dance and saves what's left in its pots, and a dance puts the tool down" {
  set_time_limit(300s)
  var guest = with_blue_brush()
  guest.grant(:dance(:pouring_back))
  expect guest.summary().tool is none
  stay(edit guest, 5)

  guest.grant(:toggle(:brush))
  stay(edit guest, 1)
  saved = guest.summary().in_pot
  stay(edit guest, 2)
  expect 1000 < saved < 4500 and guest.summary().in_pot == saved

  guest.grant(:dance(:daydream))
  expect guest.summary().tool is none and guest.summary().is_daydream
  guest.grant(:toggle(:brush))
  expect guest.summary().tool == :brush and not guest.summary().is_daydream
}

test "a pot that was tipped by hand goes on pouring when the brush is taken up" {
  set_time_limit(300s)
  var guest = with_blue()
  stay(edit guest, 1)
  drag(edit guest, [vec2(31, 66)])
  stay(edit guest, 1)
  guest.grant(:toggle(:brush))
  expect guest.summary().in_pot > 4000

  stay(edit guest, 20)
  expect guest.summary().in_pot == 0
  expect guest.summary().hour.caption == "Noon. The garden has every colour."
}

test "a pot under a sponged dab gets just its sixty grains, and the line beside it stays" {
  set_time_limit(300s)
  var guest = with_blue_brush()
  drag(edit guest, [vec2(24, 22)])
  dab = guest.world.light.wall.total
  drag(edit guest, [vec2(0, 22), vec2(10, 22)])
  line_spots = guest.world.light.wall.stuck.filter((spot, _) => spot.center().x < 17)
  carry(edit guest, :second_pot, vec2(24, 33))
  stay(edit guest, 1)

  guest.grant(:toggle(:sponge))
  expect guest.summary().tool == :sponge
  drag(edit guest, [vec2(22, 22), vec2(26, 22), vec2(22, 22)], steps: 10)
  stay(edit guest, 10)
  expect paint.size(dab) == 60 and guest.world.light.pots[1] == dab
  expect guest.world.light.wall.stuck == line_spots and guest.world.light.wall.loose.is_empty()
}

test "paint behind a tree lights nothing until it's sponged, and then only that tree's side" {
  set_time_limit(300s)
  var bare = with_blue_brush()
  var guest = copy bare
  behind_tree = scribble(vec2(45, 50), vec2(65, 55), 100)
  for path in [line, behind_tree] {
    drag(edit guest, path)
    for _ in 1..path.size { bare.step(stage.whole_stage) }
  }

  carry(edit guest, :second_pot, vec2(-20, 21))
  carry(edit bare, :second_pot, vec2(-20, 21))
  stay(edit guest, 20)
  stay(edit bare, 20)
  expect guest.summary().hour == :night and blaze_of(guest, right_tree) == shading.black
  expect guest.world.beds == bare.world.beds and guest.world.runoff == bare.world.runoff

  guest.grant(:toggle(:sponge))
  drag(edit guest, behind_tree, steps: 20)
  expect 500 <= guest.summary().on_wall <= 560
  expect is_blue(blaze_of(guest, right_tree)) and blaze_of(guest, right_tree).b > 1
  for _ in 0..10 {
    stay(edit guest, 1)

    // A ray of sunlight gets past the second pot now and then, and that's white.
    expect beds_under(guest, left_tree).all(light => light.b.is_near(light.r, 0.00001))
  }
}

test "a prism combs the paint that runs down onto it" {
  set_time_limit(300s)
  var guest = with_blue_brush()
  drag(edit guest, [vec2(40, 40)])
  carry(edit guest, :second_prism, vec2(42, 50))
  stay(edit guest, 1)
  guest.grant(:toggle(:sponge))
  drag(edit guest, [vec2(38, 38)])
  stay(edit guest, 1)
  freed = guest.world.light.falling.filter(grain => grain.is_paint)
  expect freed.size == 60 and freed.any(grain => grain.motion.inside_prisms != 0)
}

test "the sponge takes the brush's place, carries and tips pots, and doesn't stir" {
  set_time_limit(300s)
  var guest = Visit()
  for tool in [Tool.brush, :sponge] { guest.grant(:toggle(tool)) }
  drag(edit guest, line)
  expect guest.summary().tool == :sponge and guest.world.finger is none

  drag(edit guest, [Glass.first_pot.home])
  drag(edit guest, [Glass.second_pot.home, vec2(7.5, 40)])
  expect guest.world.glassware[Int(Glass.first_pot)].is_tipped()
  expect guest.world.glassware[Int(Glass.second_pot)].goal == vec2(7.5, 40)
  guest.grant(:toggle(:sponge))
  expect guest.summary().tool is none
}

test "a line outlasts a new seed and a whole daydream, and then it's all poured back" {
  set_time_limit(900s)
  var guest = with_blue_brush()
  drag(edit guest, line)
  wall = copy guest.world.light.wall
  for request in [visit.Request.next_seed, :dance(:daydream)] { guest.grant(request) }
  expect guest.summary().tool is none
  stay(edit guest, 160)
  expect guest.world.light.wall == wall

  guest.grant(:dance(:pouring_back))
  stay(edit guest, 20)
  expect guest.world.light.wall.total == paint.empty and guest.summary().borrowed == 0
  expect guest.summary().hour.caption == "Noon. The garden has every colour."
}

test "the paint that the pouring back hasn't reached stays when a tool calls it off" {
  set_time_limit(300s)
  var guest = with_blue_brush()
  drag(edit guest, scribble(vec2(0, 18), vec2(25, 30), 300))
  painted = copy guest.world.light.wall.stuck
  guest.grant(:dance(:pouring_back))
  stay(edit guest, 4)

  guest.grant(:toggle(:sponge))
  left = guest.summary().on_wall
  stay(edit guest, 3)
  expect 3000 < left < 4200 and guest.summary().on_wall == left
  expect guest.world.light.wall.stuck.all((spot, held) => painted.get(spot) == held)
}

// Presses each key so many times.
fn type_keys(edit guest: Visit, presses: [(Str, Int)]) {
  for (name, times) in presses {
    command = input.keys.first_where(command => command.keys == name) else panic("no such key")
    for _ in 0..times {
      guest.grant(command.id)
      guest.step(stage.whole_stage)
    }
  }
}

// The first pot has been under the blue for five seconds, and is set aside.
fn with_blue_by_keys() -> Visit {
  var guest = Visit()
  type_keys(edit guest, [("n", Int(Glass.first_pot) + 1), ("left", 2), ("down", 23)])
  stay(edit guest, 5)
  type_keys(edit guest, [("right", 7)])
  stay(edit guest, 1)
  guest
}

test "the keyboard alone collects paint, draws a line and sponges it off" {
  set_time_limit(300s)
  var guest = with_blue_by_keys()
  glassware = guest.world.glassware.map(glass => glass.goal)
  type_keys(edit guest, [("b", 1), ("left", 2)])
  expect guest.summary().on_wall == 0

  type_keys(edit guest, [("d", 1), ("right", 10), ("d", 1), ("right", 1)])
  expect guest.summary().on_wall == 20 * 20 + 30
  type_keys(edit guest, [("down", 4), ("d", 2)])
  expect guest.summary().on_wall == 430 + 60

  type_keys(edit guest, [("w", 1), ("up", 4), ("d", 1), ("left", 11), ("d", 1)])
  expect guest.summary().on_wall == 60
  expect guest.world.glassware.map(glass => glass.goal) == glassware
}

test "with the brush in hand the keyboard still moves glass, chooses a pot, and comes back" {
  set_time_limit(300s)
  var guest = with_blue_by_keys()
  tip = guest.tools.tip
  type_keys(edit guest, [("b", 1), ("n", Int(Glass.second_pot) + 1), ("t", 1), ("down", 1)])
  pot = guest.world.glassware[Int(Glass.second_pot)]
  expect guest.tools.pot == 1
    and not pot.is_tipped()
    and pot.goal == Glass.second_pot.home + vec2(0, 2)

  type_keys(edit guest, [("n", 2), ("down", 1)])
  expect guest.tools.tip == tip + vec2(0, 2)
  type_keys(edit guest, [("right", 50), ("down", 50)])
  expect guest.tools.tip == vec2(76, 82)
}

test "a passing pointer doesn't drag the keyboard's stroke, or end it" {
  set_time_limit(300s)
  var guest = with_blue_by_keys()
  type_keys(edit guest, [("b", 1), ("d", 1), ("right", 2)])
  for gesture in [Gesture.move(vec2(-40, 60)), :cancel] { guest.grant(:gesture(gesture)) }
  type_keys(edit guest, [("right", 3), ("d", 1)])
  expect guest.summary().on_wall == 10 * 20 + 30
}

test "undo puts a line back in its pot at once, and does nothing when there's no stroke" {
  set_time_limit(300s)
  var guest = with_blue_brush()
  before = copy guest
  guest.grant(:undo)
  expect guest == before and not guest.summary().can_undo and guest.summary().in_pot == 4869

  drag(edit guest, line)
  expect guest.summary().can_undo and guest.summary().borrowed == 4869
  guest.grant(:undo)
  expect guest.world.light.pots == before.world.light.pots
  expect guest.world.light.wall.stuck.is_empty()

  // The page is as it was, except that the pointer has left the pot.
  expect guest.summary() == visit.Summary { ..before.summary(), can_grab: false }
  stay(edit guest, 1)
  expect guest.summary().borrowed == 4869
  expect not guest.world.light.falling.any(grain => grain.is_paint)
}

test "a dab is a stroke, and a drag through the sky isn't" {
  set_time_limit(300s)
  var guest = with_blue_brush()
  drag(edit guest, line)
  line_spots = copy guest.world.light.wall.stuck
  drag(edit guest, [vec2(24, 32)])
  drag(edit guest, [vec2(40, 3), vec2(50, 3)])
  expect guest.summary().on_wall == 590

  guest.grant(:undo)
  expect guest.summary().on_wall == 530 and guest.world.light.wall.stuck == line_spots
  guest.grant(:undo)
  expect guest.summary().on_wall == 0
}

test "green that's undone leaves the red under it, and goes to its own pot and not the marked one" {
  set_time_limit(300s)
  var guest = Visit()
  (blue, green, red) = (Glass.first_pot, Glass.second_pot, Glass.third_pot)
  for (glass, to) in [(blue, set.under_blue), (green, set.under_green), (red, set.under_red)] {
    carry(edit guest, glass, to)
  }

  stay(edit guest, 20)
  for glass in [blue, green, red] { carry(edit guest, glass, glass.home) }
  stay(edit guest, 1)
  guest.grant(:toggle(:brush))
  for path in [[red.home][..], line] { drag(edit guest, path) }
  in_red = copy guest.world.light
  for path in [[green.home][..], line, [blue.home]] { drag(edit guest, path) }
  expect guest.summary().on_wall == 1060

  guest.grant(:undo)
  expect guest.summary().on_wall == 530 and guest.world.light.wall.stuck == in_red.wall.stuck
  expect guest.world.light.pots == in_red.pots and guest.tools.pot == 0
}

test "only the last twenty of twenty-two dabs can be undone" {
  set_time_limit(300s)
  var guest = with_blue_brush()
  dabs = List.filled_by(22, k => vec2(F32(k % 11 * 3), F32(20 + k / 11 * 6)))
  for at in dabs[..2] { drag(edit guest, [at]) }
  first_two = copy guest.world.light.wall.stuck
  for at in dabs[2..] { drag(edit guest, [at]) }
  expect guest.summary().on_wall == 22 * 60

  for _ in 0..25 { guest.grant(:undo) }
  expect guest.world.light.wall.stuck == first_two and not guest.summary().can_undo
  expect guest.summary().on_wall == 120 and guest.summary().in_pot == 4749
}

test "a scribble that ran dry is undone, even after another try with the dry pot" {
  set_time_limit(300s)
  var guest = with_blue_brush()
  drag(edit guest, scribble(vec2(0, 18), vec2(25, 30), 300))
  if each(false, true) { drag(edit guest, line) }
  expect guest.summary().has_run_dry and guest.summary().in_pot == 0

  guest.grant(:undo)
  expect guest.summary().in_pot == 4869 and not guest.summary().has_run_dry
  drag(edit guest, line)
  expect guest.summary().on_wall == 530
}

test "with no tool, and after a new seed, a line goes back to its pot where that now stands" {
  set_time_limit(300s)
  var guest = with_blue_brush()
  drag(edit guest, line)
  guest.grant(:toggle(:brush))
  carry(edit guest, :first_pot, vec2(40, 10))
  guest.grant(:next_seed)
  stay(edit guest, 30)

  guest.grant(:undo)
  stay(edit guest, 1)
  expect guest.summary().on_wall == 0 and paint.size(guest.world.light.pots[0]) == 4869
  expect (guest.world.glassware[Int(Glass.first_pot)].at - vec2(40, 10)).length() < 0.001
  expect guest.summary().seed == 2 and guest.summary().tool is none
}

test "undo in the middle of a drag takes it back, and the rest of the drag lays nothing" {
  set_time_limit(300s)
  var guest = with_blue_brush()
  drag(edit guest, line)
  before = copy guest.world.light
  for gesture in [Gesture.press(vec2(0, 32)), :move(vec2(10, 32))] {
    guest.grant(:gesture(gesture))
  }

  expect guest.summary().on_wall == 530 + 215
  for request in [visit.Request.undo, :gesture(:move(vec2(20, 32))), :gesture(:release)] {
    guest.grant(request)
  }

  expect guest.world.light.wall.stuck == before.wall.stuck and guest.summary().in_pot == 4339
  drag(edit guest, [vec2(20, 32)])
  expect guest.summary().on_wall == 590
}

test "undo in the middle of the keyboard's stroke takes it back, and D then only lifts the brush" {
  set_time_limit(300s)
  var guest = with_blue_brush()
  drag(edit guest, line)
  before = copy guest.world.light
  type_keys(edit guest, [("down", 5), ("d", 1), ("left", 5)])
  expect guest.summary().on_wall == 530 + 215

  type_keys(edit guest, [("mod+z", 1), ("left", 5), ("d", 1)])
  expect guest.world.light.wall.stuck == before.wall.stuck and guest.summary().in_pot == 4339
  type_keys(edit guest, [("d", 2)])
  expect guest.summary().on_wall == 590
}

test "a drag that's still in the sky is ended by undoing the stroke before, if there is one" {
  set_time_limit(300s)
  var guest = with_blue_brush()
  (has_line, left) = each((true, 0), (false, 215))
  if has_line { drag(edit guest, line) }
  guest.grant(:gesture(:press(vec2(-30, 5))))
  for request in [visit.Request.undo, :gesture(:move(vec2(-30, 25))), :gesture(:release)] {
    guest.grant(request)
  }

  expect guest.summary().on_wall == left
}

test "undo takes what the sponge has left of a stroke, and passes over one that's all gone" {
  set_time_limit(300s)
  var guest = with_blue_brush()
  drag(edit guest, [vec2(0, 22)])
  first_dab = copy guest.world.light.wall.stuck
  for path in [line, [vec2(28, 34)]] { drag(edit guest, path) }
  guest.grant(:toggle(:sponge))
  drag(edit guest, [vec2(28, 34), vec2(25, 22)])
  left = guest.summary().on_wall - 60
  expect 350 < left < 450

  // Fresh paint where the line was washed away isn't the line's.
  guest.grant(:toggle(:brush))
  drag(edit guest, [vec2(24, 22)])
  guest.grant(:toggle(:sponge))
  guest.grant(:undo)
  expect guest.summary().on_wall == left + 60
  guest.grant(:undo)
  expect guest.world.light.wall.stuck == first_dab and guest.summary().tool == :sponge
  expect paint.size(guest.world.light.pots[0]) == 4869 - 650 + left
}

test "undo leaves the sponge rubbing" {
  set_time_limit(300s)
  var guest = with_blue_brush()
  for path in [line, [vec2(24, 36)]] { drag(edit guest, path) }
  expect guest.summary().on_wall == 590

  for request in [visit.Request.toggle(:sponge), :gesture(:press(vec2(36, 22))), :undo] {
    guest.grant(request)
  }

  expect guest.summary().on_wall == 530 and guest.summary().in_pot == 4339
  guest.grant(:gesture(:move(vec2(0, 22))))
  stay(edit guest, 1)
  expect guest.summary().on_wall == 0 and guest.summary().in_pot == 4339
  expect not guest.summary().can_undo
}

test "paint that's undone into a tipped pot pours out with the rest" {
  set_time_limit(300s)
  var guest = with_blue_brush()
  drag(edit guest, line)
  guest.grant(:toggle(:brush))
  drag(edit guest, [vec2(31, 66)])
  stay(edit guest, 1)
  expect guest.summary().on_wall == 530

  guest.grant(:undo)
  expect guest.summary().on_wall == 0
  stay(edit guest, 20)
  expect guest.summary().borrowed == 0
}

test "undo leaves a dance going, and has nothing to take once the wall has been poured back" {
  set_time_limit(300s)
  var guest = with_blue_brush()
  for path in [line, [vec2(24, 32)], [vec2(24, 36)]] { drag(edit guest, path) }
  for request in [visit.Request.dance(:daydream), :undo] { guest.grant(request) }
  expect guest.summary().is_daydream and guest.summary().on_wall == 590

  guest.grant(:dance(:pouring_back))
  stay(edit guest, 2)
  guest.grant(:undo)
  expect guest.summary().on_wall == 530
  stay(edit guest, 20)
  expect guest.summary().borrowed == 0 and not guest.summary().can_undo
}
