import random
import ./deed { Gesture }
import ./helpers { carry, phone, phone_on_side, shows, stay, with_blue }
import ./routine { Routine }
import ./visit { Visit }
import ./world { World }

// Places that real sunlight passes, with and without the working prism and the funnel.
fn stream() -> List<Vec2> {
  opening = World(1)
  var places = List<Vec2>()
  for set_aside in [List<Glass>(), [:first_prism], [:funnel], [:first_prism, :funnel]] {
    var scene = copy opening
    for glass in set_aside {
      scene.glassware[Int(glass)] = Piece(glass.kind, vec2(0, -90))
    }

    for _ in 0..8 * stage.steps_per_second { scene.step() }
    for k in 0..scene.light.falling.size by 7 { places.push(scene.light.falling[k].motion.at) }
  }

  places
}

fn is_clear_of(light: [Vec2], glass: Piece) -> Bool { light.all(at => glass.distance_to(at) > 1) }

// How far a place is from the nearest of a window's top and sides.
fn depth_in(shown: Camera2d, at: Vec2) -> F32 {
  inside = at - shown.top_left
  min(inside.y, min(inside.x, shown.size.x - inside.x))
}

fn is_in_view(glass: Piece, shown: Camera2d) -> Bool {
  shows(shown, glass.at, match glass.kind {
    :prism => prism.inradius * 1.74
    :pot(_) => pot.lip.x
    :funnel => funnel.half_width
  })
}

fn first_pot(guest: Visit) -> Piece { guest.world.glassware[Int(Glass.first_pot)] }

const aspects: List<F32> = [0.1, 0.46, 0.69, 0.7, 1, 1.5, 1.6, 2.16, 6]

test "glass can't be lost beyond the window or under the ground" (x: i16, y: i16) {
  var glassware: List<Piece> = [Piece(:pot(0), vec2(F32(x), F32(y)))]
  keep(edit glassware, stage.whole_stage)
  expect glassware[0].goal.x.abs() < 78 and 0 < glassware[0].goal.y < stage.ground_y
}

test "the sunlit areas cover the light's way down" {
  set_time_limit(300s)
  outside = stream()
    .filter(at => not Area { top_left: at - 0.01, bottom_right: at + 0.01 }.meets_any(sunlit_areas))

  expect outside == []
}

test "whatever shapes the window takes, glass is where it was left, or in view and out of the sun" {
  set_time_limit(600s)
  light = stream()
  var rng = random.new(each(1, 2, 3)), guest = Visit(), shown = stage.whole_stage
  var left = Map<Int, Vec2>(), times_hidden = 0
  guest.grant(:dance(:still))
  for _ in 0..300 {
    from = guest.world.glassware[rng.below(Glass.all.size)].at
    match rng.below(20) {
      0 => {
        guest.grant(:dance(if rng.below(2) == 0 { :daydream } else { :pouring_back }))
        guest.step(shown)
        guest.grant(:dance(:still))
        left.clear()
      }
      // A tap turns or tips a piece, and doesn't move it.
      1..=2 => for gesture in [Gesture.press(from), :release] { guest.grant(:gesture(gesture)) }
      3..=10 => {
        // The drag may end beyond the window's edge.
        to = shown.top_left + shown.size * (vec2(F32(rng.float()), F32(rng.float())) * 1.2 - 0.1)
        for gesture in [Gesture.press(from), :move(from + 9), :move(to)] {
          guest.grant(:gesture(gesture))
        }

        index = guest.chosen() else panic("the press was on a piece")
        guest.grant(:gesture(:release))
        for _ in 0..45 { guest.step(shown) }
        left[index] = guest.world.glassware[index].goal
      }
      else => shown = stage.view(aspects[rng.below(aspects.size)])
    }

    // It has to be there at once, since glass that glided there might cross the stream.
    guest.step(shown)
    for index, place in left {
      glass = guest.world.glassware[index]
      if depth_in(shown, place) > 3.999 {
        expect (glass.at - place).length() < 0.1
      } else {
        expect is_clear_of(light, glass) and is_in_view(glass, shown)
        expect (glass.at - glass.goal).length() < 0.1
        times_hidden += 1
      }
    }
  }

  expect times_hidden > 100
}

test "pieces that were hidden together come into view side by side" {
  (before, now, place) = each(
    (stage.view(3), stage.view(0.46), vec2(-90, 12)),
    (stage.view(0.46), stage.whole_stage, vec2(-30, -40)),
  )

  var glassware = Glass.all.map(glass => Piece(glass.kind, place))
  refit(edit glassware, before, now)
  for k, glass in glassware {
    for other in glassware[..k] {
      // Two prisms' corners would touch at four inradii, and the funnel is wider still.
      expect (other.at - glass.at).length() > prism.inradius * 4
      if other.kind == :funnel { expect other.distance_to(glass.at) > pot.radius }
    }
  }
}

test "all the glass is in view on a phone, from the first step and all through a daydream" {
  set_time_limit(120s)
  var guest = Visit(), dream = Routine(:daydream)
  guest.step(phone)
  var glassware = copy guest.world.glassware
  for _ in 0..170 * stage.steps_per_second {
    expect glassware.all(glass => is_in_view(glass, phone))
    dream.step(edit glassware, guest.world.light.pots, phone)
    for edit glass in glassware { glass.glide() }
  }
}

test "turning a phone keeps the spare prisms at home, unless they've been moved" {
  set_time_limit(120s)
  var guest = Visit()
  guest.grant(:dance(:still))
  guest.step(phone)
  carry(edit guest, :third_prism, vec2(40, 30))
  guest.step(phone_on_side)
  expect guest.world.glassware[Int(Glass.second_prism)].at == Glass.second_prism.home
  expect guest.world.glassware[Int(Glass.third_prism)].goal == vec2(40, 30)
}

test "a parked pot keeps its paint while the phone is turned, and then goes back" {
  set_time_limit(300s)
  (parked, before, turned) =
    each((vec2(-80, 12), phone_on_side, phone), (vec2(-50, -30), phone, phone_on_side))
  var guest = with_blue(parked: parked, view: before)
  stay(edit guest, 1, view: before)
  held = guest.world.light.pots
  expect 4800 < guest.summary().borrowed < 4900

  stay(edit guest, 20, view: turned)
  expect guest.world.light.pots == held and is_in_view(first_pot(guest), turned)
  expect guest.summary().hour.caption == "Noon, less what's in the pots."

  stay(edit guest, 3, view: before)
  expect guest.world.light.pots == held and (first_pot(guest).at - parked).length() < 0.001
}

test "a pot that's dragged while the phone is turned stays where it's put" {
  set_time_limit(300s)
  var guest = with_blue(parked: vec2(-80, 12), view: phone_on_side)
  stay(edit guest, 1, view: phone_on_side)
  stay(edit guest, 1, view: phone)
  carry(edit guest, :first_pot, vec2(31, 66))
  stay(edit guest, 1, view: phone)
  stay(edit guest, 3, view: phone_on_side)
  expect (first_pot(guest).at - vec2(31, 66)).length() < 0.001
}

test "a hidden pot that's sent home by the pouring back stays there when the phone is turned back" {
  set_time_limit(300s)
  var guest = with_blue(parked: vec2(-80, 12), view: phone_on_side)
  stay(edit guest, 1, view: phone_on_side)
  guest.step(phone)
  expect (first_pot(guest).at - vec2(-47.2, -8)).length() < 0.001

  guest.grant(:dance(:pouring_back))
  stay(edit guest, 20, view: phone)
  stay(edit guest, 3, view: phone_on_side)
  expect guest.summary().borrowed == 0 and (first_pot(guest).at - vec2(21, 9)).length() < 0.001
}
