import ./deed { Gesture }
import ./glass/set { Glass }
import ./visit { Visit }

type Effect = left | right | up | down | clockwise | anticlockwise | stir

// What these requests do to a piece and to the light, when all the glass starts at home.
fn effects_of(take guest: Visit, glass: Glass, asked: [Request]) -> List<Effect> {
  guest.grant(:dance(:still))
  for request in asked { guest.grant(request) }
  guest.step(stage.whole_stage)

  piece = guest.world.glassware[Int(glass)]
  Effect.all.filter(effect => match effect {
    :left => piece.goal.x < glass.home.x
    :right => piece.goal.x > glass.home.x
    :up => piece.goal.y < glass.home.y
    :down => piece.goal.y > glass.home.y
    :clockwise => piece.goal_angle > glass.angle
    :anticlockwise => piece.goal_angle < glass.angle
    :stir => guest.world.finger is not none
  })
}

test "whatever the pointer can do to a piece or to the light, some key can do" {
  set_time_limit(120s)
  guest = Visit()
  for glass in Glass.all {
    at = glass.home
    var strokes: List<List<Gesture>> = [[:press(at), :release], [:press(vec2(25, 30))]]
    for way in [F32(-3), 3] { strokes.push([:press(at), :move(at + way)]) }

    choosing = List.filled(Int(glass) + 1, Request.key(:select_next))
    var by_pointer = List<Effect>(), by_keys = List<Effect>()
    for stroke in strokes {
      by_pointer += effects_of(guest, glass, stroke.map(gesture => Request.gesture(gesture)))
    }

    for turn in [F32(-0.2), 0.2] {
      by_pointer += effects_of(guest, glass, [:gesture(:move(at)), :wheel(turn)])
    }

    for key in keys { by_keys += effects_of(guest, glass, choosing + [key.id]) }
    expect by_pointer.has(:stir) and by_pointer.has(:left)
    expect by_pointer.filter(effect => not by_keys.has(effect)) == []
  }
}
