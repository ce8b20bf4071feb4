// Turns the keys and the canvas's pointer into requests, and keeps them until the next frame.
import shading { Camera2d, Vec2, vec2 }
import widgets/shortcuts { Command }
import ./stage
import ./visit { Request }

pub const keys: List<Command<Request>> = [
  Command { id: Request.key(:select_next), label: "Choose the next piece of glass", keys: "n" },
  Command { id: Request.key(:work), label: "Tip or turn it", keys: "t" },
  Command { id: Request.key(:nudge(vec2(-2, 0))), label: "Move it left", keys: "left" },
  Command { id: Request.key(:nudge(vec2(2, 0))), label: "Move it right", keys: "right" },
  Command { id: Request.key(:nudge(vec2(0, -2))), label: "Move it up", keys: "up" },
  Command { id: Request.key(:nudge(vec2(0, 2))), label: "Move it down", keys: "down" },
  Command {
    id: Request.key(:twist(-0.05)),
    label: "Turn a prism a little left",
    keys: "shift+left",
  },
  Command { id: Request.key(:twist(0.05)), label: "Turn it a little right", keys: "shift+right" },
  Command { id: Request.key(:stir), label: "Stir the light around the chosen piece", keys: "s" },
  Command { id: Request.toggle(:brush), label: "Take up the brush, or put it down", keys: "b" },
  Command { id: Request.toggle(:sponge), label: "Take up the sponge, or put it down", keys: "w" },
  Command {
    id: Request.key(:lower_or_lift),
    label: "Press the tool to the wall, or lift it",
    keys: "d",
  },
  Command { id: Request.undo, label: "Undo the last stroke", keys: "mod+z" },
]

var listener = shortcuts.Listener()
var requests: List<Request> = []

// The part of the world that was last drawn. The canvas stretches that over its whole box.
var drawn = stage.whole_stage

// The pointer that's down. Any other finger is ignored until it lifts.
var pressed_id: Int? = none

pub fn ask(request: Request) { @requests.push(request) }
pub fn take_requests() -> List<Request> { replace(edit @requests, []) }
pub fn aim_at(view: Camera2d) { @drawn = view }

pub fn press_key(event: KeyEvent) {
  request = @listener.press(event, keys) else return

  // A key that's held down would otherwise dab the pot dry, or undo a whole picture.
  if event.repeat and request is :toggle(_) | :key(:lower_or_lift) | :undo { return }
  ask(request)
}

pub fn press(event: PointerEvent) {
  if event.button != 0 or is_stray(event) { return }
  @pressed_id = event.id
  ask(:gesture(:press(place_of(event))))
}

pub fn move(event: PointerEvent) {
  if not is_stray(event) { ask(:gesture(:move(place_of(event)))) }
}

pub fn release(event: PointerEvent) {
  if is_stray(event) { return }
  @pressed_id = none
  ask(:gesture(:release))
}

pub fn cancel(event: PointerEvent) {
  if is_stray(event) { return }
  @pressed_id = none
  ask(:gesture(:cancel))
}

// The picture may have shifted under a pointer that hasn't moved.
pub fn turn_wheel(event: PointerEvent) {
  move(event)
  ask(:wheel(F32(event.dy) * 0.002))
}

fn is_stray(event: PointerEvent) -> Bool { @pressed_id is some(id) and id != event.id }

fn place_of(event: PointerEvent) -> Vec2 {
  size = vec2(F32(max(event.width, 1.0)), F32(max(event.height, 1.0)))
  @drawn.top_left + vec2(F32(event.x), F32(event.y)) / size * @drawn.size
}
