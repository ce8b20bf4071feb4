// The Undo button. A browser may make no click of a tap while another finger is down, so this
// follows each finger by itself. A mouse and the keys click it as usual.
import icons { Icon }
import ./input { ask }

// The fingers that went down on the button, and whether the last pointer to lift from it was a
// finger.
var fingers = Set<Int>()
var was_finger = false

pub view UndoButton(can_undo: Bool) {
  <button
    class="small"
    disabled={not can_undo}
    on.pointerdown={press(event)}
    on.pointerup={lift(event)}
    on.pointercancel={forget(event)}
    on.click={click(event)}
  >
    <Icon name={icons.undo_2}/>"Undo"
  </button>
}

fn press(event: PointerEvent) {
  if is_finger(event) and event.button == 0 and is_inside(event) { _ = @fingers.add(event.id) }
}

// The button hears its finger lift wherever that has slid to.
fn lift(event: PointerEvent) {
  @was_finger = is_finger(event)
  if @fingers.has(event.id) and is_inside(event) { ask(:undo) }
  forget(event)
}

fn forget(event: PointerEvent) { _ = @fingers.swap_remove(event.id) }

// A finger's click mustn't undo another stroke. A key's click has no count.
fn click(event: PointerEvent) {
  if event.click_count == 0 or not @was_finger { ask(:undo) }
}

fn is_finger(event: PointerEvent) -> Bool { event.touch or event.pen }

fn is_inside(event: PointerEvent) -> Bool {
  0.0 <= event.x <= event.width and 0.0 <= event.y <= event.height
}
