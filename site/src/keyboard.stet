// What the keys mean. They act on one piece of glass at a time, or else on the tool that's held.
import math { tau }
import shading { Camera2d, Vec2, direction }
import ./deed { Deed }
import ./glass/piece { Piece }
import ./in_view
import ./tools { Tools }

pub type Key = select_next | nudge(Vec2) | work | twist(F32) | stir | lower_or_lift

// A stir draws a finger once around a piece.
const stirring_steps = 90
const stirring_radius: F32 = 11

// `selected` is the piece that the keys act on. If there's none, the arrows move the tool.
pub type Keyboard { pub readonly selected: Size? = none, stirring_steps_left: Size = 0 }

pub fn Keyboard.new() -> Keyboard { Keyboard {} }

pub fn Keyboard.deselect(edit self) { @selected = none }

pub fn Keyboard.press(
  edit self,
  key: Key,
  glassware: [Piece],
  in_hand: Tools,
  view: Camera2d,
) -> Deed? {
  match key {
    :select_next => {
      @select_next(glassware.size, in_hand.held is not none)
      :touch(:release)
    }
    :nudge(offset) => match @selected {
      some(index) => :handle(index, :carry_to(glassware[index].goal + offset))
      none => :touch(:move(in_view.for_tool(in_hand.tip + offset, view)))
    }
    :work => :handle(try @selected, :work)
    :twist(angle) => :handle(try @selected, :twist(angle))
    :stir => {
      if @stirring_steps_left == 0 { @stirring_steps_left = stirring_steps }
      none
    }
    :lower_or_lift => {
      if in_hand.held is none { return none }

      @deselect()
      :touch(if in_hand.is_down { :release } else { :press(in_view.for_tool(in_hand.tip, view)) })
    }
  }
}

// A tool that's held takes its turn after the last piece.
fn Keyboard.select_next(edit self, piece_count: Size, has_tool: Bool) {
  next = @selected.map(index => index + 1) else 0
  @selected = if next == piece_count and has_tool { none } else { next % piece_count }
}

// Takes the next step of a stir, if there is one, and gives the finger's place. Until a piece is
// selected, it goes around the first.
pub fn Keyboard.stir_on(edit self, glassware: [Piece]) -> Vec2? {
  if @stirring_steps_left == 0 { return none }

  angle = F32(@stirring_steps_left) / F32(stirring_steps) * -tau
  @stirring_steps_left -= 1
  glassware[@selected else 0].at + direction(angle) * stirring_radius
}
