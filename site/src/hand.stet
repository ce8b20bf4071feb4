// What the pointer's gestures mean. Dragging carries a piece, tapping works it, and a press that
// misses the glassware is for the tool.
import shading { Vec2 }
import ./deed { Deed, Gesture }
import ./glass/piece { Piece }

// `offset` goes from the pointer to the piece's centre.
data Grip { index: Size, pressed_at: Vec2, offset: Vec2, is_drag: Bool = false }

pub type Hand { at: Vec2? = none, is_pressed: Bool = false, grip: Grip? = none }

pub fn Hand.new() -> Hand { Hand {} }

// A press that wanders less than this is a tap.
pub const tap_slack: F32 = 1.5

// The piece that's held, or that a press would pick up.
pub fn Hand.chosen(self, glassware: [Piece]) -> Size? {
  if @grip is some(grip) { return grip.index }

  at = try @at
  nearest = try List.filled_by(glassware.size, k => k).min_by(k => glassware[k].distance_to(at))
  if glassware[nearest].distance_to(at) < 2 { nearest } else { none }
}

// Where the pointer is, during a press that missed the glassware.
pub fn Hand.off_glass_at(self) -> Vec2? {
  if @is_pressed and @grip is none { @at } else { none }
}

pub fn Hand.follow(edit self, gesture: Gesture, glassware: [Piece]) -> Deed? {
  match gesture {
    :press(at) => {
      self = Hand { at, is_pressed: true }
      index = @chosen(glassware) else return :touch(gesture)
      @grip = Grip { index, pressed_at: at, offset: glassware[index].at - at }
      :handle(index, :pick_up)
    }
    :move(at) => {
      @at = at
      if edit @grip is some(grip) { grip.carry(at) } else { @touch(gesture) }
    }
    :release => {
      ending = if @grip is some(grip) { grip.let_go() } else { @touch(gesture) }
      self = Hand { at: @at }
      ending
    }
    :cancel => {
      ending = @touch(gesture)
      self = Hand {}
      ending
    }
  }
}

pub fn Hand.turn_wheel(self, angle: F32, glassware: [Piece]) -> Deed? {
  :handle(try @chosen(glassware), :twist(angle))
}

// A pointer that's only passing, or that has hold of a piece, leaves the keyboard's stroke alone.
fn Hand.touch(self, gesture: Gesture) -> Deed? {
  if @off_glass_at() is none { none } else { :touch(gesture) }
}

fn Grip.carry(edit self, pointer: Vec2) -> Deed? {
  if (pointer - @pressed_at).length() > tap_slack { @is_drag = true }
  if @is_drag { :handle(@index, :carry_to(pointer + @offset)) } else { none }
}

fn Grip.let_go(self) -> Deed? {
  if @is_drag { none } else { :handle(@index, :work) }
}
