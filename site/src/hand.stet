// What the pointer does to the glassware. Dragging carries a piece, and tapping works it.
import shading { Vec2 }
import ./glass/piece { Piece }

// What a pointer or a tool does. A release finishes a tap or a stroke, and a cancel leaves things
// as they are.
pub type Gesture = press(Vec2) | move(Vec2) | release | cancel

// `offset` goes from the pointer to the piece's centre.
data Grip { index: Size, pressed_at: Vec2, offset: Vec2, is_drag: Bool = false }

pub type Hand { at: Vec2? = none, is_pressed: Bool = false, grip: Grip? = none }

pub fn Hand.new() -> Hand { Hand {} }

// A press that wanders less than this is a tap.
pub const tap_slack: F32 = 1.5

// The piece that's held, or that a press would pick up.
pub fn Hand.chosen(self, glassware: [Piece]) -> Size? {
  if @grip is some(grip) { return grip.index }

  at = try @at
  nearest = try List.filled_by(glassware.size, k => k).min_by(k => glassware[k].distance_to(at))
  if glassware[nearest].distance_to(at) < 2 { nearest } else { none }
}

// The piece that a release would work.
pub fn Hand.tapping(self) -> Size? {
  if @grip is some(grip) and not grip.is_drag { grip.index } else { none }
}

// A press that misses the glassware stirs the light, or works the tool that's held.
pub fn Hand.stirring_at(self) -> Vec2? {
  if @is_pressed and @grip is none { @at } else { none }
}

pub fn Hand.follow(edit self, gesture: Gesture, edit glassware: [Piece]) {
  match gesture {
    :press(at) => {
      self = Hand { at, is_pressed: true }
      index = @chosen(glassware) else return
      @grip = Grip { index, pressed_at: at, offset: glassware[index].at - at }
    }
    :move(at) => {
      @at = at
      if edit @grip is some(grip) { grip.carry(at, edit glassware) }
    }
    :release => {
      if @tapping() is some(index) { glassware[index].work() }
      self = Hand { at: @at }
    }
    :cancel => self = Hand {}
  }
}

pub fn Hand.turn_wheel(self, angle: F32, edit glassware: [Piece]) {
  if @chosen(glassware) is some(index) { glassware[index].twist(angle) }
}

fn Grip.carry(edit self, pointer: Vec2, edit glassware: [Piece]) {
  if (pointer - @pressed_at).length() > tap_slack { @is_drag = true }
  if @is_drag { glassware[@index].carry_to(pointer + @offset) }
}
