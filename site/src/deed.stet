// What a person does to the glass or with a tool. The pointer and the keys both come down to these.
import shading { Vec2 }
import ./glass/piece { Handling }

// What a pointer or a tool does. A release finishes a tap or a stroke, and a cancel leaves things
// as they are.
pub type Gesture = press(Vec2) | move(Vec2) | release | cancel

// A piece is given by its index, and a touch is made with whichever tool is held.
pub type Deed = handle(Size, Handling) | touch(Gesture)
