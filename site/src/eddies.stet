// The wake that a finger leaves when it's drawn through the light.
import shading { Vec2, vec2 }
import ./motion { Motion }
import ./stage { step_seconds }

const radius: F32 = 9
const lifetime: F32 = 2.2

// A finger sheds an eddy this often, which limits how many there can be.
const shedding_seconds: F32 = 0.075

data Eddy { at: Vec2, velocity: Vec2, age: F32 = 0 }

// `last_at` is where the finger was when it landed or last shed an eddy, `waited` seconds ago.
pub type Wake { eddies: List<Eddy> = [], last_at: Vec2? = none, waited: F32 = 0 }

pub fn Wake.new() -> Wake { Wake {} }

pub fn Wake.step(edit self, finger: Vec2?) {
  for edit eddy in @eddies { eddy.age += step_seconds }
  @eddies.retain(eddy => eddy.age < lifetime)

  @waited += step_seconds
  if finger is some(to) and @last_at is some(from) {
    if @waited < shedding_seconds { return }

    // However fast the finger goes, syrup only follows so quickly.
    velocity = (to - from) * (3.2 / (1 + (to - from).length() * 0.14))
    if to != from { @eddies.push(Eddy { at: from.mix(to, 0.6), velocity }) }
  }

  (@last_at, @waited) = (finger, 0)
}

// An eddy carries light forward through its middle and curls it back around both sides.
pub fn Wake.act_on(self, edit grain: Motion) {
  if @eddies.is_empty() { return }

  var at = grain.spine()
  for eddy in @eddies {
    (x, y) = ((at.x - eddy.at.x) / radius, (at.y - eddy.at.y) / radius)
    nearness = 1 - x * x - y * y
    if nearness <= 0 { continue }

    curl = vec2(-y, x) * (eddy.velocity.cross(vec2(x, y)) * 6)
    strength = nearness * nearness * (1 - eddy.age / lifetime)
    push = (eddy.velocity * nearness + curl) * (strength * step_seconds)
    grain.stir(push)
    at += push
  }
}
