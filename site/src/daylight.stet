// Which colours the garden's light has enough of.
import shading { Rgb }
import ./tint

pub data Daylight { has_red: Bool, has_green: Bool, has_blue: Bool }

pub const full = Daylight { has_red: true, has_green: true, has_blue: true }

// What follows this daylight, now that the beds have this light. It ripples as the drops land, so
// it takes more of a colour to bring it back than to keep it.
pub fn Daylight.next(self, light: Rgb) -> Daylight {
  enough = max(min(tint.peak(light), 1) * 0.4, 0.1)

  // Some of the green comes with cyan and azure, which count among the blues.
  own_green = light.g - light.b * 0.1
  Daylight {
    has_red: is_lit(light.r / enough, @has_red),
    has_green: is_lit(own_green / enough, @has_green),
    has_blue: is_lit(light.b / enough, @has_blue),
  }
}

fn is_lit(level: F32, was_lit: Bool) -> Bool {
  level > (if was_lit { 1 } else { 1.35 })
}
