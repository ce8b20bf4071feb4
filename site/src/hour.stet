// What time of day the garden's light feels like, in words.
import shading { Rgb }
import ./tint

// `lit` says whether there's enough red, green and blue. Daylight alone can't tell the noons apart,
// since other hues can stand in for one that's missing, and light that's late looks borrowed.
pub table Hour | lit: (Bool, Bool, Bool) | caption: Str {
  noon         | (true, true, true)      | "Noon. The garden has every colour."
  thin_noon    | (true, true, true)      | "Noon, less what's in the pots."
  painted_noon | (true, true, true)      | "Noon, less what's on the wall."
  delayed_noon | (true, true, true)      | "The light is taking the long way round."
  gold         | (true, true, false)     | "A golden afternoon. The cornflowers are going black."
  sunset       | (true, false, false)    | "A furnace-red sunset."
  violet       | (true, false, true)     | "A violet dusk. The leaves miss their green."
  sea          | (false, true, true)     | "Undersea light. The poppies are going black."
  green        | (false, true, false)    | "A green twilight."
  blue         | (false, false, true)    | "The blue hour."
  night        | (false, false, false)   | "Night. The whole afternoon is somewhere else."
}

// The hour that follows this one. Daylight ripples as the drops land, so it takes more of a colour
// to bring it back than to keep it.
pub fn Hour.next(self, daylight: Rgb) -> Hour {
  enough = max(min(tint.peak(daylight), 1) * 0.4, 0.1)

  // Some of the green comes with cyan and azure, which count among the blues.
  own_green = daylight.g - daylight.b * 0.1
  (red, green, blue) = @lit
  lit = (
    is_lit(daylight.r / enough, red),
    is_lit(own_green / enough, green),
    is_lit(daylight.b / enough, blue),
  )

  Hour.all.first_where(hour => hour.lit == lit) else panic("every mixture has its hour")
}

// The hour that the page names, which also depends on how many grains are borrowed.
pub table named(by_daylight: Hour, in_pots: Int, on_wall: Int) -> Hour {
  :noon | 0 | 0 => :noon
  _     | 0 | 0 => :delayed_noon
  :noon | 0 | _ => :painted_noon
  :noon | _ | _ => :thin_noon
  _     | _ | _ => by_daylight
}

fn is_lit(level: F32, was_lit: Bool) -> Bool {
  level > (if was_lit { 1 } else { 1.35 })
}
