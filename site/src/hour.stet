// What time of day the garden's light feels like, in words.
import shading { Rgb }
import ./tint

pub table Hour | caption: Str {
  noon         | "Noon. The garden has every colour."
  gold         | "A golden afternoon. The cornflowers are going black."
  sunset       | "A furnace-red sunset."
  violet       | "A violet dusk. The leaves miss their green."
  sea          | "Undersea light. The poppies are going black."
  green        | "A green twilight."
  blue         | "The blue hour."
  night        | "Night. The whole afternoon is somewhere else."
}

pub fn Hour.of(daylight: Rgb) -> Hour {
  enough = max(min(tint.peak(daylight), 1) * 0.45, 0.1)
  lit_by(daylight.r > enough, daylight.g > enough, daylight.b > enough)
}

table lit_by(red: Bool, green: Bool, blue: Bool) -> Hour {
  true  | true  | true  => :noon
  true  | true  | false => :gold
  true  | false | false => :sunset
  true  | false | true  => :violet
  false | true  | true  => :sea
  false | true  | false => :green
  false | false | true  => :blue
  false | false | false => :night
}
