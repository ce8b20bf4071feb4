// What time of day the page says that it is.
import ./daylight { Daylight }

pub table Hour | caption: Str {
  noon         | "Noon. The garden has every colour."
  thin_noon    | "Noon, less what's in the pots."
  painted_noon | "Noon, less what's on the wall."
  delayed_noon | "The light is taking the long way round."
  gold         | "A golden afternoon. The cornflowers are going black."
  sunset       | "A furnace-red sunset."
  violet       | "A violet dusk. The leaves miss their green."
  sea          | "Undersea light. The poppies are going black."
  green        | "A green twilight."
  blue         | "The blue hour."
  night        | "Night. The whole afternoon is somewhere else."
}

// Daylight alone can't tell the noons apart, since other hues can stand in for one that's missing,
// and light that's late looks borrowed. So the hour also goes by how many grains are borrowed.
pub fn named(light: Daylight, in_pots: Int, on_wall: Int) -> Hour {
  by_color(light.has_red, light.has_green, light.has_blue, in_pots, on_wall)
}

table by_color(has_red: Bool, has_green: Bool, has_blue: Bool, in_pots: Int, on_wall: Int) -> Hour {
  true  | true  | true  | 0 | 0 => :noon
  _     | _     | _     | 0 | 0 => :delayed_noon
  true  | true  | true  | 0 | _ => :painted_noon
  true  | true  | true  | _ | _ => :thin_noon
  true  | true  | false | _ | _ => :gold
  true  | false | false | _ | _ => :sunset
  true  | false | true  | _ | _ => :violet
  false | true  | true  | _ | _ => :sea
  false | true  | false | _ | _ => :green
  false | false | true  | _ | _ => :blue
  false | false | false | _ | _ => :night
}
