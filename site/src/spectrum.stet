// The twelve colours that sunlight is made of. They're kept in whole numbers, so that what's said
// about mixing and bending them is exact.

// `r`, `g` and `b` are the light that one grain gives. `refraction` is how far the strongest glass
// turns a grain, in thousandths of a radian.
pub table Hue | r: u8 | g: u8 | b: u8 | refraction: u16 {
  red         | 120   | 0     | 0     | 120
  scarlet     | 120   | 8     | 0     | 270
  orange      | 115   | 26    | 0     | 415
  amber       | 95    | 48    | 0     | 555
  yellow      | 80    | 76    | 0     | 760
  lime        | 25    | 90    | 0     | 860
  green       | 0     | 92    | 0     | 955
  emerald     | 0     | 80    | 8     | 1045
  cyan        | 0     | 112   | 117   | 1225
  azure       | 0     | 56    | 160   | 1310
  blue        | 0     | 12    | 175   | 1395
  violet      | 45    | 0     | 140   | 1480
}

pub const hue_count = 12

// A ray is one grain of every hue, and gives this much light in each of r, g and b.
pub const ray_light = 600

// How strongly a prism acts on the light that enters it, as a percentage. It's least when the light
// meets a face squarely.
pub const least_power = 55

pub type Power = Int where least_power <= it <= 100

pub const bends_per_radian = 100_000

// How far a prism turns a grain. The proofs about that are in glass/prism.stet.
pub fn bend(hue: Hue, power: Power) -> Int { Int(hue.refraction) * power }
