// Where every grain of sunlight is: falling, in a pot, or soaked into the garden. Other modules
// decide how grains move, but can only make, catch or pour them through these methods. So the rules
// here hold whatever the glassware does.
import ./spectrum { Hue, hue_count, ray_light }

pub const pot_count = 3

pub type PotId = Int where 0 <= it < pot_count

// How many grains there are of each hue, from red to violet.
pub type Paint = [Size; hue_count]

// A grain is sunlight until a pot collects it, and paint from then on. The ledger doesn't care what
// its motion is.
pub data Grain<Motion> { hue: Hue, is_paint: Bool = false, motion: Motion }

// `rays` counts the rays that the sun has given.
pub type Ledger<Motion> {
  pub readonly rays: Size,
  pub readonly falling: List<Grain<Motion>>,
  pub readonly pots: [Paint; pot_count],
  pub readonly garden: Paint,
}
  // Apart from what's still on its way, the garden lacks exactly what sits in the pots.
  claim every hue: Hue {
    @rays - @garden[Int(hue)] == in_pots(@pots, hue) + in_air(@falling, hue)
  }

spec fn in_pots(pots: [Paint], hue: Hue) -> Int { pots.sum(paint => Int(paint[Int(hue)])) }

spec fn in_air<Motion>(grains: [Grain<Motion>], hue: Hue) -> Int {
  grains.count(grain => grain.hue == hue)
}

pub fn Ledger.new<Motion>() -> Ledger<Motion> {
  Ledger { rays: 0, falling: [], pots: [[0; hue_count]; pot_count], garden: [0; hue_count] }
}

// The sun gives one ray, whose grains all set out together.
pub fn Ledger.shine<Motion: Plain>(edit self, motion: Motion) {
  claim @rays == old @rays + 1 and @pots == old @pots and @garden == old @garden
  claim @falling.size == old @falling.size + hue_count
  claim every k, grain in old @falling { identical(@falling[k], grain) }
  claim every k in old @falling.size..@falling.size {
    identical(@falling[k].motion, motion) and not @falling[k].is_paint
  }

  for hue in Hue.all { @falling.push(Grain { hue, motion }) }
  @rays += 1
}

// Lets `step` move each falling grain. It can see a grain's hue, and can't change that, or
// whether it's paint.
pub fn Ledger.move<Motion>(edit self, step: fn(Hue, edit Motion)) {
  claim @falling.size == old @falling.size
  claim every k, grain in old @falling {
    @falling[k].hue == grain.hue and @falling[k].is_paint == grain.is_paint
  }

  claim @rays == old @rays and @pots == old @pots and @garden == old @garden

  for edit grain in @falling { step(grain.hue, edit grain.motion) }
}

// Puts a falling grain in a pot. The last falling grain takes over its index.
pub fn Ledger.collect<Motion>(edit self, index: Size, pot: PotId) {
  require index < @falling.size
  spec hue = Int(old @falling[index].hue)
  claim every other in 0..pot_count {
    every k in 0..hue_count {
      @pots[other][k] == (old @pots)[other][k] + (if other == pot and k == hue { 1 } else { 0 })
    }
  }

  claim @falling.size == old @falling.size - 1
  claim every k, grain in @falling {
    identical(grain, (old @falling)[if k == index { @falling.size } else { k }])
  }

  claim @rays == old @rays and @garden == old @garden

  grain = @falling.swap_remove(index)
  @pots[pot][Int(grain.hue)] += 1
}

// Lets a falling grain soak into the garden. The last falling grain takes over its index.
pub fn Ledger.land<Motion>(edit self, index: Size) {
  require index < @falling.size
  spec hue = Int(old @falling[index].hue)
  claim every k in 0..hue_count {
    @garden[k] == (old @garden)[k] + (if k == hue { 1 } else { 0 })
  }

  claim @falling.size == old @falling.size - 1
  claim every k, grain in @falling {
    identical(grain, (old @falling)[if k == index { @falling.size } else { k }])
  }

  claim @rays == old @rays and @pots == old @pots

  grain = @falling.swap_remove(index)
  @garden[Int(grain.hue)] += 1
}

// Sets one of a pot's grains falling again, if it has any of that hue.
pub fn Ledger.pour<Motion: Plain>(edit self, pot: PotId, hue: Hue, motion: Motion) {
  spec has_any = old @pots[pot][Int(hue)] > 0
  claim every other in 0..pot_count {
    every k in 0..hue_count {
      is_poured = has_any and other == pot and k == Int(hue)
      @pots[other][k] == (old @pots)[other][k] - (if is_poured { 1 } else { 0 })
    }
  }

  claim @falling.size == old @falling.size + (if has_any { 1 } else { 0 })
  claim if has_any {
    identical(@falling[@falling.size - 1], Grain { hue, is_paint: true, motion })
  }

  claim every k, grain in old @falling { identical(@falling[k], grain) }
  claim @rays == old @rays and @garden == old @garden

  if @pots[pot][Int(hue)] == 0 { return }
  @pots[pot][Int(hue)] -= 1
  @falling.push(Grain { hue, is_paint: true, motion })
}

// The grains of a hue in all the pots, with the leftovers in the air and in the garden.
spec fn poured_together<Motion>(ledger: Ledger<Motion>, hue: Hue) -> Int {
  in_pots(ledger.pots, hue) + in_air(ledger.falling, hue) + ledger.garden[Int(hue)]
}

// Pouring everything together makes white, and as much of it as the sun gave.
pub proof fn together_makes_white<Motion>(ledger: Ledger<Motion>) {
  claim Hue.all.sum(hue => poured_together(ledger, hue) * hue.r) == ledger.rays * ray_light
  claim Hue.all.sum(hue => poured_together(ledger, hue) * hue.g) == ledger.rays * ray_light
  claim Hue.all.sum(hue => poured_together(ledger, hue) * hue.b) == ledger.rays * ray_light
}

// However the light is borrowed, the garden never gets more of a hue than the sun gave, and it's
// owed nothing once the pots and the air are empty.
pub proof fn garden_is_repaid<Motion>(ledger: Ledger<Motion>, hue: Hue) {
  claim ledger.garden[Int(hue)] <= ledger.rays
  claim if ledger.falling.is_empty() and ledger.pots.all(paint => paint[Int(hue)] == 0) {
    ledger.garden[Int(hue)] == ledger.rays
  }
}
