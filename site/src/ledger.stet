// Where every grain of sunlight is: falling, in a pot, on the wall, or soaked into the garden.
// Other modules decide how grains move, but can only make, catch, pour or paint them through these
// methods. So the rules here hold whatever the glassware and the tools do.
import ./mural { Mural, Spot, grains_at, grains_in, grains_of_layers }
import ./paint
import ./spectrum { Hue, hue_count, ray_light }

pub const pot_count = 3

pub type PotId = Int where 0 <= it < pot_count

// How many grains there are of each hue, from red to violet.
pub type Paint = [Size; hue_count]

// A grain is sunlight until a pot collects it, and paint from then on. The ledger doesn't care what
// its motion is.
pub data Grain<Motion> { hue: Hue, is_paint: Bool = false, motion: Motion }

// `rays` counts the rays that the sun has given.
pub type Ledger<Motion> {
  pub readonly rays: Size,
  pub readonly falling: List<Grain<Motion>>,
  pub readonly pots: [Paint; pot_count],
  pub readonly wall: Mural = Mural(),
  pub readonly garden: Paint,
}
  // Apart from what's still on its way, the garden lacks exactly what's in the pots and on the
  // wall.
  claim every hue: Hue {
    @rays - @garden[Int(hue)] == in_pots(@pots, hue) + @wall.total[Int(hue)] + in_air(@falling, hue)
  }

spec fn in_pots(pots: [Paint], hue: Hue) -> Int { pots.sum(held => Int(held[Int(hue)])) }

spec fn in_air<Motion>(grains: [Grain<Motion>], hue: Hue) -> Int {
  grains.count(grain => grain.hue == hue)
}

// All that painting does: grains go from this pot to the wall, and none that was there is moved.
pub spec fn has_only_painted<Motion>(
  now: Ledger<Motion>,
  before: Ledger<Motion>,
  pot: PotId,
) -> Bool {
  keeps_the_wall = every spot: Spot {
    every hue: Hue {
      grains_at(now.wall.stuck, spot, hue) >= grains_at(before.wall.stuck, spot, hue)
    }
  }

  keeps_other_pots = every other in 0..pot_count {
    other == pot or now.pots[other] == before.pots[other]
  }

  keeps_the_wall
    and keeps_other_pots
    and identical(now.wall.loose, before.wall.loose)
    and has_same_air_and_garden(now, before)
}

// All that washing does at once: paint may come loose, but it's still on the wall.
pub spec fn has_only_loosened<Motion>(now: Ledger<Motion>, before: Ledger<Motion>) -> Bool {
  now.pots == before.pots
    and now.wall.total == before.wall.total
    and has_same_air_and_garden(now, before)
}

// All that undoing does: the last stroke that has any paint left, if there is one, goes from the
// wall to its own pot.
pub spec fn has_only_taken_back<Motion>(now: Ledger<Motion>, before: Ledger<Motion>) -> Bool {
  top = before.wall.top_layer() else return identical(now, before)
  layer = before.wall.layers[top]
  fills_its_pot = every pot in 0..pot_count {
    every hue: Hue {
      returned = if pot == layer.pot { grains_in(layer.coat, hue) } else { 0 }
      now.pots[pot][Int(hue)] == before.pots[pot][Int(hue)] + returned
    }
  }

  fills_its_pot
    and mural.has_lost_layer(now.wall, before.wall, top)
    and has_same_air_and_garden(now, before)
}

spec fn has_same_air_and_garden<Motion>(now: Ledger<Motion>, before: Ledger<Motion>) -> Bool {
  now.rays == before.rays and now.garden == before.garden and identical(now.falling, before.falling)
}

pub fn Ledger.new<Motion>() -> Ledger<Motion> {
  Ledger { rays: 0, falling: [], pots: [[0; hue_count]; pot_count], garden: [0; hue_count] }
}

// The sun gives one ray, whose grains all set out together.
pub fn Ledger.shine<Motion: Plain>(edit self, motion: Motion) {
  claim @rays == old @rays + 1 and @pots == old @pots and @garden == old @garden
  claim @falling.size == old @falling.size + hue_count
  claim every k, grain in old @falling { identical(@falling[k], grain) }
  claim every k in old @falling.size..@falling.size {
    identical(@falling[k].motion, motion) and not @falling[k].is_paint
  }

  for hue in Hue.all { @falling.push(Grain { hue, motion }) }
  @rays += 1
}

// Lets `step` move each falling grain. It can see a grain's hue, and can't change that, or
// whether it's paint.
pub fn Ledger.move<Motion>(edit self, step: fn(Hue, edit Motion)) {
  claim @falling.size == old @falling.size
  claim every k, grain in old @falling {
    @falling[k].hue == grain.hue and @falling[k].is_paint == grain.is_paint
  }

  claim @rays == old @rays and @pots == old @pots and @garden == old @garden

  for edit grain in @falling { step(grain.hue, edit grain.motion) }
}

// Puts a falling grain in a pot. The last falling grain takes over its index.
pub fn Ledger.collect<Motion>(edit self, index: Size, pot: PotId) {
  require index < @falling.size
  spec hue = Int(old @falling[index].hue)
  claim every other in 0..pot_count {
    every k in 0..hue_count {
      @pots[other][k] == (old @pots)[other][k] + (if other == pot and k == hue { 1 } else { 0 })
    }
  }

  claim @falling.size == old @falling.size - 1
  claim every k, grain in @falling {
    identical(grain, (old @falling)[if k == index { @falling.size } else { k }])
  }

  claim @rays == old @rays and @garden == old @garden

  grain = @falling.swap_remove(index)
  @pots[pot][Int(grain.hue)] += 1
}

// Lets a falling grain soak into the garden. The last falling grain takes over its index.
pub fn Ledger.land<Motion>(edit self, index: Size) {
  require index < @falling.size
  spec hue = Int(old @falling[index].hue)
  claim every k in 0..hue_count {
    @garden[k] == (old @garden)[k] + (if k == hue { 1 } else { 0 })
  }

  claim @falling.size == old @falling.size - 1
  claim every k, grain in @falling {
    identical(grain, (old @falling)[if k == index { @falling.size } else { k }])
  }

  claim @rays == old @rays and @pots == old @pots

  grain = @falling.swap_remove(index)
  @garden[Int(grain.hue)] += 1
}

// Sets one of a pot's grains falling again, if it has any of that hue.
pub fn Ledger.pour<Motion: Plain>(edit self, pot: PotId, hue: Hue, motion: Motion) {
  spec has_any = old @pots[pot][Int(hue)] > 0
  claim every other in 0..pot_count {
    every k in 0..hue_count {
      is_poured = has_any and other == pot and k == Int(hue)
      @pots[other][k] == (old @pots)[other][k] - (if is_poured { 1 } else { 0 })
    }
  }

  claim @falling.size == old @falling.size + (if has_any { 1 } else { 0 })
  claim if has_any {
    identical(@falling[@falling.size - 1], Grain { hue, is_paint: true, motion })
  }

  claim every k, grain in old @falling { identical(@falling[k], grain) }
  claim @rays == old @rays and @garden == old @garden

  if @pots[pot][Int(hue)] == 0 { return }
  @pots[pot][Int(hue)] -= 1
  @falling.push(Grain { hue, is_paint: true, motion })
}

// Moves the pot's next grain to a spot, unless the pot is dry or the spot is off the wall.
pub fn Ledger.daub<Motion>(edit self, pot: PotId, spot: Spot, starts_stroke: Bool = false) {
  spec taken = if spot.is_on_wall() { paint.next_hue(old @pots[pot]) } else { none }
  claim every other in 0..pot_count {
    every hue: Hue {
      is_taken = other == pot and taken == hue
      @pots[other][Int(hue)] == (old @pots)[other][Int(hue)] - (if is_taken { 1 } else { 0 })
    }
  }

  claim every place: Spot {
    every hue: Hue {
      added = if place == spot and taken == hue { 1 } else { 0 }
      grains_at(@wall.stuck, place, hue) == grains_at(old @wall.stuck, place, hue) + added
    }
  }

  claim match taken {
    some(hue) => mural.has_recorded(@wall.layers, old @wall.layers, spot, hue, pot, starts_stroke)
    none => identical(@wall, old @wall)
  }

  claim identical(@wall.loose, old @wall.loose) and identical(@falling, old @falling)
  claim @rays == old @rays and @garden == old @garden

  if not spot.is_on_wall() { return }
  hue = paint.next_hue(@pots[pot]) else return
  @pots[pot][Int(hue)] -= 1
  @wall.add(spot, hue, pot, starts_stroke: starts_stroke)
}

// Puts what's left of the last stroke back in the pot that it came from.
pub fn Ledger.take_back<Motion>(edit self) {
  claim has_only_taken_back(self, old self)

  // It never eats into paint that's too old to undo.
  claim every spot: Spot {
    every hue: Hue {
      old_paint(@wall, spot, hue) == old_paint(old @wall, spot, hue)
    }
  }

  (pot, peeled) = @wall.peel() else return
  @pots[pot] = paint.together(@pots[pot], peeled)
}

spec fn old_paint(wall: Mural, spot: Spot, hue: Hue) -> Int {
  grains_at(wall.stuck, spot, hue) - grains_of_layers(wall.layers, spot, hue)
}

// The paint at a spot stays on the wall until `run_off` takes it.
pub fn Ledger.loosen<Motion>(edit self, spot: Spot) {
  claim has_only_loosened(self, old self)

  @wall.loosen(spot)
}

// Sets one loose grain falling, if there is one. `start` is told where it was.
pub fn Ledger.run_off<Motion>(edit self, start: fn(Spot) -> Motion) {
  claim old @falling.size <= @falling.size <= old @falling.size + 1
  claim every k, grain in old @falling { identical(@falling[k], grain) }
  claim every k in old @falling.size..@falling.size { @falling[k].is_paint }
  claim identical(@wall.stuck, old @wall.stuck) and identical(@wall.layers, old @wall.layers)
  claim @rays == old @rays and @pots == old @pots and @garden == old @garden

  (spot, hue) = @wall.shed() else return
  @falling.push(Grain { hue, is_paint: true, motion: start(spot) })
}

// The grains of a hue that are found by going over every spot of the wall.
spec fn on_wall(wall: Mural, hue: Hue) -> Int {
  grains_in(wall.stuck, hue) + grains_in(wall.loose, hue)
}

// The grains of a hue in all the pots and on the wall, with the leftovers in the air and in the
// garden.
spec fn poured_together<Motion>(ledger: Ledger<Motion>, hue: Hue) -> Int {
  in_pots(ledger.pots, hue)
    + on_wall(ledger.wall, hue)
    + in_air(ledger.falling, hue)
    + ledger.garden[Int(hue)]
}

// Pouring everything together makes white, and as much of it as the sun gave.
pub proof fn together_makes_white<Motion>(ledger: Ledger<Motion>) {
  claim Hue.all.sum(hue => poured_together(ledger, hue) * hue.r) == ledger.rays * ray_light
  claim Hue.all.sum(hue => poured_together(ledger, hue) * hue.g) == ledger.rays * ray_light
  claim Hue.all.sum(hue => poured_together(ledger, hue) * hue.b) == ledger.rays * ray_light
}

// However the light is borrowed, the garden never gets more of a hue than the sun gave, and it's
// owed nothing once the pots, the wall and the air are empty.
pub proof fn garden_is_repaid<Motion>(ledger: Ledger<Motion>, hue: Hue) {
  claim ledger.garden[Int(hue)] <= ledger.rays
  claim if ledger.falling.is_empty()
      and ledger.wall.total[Int(hue)] == 0
      and ledger.pots.all(held => held[Int(hue)] == 0) {
    ledger.garden[Int(hue)] == ledger.rays
  }
}
