// The paint on the wall, counted grain by grain in small square spots.
import shading { Vec2, floor, vec2 }
import ./ledger { Paint, PotId }
import ./paint
import ./spectrum { Hue, hue_count }
import ./stage

pub const spot_size: F32 = 0.5

pub data Spot { column: i32, row: i32 }

pub fn spot_at(at: Vec2) -> Spot { Spot { column: line_at(at.x), row: line_at(at.y) } }

fn line_at(distance: F32) -> i32 {
  i32(floor(distance / spot_size).to_int_clamped(-1_000_000_000, 1_000_000_000))
}

pub fn Spot.center(self) -> Vec2 { (vec2(F32(@column), F32(@row)) + 0.5) * spot_size }

pub fn Spot.is_on_wall(self) -> Bool {
  at = @center()
  stage.wall_top(at.x) <= at.y < stage.ground_y
}

pub type Coat = Map<Spot, Paint>

pub spec fn grains_at(coat: Coat, spot: Spot, hue: Hue) -> Int {
  if coat.get(spot) is some(held) { held[Int(hue)] } else { 0 }
}

pub spec fn grains_in(coat: Coat, hue: Hue) -> Int {
  coat.values().sum(held => Int(held[Int(hue)]))
}

// The paint of one stroke that's still stuck to the wall, and the pot that it came from.
pub data Layer { pot: PotId, coat: Coat = Map() }

pub const most_layers = 20

pub spec fn grains_of_layers(layers: [Layer], spot: Spot, hue: Hue) -> Int {
  layers.sum(layer => grains_at(layer.coat, spot, hue))
}

// The last layer has this grain under its pot. If that layer is new, only the oldest of twenty has
// made way for it.
pub spec fn has_recorded(
  now: [Layer],
  before: [Layer],
  spot: Spot,
  hue: Hue,
  pot: PotId,
  starts_stroke: Bool,
) -> Bool {
  last = now.last() else return false
  is_new = starts_stroke or before.is_empty() or before[before.size - 1].pot != pot
  others = if is_new { before[max(before.size - 19, 0)..] } else { before[..before.size - 1] }
  has_gained = every place: Spot {
    every other: Hue {
      had = if is_new { 0 } else { grains_at(before[before.size - 1].coat, place, other) }
      grains_at(last.coat, place, other)
        == had + (if place == spot and other == hue { 1 } else { 0 })
    }
  }

  last.pot == pot and has_gained and identical(now[..now.size - 1], others)
}

// Changes are noted by strips of the wall, which are this many columns wide.
pub const strip_columns = 8

// Paint is `stuck` until it's washed, and then `loose` until it has run off. `layers` says which of
// the stuck paint the last strokes laid, oldest first. Each time that a spot gains or loses paint
// is an edit. `edits` counts them, both to tell what has changed and to number the grains that run
// off, and `last_edits` has the number of each strip's latest.
pub type Mural {
  pub readonly stuck: Coat = Map(),
  pub readonly loose: Coat = Map(),
  pub readonly layers: List<Layer> = [],
  pub readonly total: Paint = paint.empty,
  pub readonly edits: Size = 0,
  last_edits: Map<Int, Size> = Map(),
}
  claim every hue: Hue {
    @total[Int(hue)] == grains_in(@stuck, hue) + grains_in(@loose, hue)
  }
  // No grain is in two layers, and none that has been washed is in any.
  claim every spot: Spot {
    every hue: Hue {
      grains_of_layers(@layers, spot, hue) <= grains_at(@stuck, spot, hue)
    }
  }
  claim @layers.size <= most_layers

pub fn Mural.new() -> Mural { Mural {} }

// All that shows at a spot.
pub fn Mural.paint_at(self, spot: Spot) -> Paint {
  paint.together(@stuck.get(spot) else paint.empty, @loose.get(spot) else paint.empty)
}

// The first column of each strip that has changed since there had been so many edits.
pub fn Mural.changed_since(self, edits: Size) -> List<Int> {
  @last_edits.filter((_, last) => last > edits).keys()
}

fn Mural.note_edit(edit self, spot: Spot) {
  @edits += 1
  @last_edits[Int(spot.column).floor_div(strip_columns) * strip_columns] = @edits
}

// A grain joins the last layer, unless it starts a stroke or is from another pot.
pub fn Mural.add(edit self, spot: Spot, hue: Hue, pot: PotId, starts_stroke: Bool = false) {
  claim every other: Hue {
    @total[Int(other)] == (old @total)[Int(other)] + (if other == hue { 1 } else { 0 })
  }

  claim every place: Spot {
    every other: Hue {
      added = if place == spot and other == hue { 1 } else { 0 }
      grains_at(@stuck, place, other) == grains_at(old @stuck, place, other) + added
    }
  }

  claim identical(@loose, old @loose)
  claim has_recorded(@layers, old @layers, spot, hue, pot, starts_stroke)

  if starts_stroke or @layers.last()?.pot != pot {
    if @layers.size == most_layers { _ = @layers.remove(0) }
    @layers.push(Layer { pot })
  }

  @layers[@layers.size - 1].coat.get_or_insert(spot, paint.empty)[Int(hue)] += 1
  @stuck.get_or_insert(spot, paint.empty)[Int(hue)] += 1
  @total[Int(hue)] += 1
  @note_edit(spot)
}

pub fn Mural.loosen(edit self, spot: Spot) {
  claim @total == old @total and not @stuck.has(spot)
  claim every place: Spot {
    place == spot or @stuck.get(place) == (old @stuck).get(place)
  }

  // A stroke forgets the paint that's washed, and no other.
  claim @layers.size == old @layers.size
  claim every k, layer in old @layers {
    @layers[k].pot == layer.pot and every place: Spot {
      place == spot or @layers[k].coat.get(place) == layer.coat.get(place)
    }
  }

  washed = @stuck.swap_remove(spot) else return
  @loose[spot] = paint.together(@loose.get(spot) else paint.empty, washed)
  for edit layer in @layers { layer.coat.swap_remove(spot) }
}

// The index of the last layer that hasn't been washed off altogether.
pub fn Mural.top_layer(self) -> Size? {
  claim if result is some(top) { top < @layers.size and not @layers[top].coat.is_empty() }
  claim every k, layer in @layers { layer.coat.is_empty() or (result is some(top) and k <= top) }

  @layers.find_last_where(layer => not layer.coat.is_empty())
}

// Each spot has lost just what this layer had there, and the layers before it are as they were.
pub spec fn has_lost_layer(now: Mural, before: Mural, top: Size) -> Bool {
  has_lost_its_paint = every spot: Spot {
    every hue: Hue {
      grains_at(now.stuck, spot, hue)
        == grains_at(before.stuck, spot, hue) - grains_at(before.layers[top].coat, spot, hue)
    }
  }

  has_lost_its_paint
    and identical(now.layers, before.layers[..top])
    and identical(now.loose, before.loose)
}

// Takes the top layer off the wall, and gives its pot and its paint.
pub fn Mural.peel(edit self) -> (PotId, Paint)? {
  claim (result is none) == (old @top_layer() is none)
  claim if result is none { identical(self, old self) }
  claim if result is some((pot, peeled)) and old @top_layer() is some(top) {
    layer = (old @layers)[top]
    pot == layer.pot and has_lost_layer(self, old self, top) and every hue: Hue {
      peeled[Int(hue)] == grains_in(layer.coat, hue)
        and @total[Int(hue)] == (old @total)[Int(hue)] - peeled[Int(hue)]
    }
  }

  top = try @top_layer()
  layer = @layers.remove(top)
  @layers.truncate(top)

  var peeled = paint.empty
  for spot, laid in layer.coat {
    invariant every place: Spot {
      every hue: Hue {
        taken = if _rest.has(place) { 0 } else { grains_at(layer.coat, place, hue) }
        grains_at(@stuck, place, hue) == grains_at(old @stuck, place, hue) - taken
      }
    }

    invariant every hue: Hue {
      peeled[Int(hue)] + _rest.entry_list().sum(entry => Int(entry.value[Int(hue)]))
          == grains_in(layer.coat, hue)
        and @total[Int(hue)] == (old @total)[Int(hue)] - peeled[Int(hue)]
    }

    @stuck[spot] = paint.without(@stuck[spot], laid)
    if @stuck[spot] == paint.empty { @stuck.swap_remove(spot) }
    @total = paint.without(@total, laid)
    peeled = paint.together(peeled, laid)
    @note_edit(spot)
  }

  (layer.pot, peeled)
}

// Takes one loose grain off the wall, and says where it was.
pub fn Mural.shed(edit self) -> (Spot, Hue)? {
  claim identical(@stuck, old @stuck) and identical(@layers, old @layers)
  claim every hue: Hue {
    is_shed = result is some((_, shed)) and shed == hue
    @total[Int(hue)] == (old @total)[Int(hue)] - (if is_shed { 1 } else { 0 })
  }

  claim if result is some((spot, hue)) { grains_at(old @loose, spot, hue) > 0 }

  if @loose.is_empty() { return none }

  spot = copy @loose.key_at(0)
  hue = paint.next_hue(@loose[spot]) else panic("no spot is kept once it's bare")
  @loose[spot][Int(hue)] -= 1
  @total[Int(hue)] -= 1
  if @loose[spot] == paint.empty { @loose.swap_remove(spot) }
  @note_edit(spot)
  (spot, hue)
}
