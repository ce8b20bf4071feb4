// A whole garden, grown from one seed.
import shading { Vec2, vec2 }
import ../channels { Channel, amount, gives, has_faded, lacks }
import ../ledger { Grain }
import ../motion { Motion }
import ../paint
import ../stage
import ./crown { Crown }
import ./flowers
import ./ivy
import ./parts { Nursery, Part, tree_count }
import ./trees { Variety }

// `growth` goes from 0 to 1 as the plants come up. `knots` are the places in the soil that the
// runoff curls around.
pub type Garden {
  pub readonly seed: Int,
  pub readonly growth: F32,
  pub readonly parts: List<Part>,
  pub readonly crowns: List<Crown>,
  pub readonly knots: List<Vec2>,
}
  claim @crowns.size == tree_count

// The middle is left clear for the rainbow. The outer trees only show in a wide window.
const tree_places: [F32; tree_count] = [-101, -51, 55, 104]

pub fn Garden.new(seed: Int, growth: F32 = 1) -> Garden {
  var nursery = Nursery(seed)
  first = nursery.below(Variety.all.size)
  ivy.hang(edit nursery)
  crowns = List.filled_by(tree_count, id => {
    x = tree_places[id] + nursery.between(-4, 4)
    trees.grow(edit nursery, id, Variety.all[(first + id) % Variety.all.size], x)
  })

  knots = tie_knots(edit nursery)
  flowers.sow_border(edit nursery)
  Garden { seed, growth, parts: nursery.parts, crowns, knots }
}

// No grain that gives this colour is among the tree's leaves.
spec fn goes_without(top: Crown, channel: Channel, falling: [Grain<Motion>]) -> Bool {
  every grain in falling {
    not (gives(grain.hue, channel) and top.contains(grain.motion.at))
  }
}

// The tree's blaze has faded in every colour that it's going without.
pub spec fn fades_unless_lit(now: Crown, before: Crown, falling: [Grain<Motion>]) -> Bool {
  every channel: Channel {
    if goes_without(before, channel, falling) {
      has_faded(amount(now.blaze, channel), amount(before.blaze, channel))
    }
  }
}

pub fn Garden.step(edit self, falling: [Grain<Motion>]) {
  claim every id, top in @crowns { fades_unless_lit(top, (old @crowns)[id], falling) }

  @growth = min(@growth + stage.step_seconds / 5, 1)

  var held = [paint.empty; tree_count]
  for grain in falling {
    invariant every tree in 0..tree_count {
      every channel: Channel {
        if goes_without(@crowns[tree], channel, falling) { lacks(held[tree], channel) }
      }
    }

    if grain.motion.phase != :trickling { continue }
    id = @crowns.find_where(top => top.contains(grain.motion.at)) else continue
    held[id][Int(grain.hue)] += 1
  }

  for id in 0..tree_count { @crowns[id].kindle(held[id]) }
}

// The knots are spaced along the bed, and each moves onto a root if there's one near.
fn tie_knots(edit nursery: Nursery) -> List<Vec2> {
  roots = nursery.parts.map(part => part.to).filter(at => at.y > stage.ground_y + 7)
  List.filled_by(25, k => {
    place = vec2(F32(k - 12) * 10.5, stage.ground_y + nursery.between(7, 17))
    roots.filter(at => (at - place).length() < 4).min_by(at => (at - place).length()) else place
  })
}
