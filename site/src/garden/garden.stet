// A whole garden, grown from one seed.
import shading { Vec2, vec2 }
import ../ledger { Grain }
import ../motion { Motion }
import ../paint
import ../stage
import ./crown { Crown }
import ./flowers
import ./ivy
import ./parts { Nursery, Part, tree_count }
import ./trees { Variety }

// `growth` goes from 0 to 1 as the plants come up. `knots` are the places in the soil that the
// runoff curls around.
pub type Garden {
  pub readonly seed: Int,
  pub readonly growth: F32,
  pub readonly parts: List<Part>,
  pub readonly crowns: List<Crown>,
  pub readonly knots: List<Vec2>,
}

// The middle is left clear for the rainbow. The outer trees only show in a wide window.
const tree_places: [F32; tree_count] = [-101, -51, 55, 104]

pub fn Garden.new(seed: Int, growth: F32 = 1) -> Garden {
  var nursery = Nursery(seed)
  first = nursery.below(Variety.all.size)
  ivy.hang(edit nursery)
  crowns = List.filled_by(tree_count, id => {
    x = tree_places[id] + nursery.between(-4, 4)
    trees.grow(edit nursery, id, Variety.all[(first + id) % Variety.all.size], x)
  })

  knots = tie_knots(edit nursery)
  flowers.sow_border(edit nursery)
  Garden { seed, growth, parts: nursery.parts, crowns, knots }
}

pub fn Garden.step(edit self, falling: [Grain<Motion>]) {
  @growth = min(@growth + stage.step_seconds / 5, 1)

  var held = [paint.empty; tree_count]
  for grain in falling {
    if grain.motion.phase != :trickling { continue }
    id = @crowns.find_where(top => top.contains(grain.motion.at)) else continue
    held[id][Int(grain.hue)] += 1
  }

  for id in 0..tree_count { @crowns[id].kindle(held[id]) }
}

// The knots are spaced along the bed, and each moves onto a root if there's one near.
fn tie_knots(edit nursery: Nursery) -> List<Vec2> {
  roots = nursery.parts.map(part => part.to).filter(at => at.y > stage.ground_y + 7)
  List.filled_by(25, k => {
    place = vec2(F32(k - 12) * 10.5, stage.ground_y + nursery.between(7, 17))
    roots.filter(at => (at - place).length() < 4).min_by(at => (at - place).length()) else place
  })
}
