// A whole garden, grown from one seed.
import shading { Vec2, vec2 }
import ../stage
import ./crown { Crown }
import ./flowers
import ./parts { Nursery, Part, tree_count }
import ./trees { Variety }

// `growth` goes from 0 to 1 as the plants come up. `knots` are the places in the soil that the
// runoff curls around.
pub type Garden {
  pub readonly seed: Int,
  pub growth: F32 = 1,
  pub readonly parts: List<Part>,
  pub crowns: List<Crown>,
  pub readonly knots: List<Vec2>,
}

// The middle is left clear for the rainbow. The outer trees only show in a wide window.
const tree_places: [F32; tree_count] = [-101, -51, 55, 104]

pub fn Garden.new(seed: Int) -> Garden {
  var nursery = Nursery(seed)
  first = nursery.below(Variety.all.size)
  crowns = List.filled_by(tree_count, id => {
    x = tree_places[id] + nursery.between(-4, 4)
    trees.grow(edit nursery, id, Variety.all[(first + id) % Variety.all.size], x)
  })

  knots = tie_knots(edit nursery)
  flowers.sow_border(edit nursery)
  Garden { seed, parts: nursery.parts, crowns, knots }
}

// The knots are spaced along the bed, and each moves onto a root if there's one near.
fn tie_knots(edit nursery: Nursery) -> List<Vec2> {
  roots = nursery.parts.map(part => part.to).filter(at => at.y > stage.ground_y + 7)
  List.filled_by(25, k => {
    place = vec2(F32(k - 12) * 10.5, stage.ground_y + nursery.between(7, 17))
    roots.filter(at => (at - place).length() < 4).min_by(at => (at - place).length()) else place
  })
}
