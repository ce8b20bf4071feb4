// A whole garden, grown from one seed.
import ./crown { Crown }
import ./flowers
import ./parts { Nursery, Part, tree_count }
import ./trees { Variety }

pub type Garden { pub readonly parts: List<Part>, pub crowns: List<Crown> }

// The middle is left clear for the rainbow. The outer trees only show in a wide window.
const tree_places: [F32; tree_count] = [-101, -51, 55, 104]

pub fn Garden.new(seed: Int) -> Garden {
  var nursery = Nursery(seed)
  first = nursery.below(Variety.all.size)
  crowns = List.filled_by(tree_count, id => {
    x = tree_places[id] + nursery.between(-4, 4)
    trees.grow(edit nursery, id, Variety.all[(first + id) % Variety.all.size], x)
  })

  flowers.sow_border(edit nursery)
  Garden { parts: nursery.parts, crowns }
}
