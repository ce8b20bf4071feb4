// A whole garden, grown from one seed.
import ./flowers
import ./parts { Nursery, Part }

pub type Garden { pub readonly parts: List<Part> }

pub fn Garden.new(seed: Int) -> Garden {
  var nursery = Nursery(seed)
  flowers.sow_border(edit nursery)
  Garden { parts: nursery.parts }
}
