// The seven pieces of glassware, and where each belongs. One prism and the funnel start at work.
// The spares stand on the wall, where they don't shelter the trees.
import shading { Camera2d, Vec2, vec2 }
import ../stage { crest_y, ledge_y }
import ./piece { Kind, Piece }
import ./pot
import ./prism

pub table Glass | kind: Kind | home: Vec2                          | angle: F32 {
  first_prism   | :prism     | vec2(-16.6, 29)                     | 0.2
  second_prism  | :prism     | vec2(70, ledge_y - prism.inradius)  | 0
  third_prism   | :prism     | vec2(-70, ledge_y - prism.inradius) | 0
  funnel        | :funnel    | vec2(4, 68)                         | 0
  first_pot     | :pot(0)    | vec2(21, crest_y - pot.radius)      | 0
  second_pot    | :pot(1)    | vec2(7.5, crest_y - pot.radius)     | 0
  third_pot     | :pot(2)    | vec2(-6, crest_y - pot.radius)      | 0
}

// The spare prisms' ledges are outside a narrow window, which has sky to spare instead.
pub fn Glass.home_in(self, view: Camera2d) -> Vec2 {
  match self {
    :second_prism if stage.is_narrow(view) => vec2(50, -8)
    :third_prism if stage.is_narrow(view) => vec2(33, -8)
    else => @home
  }
}

// Where the funnel is out of the light's way.
pub fn aside_in(view: Camera2d) -> Vec2 {
  if stage.is_narrow(view) { vec2(-4, -8) } else { vec2(52, 12) }
}

// Where a pot takes one third of the first prism's rainbow.
pub const under_red: Vec2 = vec2(-9.5, 55)
pub const under_green: Vec2 = vec2(3.8, 55)
pub const under_blue: Vec2 = vec2(16.5, 55)

// A piece's index is its Glass as an Int.
pub fn at_home() -> List<Piece> {
  Glass.all.map(glass => Piece(glass.kind, glass.home, angle: glass.angle))
}
