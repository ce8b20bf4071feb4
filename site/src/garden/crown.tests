import shading { vec2 }

const oval = Crown { center: vec2(50, 55), radii: vec2(20, 10) }

fn is_in_oval(x: F32, y: F32) -> Bool { oval.contains(vec2(x, y)) }

test is_in_oval {
  31, 55  => true
  69, 55  => true
  50, 46  => true
  50, 64  => true
  29, 55  => false
  71, 55  => false
  50, 44  => false
  50, 66  => false
  66, 63  => false
  -50, 55 => false
}
