import shading { vec2 }
import ../paint
import ../spectrum { hue_count }

const oval = Crown { center: vec2(50, 55), radii: vec2(20, 10) }

fn is_in_oval(x: F32, y: F32) -> Bool { oval.contains(vec2(x, y)) }

test is_in_oval {
  31, 55  => true
  69, 55  => true
  50, 46  => true
  50, 64  => true
  29, 55  => false
  71, 55  => false
  50, 44  => false
  50, 66  => false
  66, 63  => false
  -50, 55 => false
}

test "a tree blazes in proportion to the light among its leaves" (counts: [u8; hue_count]) {
  var held = paint.empty, tree = oval, with_one_ray = oval
  for k, count in counts { held[k] = count }
  for _ in 0..120 {
    tree.kindle(held)
    with_one_ray.kindle([1; hue_count])
  }

  expected = with_one_ray.blaze * tint.of_paint(held) / F32(hue_count)
  for channel in Channel.all {
    due = amount(expected, channel)
    expect due * 0.999 <= amount(tree.blaze, channel) <= due * 1.001
  }
}
