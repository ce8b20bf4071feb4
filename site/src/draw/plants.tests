import shading { black, rgb, white }
import ../channels { Channel, amount }
import ../garden/flowers { Species }
import ../garden/parts { Shape, TreeId, tree_count }

fn color_of(bytes: [u8; 3]) -> Rgb { rgb(F32(bytes[0]), F32(bytes[1]), F32(bytes[2])) / 255 }

test "a plant never gives back more of a colour than reaches it" (
  pigment: [u8; 3],
  light: [u8; 3],
) {
  (given, most) = (shine(color_of(pigment), color_of(light)), color_of(light) * 1.0001)
  expect 0 <= given.r <= most.r and 0 <= given.g <= most.g and 0 <= given.b <= most.b
}

test "without the blues a cornflower is black, and a poppy hardly notices" {
  gold = tint.of_paint([1, 1, 1, 1, 1, 1, 1, 1, 0, 0, 0, 0]) / 12
  expect shine(Species.cornflower.pigment, white) == Species.cornflower.pigment
  expect tint.peak(shine(Species.cornflower.pigment, gold)) < 0.005
  expect shine(Species.poppy.pigment, gold).r > 0.9
}

// One pixel of some part of a plant, at some moment.
data Spot { shape: Shape, pigment: [u8; 3], place: (i8, i8), at: (i8, u8), time: u16 }

fn Spot.color(self, light: Rgb, tree: TreeId?, blazes: [Rgb]) -> Rgb {
  at = vec2(F32(@at.0), F32(@at.1))
  part = Part {
    shape: @shape,
    from: at,
    to: at + 1,
    radius: 1,
    pigment: color_of(@pigment),
    foot: at,
    give: 0,
    tree,
  }

  surface = plant_shapes.surface_of(part, vec2(F32(@place.0), F32(@place.1)) / 128, at)
  crowns = blazes.map(glow => Crown { center: at, radii: vec2(9, 9), blaze: glow })
  lit_color(part, surface, at, light, crowns, F32(@time) / 20)
}

test "with its wax and its flame, a plant shows no colour that hasn't reached it" (
  spot: Spot,
  tree: TreeId?,
  light: [u8; 3],
  own_blaze: [u8; 3],
) {
  (channel, filter) =
    each((Channel.red, rgb(0, 1, 1)), (Channel.green, rgb(1, 0, 1)), (Channel.blue, rgb(1, 1, 0)))

  // Every other tree is blazing white.
  var blazes = [white * 3; tree_count]
  if tree is some(id) { blazes[id] = color_of(own_blaze) * filter * 3 }
  expect amount(spot.color(color_of(light) * filter * 3, tree, blazes), channel) == 0
}

test "a tree is drawn with its own flame" (spot: Spot) {
  (blazing, drawn) = (each(0..tree_count), each(0..tree_count))
  var blazes = [black; tree_count]
  blazes[blazing] = rgb(0, 0, 2)
  color = spot.color(black, drawn, blazes)
  if drawn == blazing { expect color.b > 0.05 } else { expect color == black }
}

test "one tree's blaze doesn't dim any other plant" (spot: Spot, tree: TreeId?) {
  var blazes = [white * 3; tree_count]
  if tree is some(id) { blazes[id] = black }
  expect spot.color(white, tree, blazes) == spot.color(white, none, [black; tree_count])
}

test "a plant is dark once its light and its blaze have all but faded" (spot: Spot, tree: TreeId?) {
  faint = white * 0.0001
  expect tint.peak(spot.color(faint, tree, [faint; tree_count])) < 0.01
}

test "falling light tints a plant with no more of any colour than its bed and the glow have" (
  bed: [u8; 3],
  glow: [u8; 3],
  pigment: [u8; 3],
) {
  channel = each(Channel.all)
  most = amount(color_of(bed) + color_of(glow) * 1.2, channel)
  expect 0
    <= amount(light_from(color_of(bed), color_of(glow), color_of(pigment)), channel)
    <= most * 1.0001
  expect light_from(color_of(bed), black, color_of(pigment)) == color_of(bed)
}

test "at noon a daisy blushes under the red, and stays white beside white light" {
  (daisy, cornflower, red) = (Species.daisy.pigment, Species.cornflower.pigment, rgb(0.15, 0.02, 0))
  expect shine(cornflower, light_from(white, red, cornflower)).b > 0.25
  blush = shine(daisy, light_from(white, red, daisy))
  expect blush.r > 0.4 and blush.r > max(blush.g, blush.b) * 4
  expect light_from(white, white * 0.5, daisy) == white * 1.6
}
