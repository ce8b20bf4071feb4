import shading { rgb, white }
import ../garden/flowers { Species }

fn color_of(bytes: [u8; 3]) -> Rgb { rgb(F32(bytes[0]), F32(bytes[1]), F32(bytes[2])) / 255 }

test "a plant never gives back more of a colour than reaches it" (
  pigment: [u8; 3],
  light: [u8; 3],
) {
  (given, most) = (shine(color_of(pigment), color_of(light)), color_of(light) * 1.0001)
  expect 0 <= given.r <= most.r and 0 <= given.g <= most.g and 0 <= given.b <= most.b
}

test "without the blues a cornflower is black, and a poppy hardly notices" {
  gold = tint.of_paint([1, 1, 1, 1, 1, 1, 1, 1, 0, 0, 0, 0]) / 12
  expect shine(Species.cornflower.pigment, white) == Species.cornflower.pigment
  expect tint.peak(shine(Species.cornflower.pigment, gold)) < 0.005
  expect shine(Species.poppy.pigment, gold).r > 0.9
}
