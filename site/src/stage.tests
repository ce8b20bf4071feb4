import ./garden/garden { Garden }
import ./glass/pot
import ./helpers { phone, shows }

test "on a phone a pot is forty pixels wide, with the sun and both inner trunks in view" (
  seed: Int,
) {
  set_time_limit(120s)
  expect pot.radius * 2 / phone.size.x * 390 >= 40 and shows(phone, sun_in(phone), 6.5)
  trunks = Garden(seed).parts.filter(part => part.tree == 1 or part.tree == 2)
  expect trunks.all(part => shows(phone, part.foot, 1.2))
}

test "a window that isn't narrow shows the whole stage, centred, with the sun where it is" {
  shown = view(each(0.7, 0.75, 1, 1.5, 3))
  expect not is_narrow(shown) and shown.size.x >= width - 0.001 and shown.size.y >= height
  expect shown.top_left.x == shown.size.x / -2 and sun_in(shown) == sun
}
