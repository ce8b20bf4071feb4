import ./garden/garden { Garden }
import ./glass/funnel
import ./glass/piece { Piece }
import ./glass/pot
import ./glass/prism
import ./glass/set { Glass }
import ./routine { Routine }
import ./visit { Visit, carry, stay }

const phone = view(390.0 / 844.0)
const phone_on_side = view(844.0 / 390.0)

fn shows(shown: Camera2d, at: Vec2, half_width: F32) -> Bool {
  place = at - shown.top_left
  half_width <= place.x <= shown.size.x - half_width and 9 <= place.y <= shown.size.y
}

pub fn is_in_view(glass: Piece, shown: Camera2d) -> Bool {
  shows(shown, glass.at, match glass.kind {
    :prism => prism.inradius * 1.74
    :pot(_) => pot.lip.x
    :funnel => funnel.half_width
  })
}

test "on a phone a pot is forty pixels wide, with the sun and both inner trunks in view" (
  seed: Int,
) {
  set_time_limit(120s)
  expect pot.radius * 2 / phone.size.x * 390 >= 40 and shows(phone, sun_in(phone), 6.5)
  trunks = Garden(seed).parts.filter(part => part.tree == 1 or part.tree == 2)
  expect trunks.all(part => shows(phone, part.foot, 1.2))
}

test "all the glass is in view on a phone, from the first step and all through a daydream" {
  set_time_limit(120s)
  var guest = Visit(), dream = Routine(:daydream)
  guest.step(phone)
  var glassware = copy guest.world.glassware
  for _ in 0..170 * steps_per_second {
    expect glassware.all(glass => is_in_view(glass, phone))
    dream.step(edit glassware, guest.world.light.pots, phone)
    for edit glass in glassware { glass.glide() }
  }
}

test "turning a phone keeps the spare prisms at home, unless they've been moved" {
  set_time_limit(120s)
  var guest = Visit()
  guest.grant(:dance(:still))
  guest.step(phone)
  carry(edit guest, :third_prism, vec2(40, 30))
  guest.step(phone_on_side)
  expect guest.world.glassware[Int(Glass.second_prism)].at == Glass.second_prism.home
  expect guest.world.glassware[Int(Glass.third_prism)].goal == vec2(40, 30)
}

fn first_pot(guest: Visit) -> Piece { guest.world.glassware[Int(Glass.first_pot)] }

// The first pot has twenty seconds' blue, and has stood at this place for a second.
fn with_blue_parked(at: Vec2, shown: Camera2d) -> Visit {
  var guest = Visit()
  guest.step(shown)
  carry(edit guest, :first_pot, set.under_blue)
  stay(edit guest, 20, view: shown)
  carry(edit guest, :first_pot, at)
  stay(edit guest, 1, view: shown)
  guest
}

test "a parked pot keeps its paint while the phone is turned, and then goes back" {
  set_time_limit(300s)
  (parked, before, turned) =
    each((vec2(-80, 12), phone_on_side, phone), (vec2(-50, -30), phone, phone_on_side))
  var guest = with_blue_parked(parked, before)
  held = guest.world.light.pots
  expect 4800 < guest.summary().borrowed < 4900

  stay(edit guest, 20, view: turned)
  expect guest.world.light.pots == held and is_in_view(first_pot(guest), turned)
  expect guest.summary().hour.caption == "Noon, less what's in the pots."

  stay(edit guest, 3, view: before)
  expect guest.world.light.pots == held and (first_pot(guest).at - parked).length() < 0.001
}

test "a pot that's dragged while the phone is turned stays where it's put" {
  set_time_limit(300s)
  var guest = with_blue_parked(vec2(-80, 12), phone_on_side)
  stay(edit guest, 1, view: phone)
  carry(edit guest, :first_pot, vec2(31, 66))
  stay(edit guest, 1, view: phone)
  stay(edit guest, 3, view: phone_on_side)
  expect (first_pot(guest).at - vec2(31, 66)).length() < 0.001
}

test "a window that isn't narrow shows the whole stage, centred, with the sun where it is" {
  shown = view(each(0.7, 0.75, 1, 1.5, 3))
  expect not is_narrow(shown) and shown.size.x >= width - 0.001 and shown.size.y >= height
  expect shown.top_left.x == shown.size.x / -2 and sun_in(shown) == sun
}
