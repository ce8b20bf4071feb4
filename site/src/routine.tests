import ./daylight
import ./glass/pot
import ./hour { Hour }
import ./ledger { Ledger, PotId }
import ./motion { Motion }
import ./tint
import ./world { World }

test "the daydream passes through a whole day, blazes both trees, and gives everything back" {
  set_time_limit(600s)
  var dreamer = World.new(1), dream = Routine(:daydream)
  var light = daylight.full, hours = Set<Hour>(), blazed = Set<Int>()
  for _ in 0..daydream_seconds * steps_per_second {
    dream.step(edit dreamer.glassware, dreamer.light.pots, stage.whole_stage)
    dreamer.step()
    light = light.next(dreamer.beds.daylight())
    _ = hours.add(hour.named(light, dreamer.light.pots.sum(paint.size), 0))
    for id, crown in dreamer.garden.crowns {
      if tint.peak(crown.blaze) > 2 { _ = blazed.add(id) }
    }
  }

  expect [Hour.noon, :gold, :sunset, :night, :green].all(seen => hours.has(seen))
  expect blazed.has(1) and blazed.has(2)
  expect dreamer.light.pots.all(held => held == paint.empty)
}

// Each ray comes down in some pot, so many tenths of a second after the button is pressed.
test "pouring back empties the pots, wherever the glass was left and however late light arrives" (
  places: [(i8, i8, u8); 7],
  rays: List<(PotId, u8)>,
) {
  var glassware = set.at_home(), light = Ledger.new<Motion>(), pouring = Routine(:pouring_back)
  for k, (x, y, turn) in places {
    glassware[k] = Piece(glassware[k].kind, vec2(F32(x), F32(y)), angle: F32(turn) / 128)
  }

  for step in 0..30 * steps_per_second {
    for (id, tenths) in rays {
      if Int(tenths) * steps_per_second / 10 != step { continue }
      light.shine(motion.from_sun(0))
      light.collect(light.falling.size - 1, id)
    }

    pouring.step(edit glassware, light.pots, stage.whole_stage)
    for edit glass in glassware {
      glass.glide()
      if glass.kind is :pot(id) { pot.pour(edit glass, id, edit light, 0) }
    }
  }

  expect light.pots.all(held => held == paint.empty)
  expect not glassware.any(glass => glass.is_tipped())
}
