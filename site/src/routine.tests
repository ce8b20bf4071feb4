import ./hour { Hour }
import ./tint
import ./world { World }

test "the daydream passes through a whole day, blazes both trees, and gives everything back" {
  set_time_limit(600s)
  var dreamer = World.new(1), dream = Routine(:daydream)
  var hours = Set<Hour>(), blazed = Set<Int>()
  for _ in 0..daydream_seconds * steps_per_second {
    dream.step(edit dreamer.glassware, dreamer.light.pots)
    dreamer.step()
    _ = hours.add(Hour.of(dreamer.beds.daylight()))
    for id, crown in dreamer.garden.crowns {
      if tint.peak(crown.blaze) > 2 { _ = blazed.add(id) }
    }
  }

  expect [Hour.noon, :gold, :sunset, :night, :green].all(seen => hours.has(seen))
  expect blazed.has(1) and blazed.has(2)
  expect dreamer.light.pots.all(held => held == paint.empty)
}
