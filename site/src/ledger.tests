test "a borrowed grain is missing from the garden until it's poured out" {
  var ledger = Ledger.new<u8>()
  ledger.shine(0)
  expect not ledger.falling.any(grain => grain.is_paint)
  for index in reverse 0..hue_count {
    if ledger.falling[index].hue == :blue { ledger.collect(index, 1) } else { ledger.land(index) }
  }

  expect ledger.pots[1] == [0, 0, 0, 0, 0, 0, 0, 0, 0, 0, 1, 0]
  expect ledger.garden == [1, 1, 1, 1, 1, 1, 1, 1, 1, 1, 0, 1]

  // Only one of these finds a grain to pour.
  for (pot, hue) in [(0, Hue.blue), (1, Hue.red), (1, Hue.blue), (1, Hue.blue)] {
    ledger.pour(pot, hue, 7)
  }

  expect ledger.falling == [Grain { hue: :blue, is_paint: true, motion: 7 }]
  ledger.land(0)
  expect ledger.garden == [1; hue_count]
}
