import shading

test "a borrowed grain is missing from the garden until it's poured out" {
  var ledger = Ledger.new<u8>()
  ledger.shine(0)
  expect not ledger.falling.any(grain => grain.is_paint)
  for index in reverse 0..hue_count {
    if ledger.falling[index].hue == :blue { ledger.collect(index, 1) } else { ledger.land(index) }
  }

  expect ledger.pots[1] == [0, 0, 0, 0, 0, 0, 0, 0, 0, 0, 1, 0]
  expect ledger.garden == [1, 1, 1, 1, 1, 1, 1, 1, 1, 1, 0, 1]

  // Only one of these finds a grain to pour.
  for (pot, hue) in [(0, Hue.blue), (1, Hue.red), (1, Hue.blue), (1, Hue.blue)] {
    ledger.pour(pot, hue, 7)
  }

  expect ledger.falling == [Grain { hue: :blue, is_paint: true, motion: 7 }]
  ledger.land(0)
  expect ledger.garden == [1; hue_count]
}

// Each pot has one grain of each hue from each of so many rays.
fn with_white_paint(rays: Size) -> Ledger<Spot> {
  var ledger = Ledger.new<Spot>()
  for ray in 0..rays * pot_count {
    ledger.shine(Spot { column: 0, row: 0 })
    while not ledger.falling.is_empty() { ledger.collect(0, ray % pot_count) }
  }

  ledger
}

test "sky and soil take no paint" {
  var ledger = with_white_paint(1)
  (x, y, is_wall) = each(
    (0, 14.9, false),
    (0, 15.1, true),
    (70, 39.9, false),
    (70, 40.1, true),
    (0, 83.9, true),
    (0, 84.1, false),
  )
  ledger.daub(0, mural.spot_at(shading.vec2(F32(x), F32(y))))
  expect paint.size(ledger.wall.total) == (if is_wall { 1 } else { 0 })
  expect paint.size(ledger.pots[0]) + paint.size(ledger.wall.total) == hue_count
}

type Chore = daub(PotId, u8) | loosen(u8) | run_off

fn spot_for(number: u8) -> Spot { Spot { column: i32(number % 3), row: 50 } }

test "the wall matches a plain list of its grains" (chores: List<Chore>) {
  var ledger = with_white_paint(1), stuck = List<(Spot, Hue)>(), loose = List<(Spot, Hue)>()
  for chore in chores {
    match chore {
      :daub(pot, number) => {
        before = ledger.pots[pot]
        ledger.daub(pot, spot_for(number))
        taken = Hue.all.filter(hue => ledger.pots[pot][Int(hue)] < before[Int(hue)])
        expect taken.size == min(paint.size(before), 1)
        for hue in taken { stuck.push((spot_for(number), hue)) }
      }
      :loosen(number) => {
        ledger.loosen(spot_for(number))
        loose += stuck.filter(grain => grain.0 == spot_for(number))
        stuck.retain(grain => grain.0 != spot_for(number))
      }
      :run_off => {
        ledger.run_off(spot => spot)
        expect ledger.falling.size == min(loose.size, 1)
        grain = ledger.falling.first() else continue
        expect grain.is_paint
        _ = loose.remove(loose.find((grain.motion, grain.hue)) else panic("it wasn't loose"))
        ledger.land(0)
      }
    }

    for spot in [spot_for(0), spot_for(1), spot_for(2)] {
      for hue in Hue.all {
        expect ledger.wall.paint_at(spot)[Int(hue)]
          == (stuck + loose).count(grain => grain == (spot, hue))
      }
    }
  }
}

// A stroke has a grain at each of its spots.
type Deed = stroke(PotId, List<u8>) | dabs(PotId, u8) | wash(u8) | drip | undo

data Laid { stroke: Int, pot: PotId, spot: Spot, hue: Hue }

// Each stuck grain knows its stroke, and `recent` has the strokes that can be undone.
type Diary {
  stuck: List<Laid> = [],
  loose: List<(Spot, Hue)> = [],
  recent: List<Int> = [],
  pots: [Paint; pot_count],
  strokes: Int = 0,
}

fn Diary.stroke(edit self, pot: PotId, numbers: [u8], edit ledger: Ledger<Spot>) {
  @strokes += 1
  for k, number in numbers {
    hue = paint.next_hue(@pots[pot]) else return
    ledger.daub(pot, spot_for(number), starts_stroke: k == 0)
    @pots[pot][Int(hue)] -= 1
    @stuck.push(Laid { stroke: @strokes, pot, spot: spot_for(number), hue })
    if k == 0 { @recent.push(@strokes) }
    if @recent.size > 20 { _ = @recent.remove(0) }
  }
}

fn Diary.last_stroke(self) -> Int? {
  @stuck.map(grain => grain.stroke).filter(stroke => @recent.has(stroke)).max()
}

fn Diary.undo(edit self) {
  last = @last_stroke() else return
  for grain in @stuck {
    if grain.stroke == last { @pots[grain.pot][Int(grain.hue)] += 1 }
  }

  @stuck.retain(grain => grain.stroke != last)
  @recent.retain(stroke => stroke < last)
}

test "undoing matches a plain list of grains that each know their stroke and their pot" (
  deeds: List<Deed>,
) {
  set_time_limit(120s)
  var ledger = with_white_paint(4)
  var diary = Diary { pots: ledger.pots }
  for deed in deeds + List.filled(21, Deed.undo) {
    match deed {
      :stroke(pot, numbers) => diary.stroke(pot, numbers, edit ledger)
      :dabs(pot, count) => for k in 0..count % 25 { diary.stroke(pot, [k], edit ledger) }
      :wash(number) => {
        ledger.loosen(spot_for(number))
        washed = diary.stuck.filter(grain => grain.spot == spot_for(number))
        diary.loose += washed.map(grain => (grain.spot, grain.hue))
        diary.stuck.retain(grain => grain.spot != spot_for(number))
      }
      :drip => {
        ledger.run_off(spot => spot)
        grain = ledger.falling.first() else continue
        _ = diary.loose.remove(diary.loose.find((grain.motion, grain.hue)) else panic("not loose"))
        ledger.land(0)
      }
      :undo => {
        ledger.take_back()
        diary.undo()
      }
    }

    var shown = Map<Spot, Paint>()
    for grain in diary.stuck {
      shown.get_or_insert(grain.spot, paint.empty)[Int(grain.hue)] += 1
    }

    expect ledger.wall.stuck == shown and ledger.pots == diary.pots and ledger.falling.is_empty()
    expect paint.size(ledger.wall.total) == diary.stuck.size + diary.loose.size
    expect (ledger.wall.top_layer() is none) == (diary.last_stroke() is none)
  }
}
