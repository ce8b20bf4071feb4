// Where grains come to rest. This is what ties the light in the beds and the soil to the ledger.
import ./garden/beds { Beds, bed_count }
import ./garden/runoff { Runoff }
import ./glass/piece { Piece }
import ./glass/pot
import ./ledger { Grain, Ledger, Paint, pot_count }
import ./motion { Motion }
import ./paint
import ./spectrum { Hue }
import ./stage

// Takes the grains that have reached the ground or some paint out of the air.
pub fn settle(
  edit light: Ledger<Motion>,
  glassware: [Piece],
  edit soaked: Beds,
  edit soil: Runoff,
) {
  // The grains on the ground, and no others, are added to the ledger's garden, and each to the bed
  // and the soil where it lies.
  claim garden_gained(light.garden, old light.garden, old light.falling)
  claim beds_gained(soaked, old soaked, old light.falling)
  claim soil_gained(soil, old soil, old light.falling)

  // Whatever sunlight has met on its way, none of it is kept from the rest of the garden.
  claim only_paint_was_kept(soaked, old soaked, old light.falling)

  // So no bed gets a hue that the ledger doesn't count.
  claim every hue: Hue {
    if light.garden[Int(hue)] == (old light).garden[Int(hue)] {
      every bed, landing in soaked.fresh {
        landing.pool[Int(hue)] == (old soaked).fresh[bed].pool[Int(hue)]
          and landing.wash[Int(hue)] == (old soaked).fresh[bed].wash[Int(hue)]
      }
    }
  }

  claim identical(soaked.soaking, old soaked.soaking)
    and identical(soaked.shining, old soaked.shining)
  claim light.rays == old light.rays and identical(light.wall, old light.wall)
  claim every id in 0..pot_count { paint.has_kept(light.pots[id], (old light).pots[id]) }

  // A grain only goes into a pot that it's inside, and that's standing up.
  claim before Ledger<Motion>.collect(now, index, id) {
    any glass in glassware {
      glass.kind == :pot(id)
        and glass.angle.abs() < 1
        and (now.falling[index].motion.at - glass.at).length() < pot.radius
    }
  }

  wells = glassware.filter_map(glass => pot.well_of(glass, light.pots))
  for index in reverse 0..light.falling.size {
    invariant index <= light.falling.size
    invariant every k in 0..index { identical(light.falling[k], (old light.falling)[k]) }
    invariant garden_gained(light.garden, old light.garden, (old light.falling)[index..])
    invariant beds_gained(soaked, old soaked, (old light.falling)[index..])
    invariant only_paint_was_kept(soaked, old soaked, (old light.falling)[index..])
    invariant soil_gained(soil, old soil, (old light.falling)[index..])

    grain = light.falling[index]
    if grain.motion.at.y >= stage.ground_y {
      is_sheltered = grain.is_paint and grain.motion.phase == :trickling
      soaked.soak(grain.motion.at.x, grain.hue, is_sheltered)
      soil.soak(grain.motion.at.x, grain.hue)
      light.land(index)
    } else if wells.find_where(well => well.has_caught(grain.motion)) is some(k) {
      light.collect(index, wells[k].id)
    }
  }
}

spec fn has_landed(grain: Grain<Motion>, hue: Hue) -> Bool {
  grain.hue == hue and grain.motion.at.y >= stage.ground_y
}

spec fn is_on_bed(grain: Grain<Motion>, hue: Hue, bed: Int) -> Bool {
  has_landed(grain, hue) and beds.bed_at(grain.motion.at.x) == bed
}

// Sunlight spreads along the border, and so does paint that lands in the open.
spec fn spreads(grain: Grain<Motion>) -> Bool {
  not grain.is_paint or grain.motion.phase != :trickling
}

spec fn garden_gained(now: Paint, before: Paint, grains: [Grain<Motion>]) -> Bool {
  every hue: Hue {
    now[Int(hue)] == before[Int(hue)] + grains.count(grain => has_landed(grain, hue))
  }
}

spec fn beds_gained(now: Beds, before: Beds, grains: [Grain<Motion>]) -> Bool {
  every bed in 0..bed_count {
    every hue: Hue {
      here = grains.count(grain => is_on_bed(grain, hue, bed))
      spreading = grains.count(grain => is_on_bed(grain, hue, bed) and spreads(grain))
      now.fresh[bed].pool[Int(hue)] == before.fresh[bed].pool[Int(hue)] + here
        and now.fresh[bed].wash[Int(hue)] == before.fresh[bed].wash[Int(hue)] + spreading
    }
  }
}

// What a bed got and didn't share is no more than the paint of that hue that landed on it.
spec fn only_paint_was_kept(now: Beds, before: Beds, grains: [Grain<Motion>]) -> Bool {
  every bed in 0..bed_count {
    every hue: Hue {
      got = now.fresh[bed].pool[Int(hue)] - before.fresh[bed].pool[Int(hue)]
      shared = now.fresh[bed].wash[Int(hue)] - before.fresh[bed].wash[Int(hue)]
      0 <= got - shared <= grains.count(grain => is_on_bed(grain, hue, bed) and grain.is_paint)
    }
  }
}

spec fn soil_gained(now: Runoff, before: Runoff, grains: [Grain<Motion>]) -> Bool {
  every bed in 0..bed_count {
    every hue: Hue {
      here = grains.count(grain => is_on_bed(grain, hue, bed))
      now.fresh[bed][Int(hue)] == before.fresh[bed][Int(hue)] + here
    }
  }
}
