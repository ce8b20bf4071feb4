// Everything that moves, and the order in which it moves. None of it needs a GPU.
import shading { Vec2, vec2, white }
import ./eddies { Wake }
import ./garden/beds { Beds, bed_count }
import ./garden/butterflies { Butterfly, Lure }
import ./garden/crown { Crown }
import ./garden/garden { Garden }
import ./garden/runoff { Runoff }
import ./glass/funnel
import ./glass/piece { Piece }
import ./glass/pot
import ./glass/prism
import ./glass/set
import ./ledger { Grain, Ledger, Paint, PotId, pot_count }
import ./motion { Motion }
import ./paint
import ./spectrum { Hue, hue_count }
import ./stage
import ./tint

// Prisms can throw light back up into the funnel, where it would circle and pile up for ever. So a
// grain slips through all glass once it has been in the air for this many seconds.
const longest_detour: F32 = 40

// `finger` is where someone is stirring.
pub type World {
  pub readonly light: Ledger<Motion>,
  pub readonly garden: Garden,
  pub readonly beds: Beds = Beds(),
  pub readonly runoff: Runoff = Runoff(),
  pub readonly swarm: List<Butterfly> = butterflies.hatch(),
  pub glassware: List<Piece>,
  pub finger: Vec2? = none,
  wake: Wake = Wake(),
  steps: Int = 0,
}

// The sun has been shining for a while, so that the first picture is already full of light.
pub fn World.new(seed: Int) -> World {
  var world = World { light: Ledger.new(), garden: Garden(seed), glassware: set.at_home() }

  for _ in 0..16 * stage.steps_per_second { world.step() }
  world.runoff.steep()
  world
}

// The light and the pots carry on as they were.
pub fn World.replant(edit self, seed: Int) {
  claim identical(self, World { ..old self, garden: @garden })

  @garden = Garden(seed, growth: 0)
}

// The seconds by which things sway and swirl. They start again each hour, before an F32 gets
// coarse.
pub fn World.time(self) -> F32 {
  F32(@steps % (3600 * stage.steps_per_second)) * stage.step_seconds
}

pub fn World.step(edit self) {
  claim @light.rays == old @light.rays + 1
  claim every id, crown in @garden.crowns {
    garden.fades_unless_lit(crown, (old @garden).crowns[id], @light.falling)
  }

  // Paint only leaves a pot that's tipped.
  claim every id in 0..pot_count {
    if is_upright(@glassware, id) { has_kept(@light.pots[id], (old @light).pots[id]) }
  }

  @steps += 1
  @light.shine(motion.from_sun(@light.rays))

  time = @time()
  for k, edit glass in @glassware {
    invariant @light.rays == old @light.rays + 1
    invariant every id in 0..pot_count {
      if is_upright(@glassware[..k], id) { @light.pots[id] == (old @light).pots[id] }
    }

    glass.glide()
    if glass.kind is :pot(id) { pot.pour(edit glass, id, edit @light, time) }
  }

  @wake.step(@finger)
  @light.move((hue, edit grain) => fall(hue, edit grain, @wake, @glassware, @garden.crowns, time))

  @settle_grains()
  @beds.step()
  @runoff.step()
  @garden.step(@light.falling)
  lures = @lures()
  for edit butterfly in @swarm { butterfly.fly(lures, @beds, time) }
}

spec fn is_upright(glassware: [Piece], id: PotId) -> Bool {
  every glass in glassware {
    if glass.kind == :pot(id) { glass.angle.abs() < 1 }
  }
}

spec fn has_kept(now: Paint, before: Paint) -> Bool {
  every k in 0..hue_count { now[k] >= before[k] }
}

// A pot counts as dimmer than a sunlit bed, so it only tempts the butterflies that are going
// without.
fn World.lures(self) -> List<Lure> {
  var lures = @garden.crowns.map(crown => Lure {
    at: crown.center - vec2(0, crown.radii.y),
    light: crown.blaze.min(white),
  })

  for glass in @glassware {
    :pot(id) = glass.kind else continue
    held = @light.pots[id]
    lures.push(Lure {
      at: glass.at,
      light: tint.of_paint(held) / F32(paint.size(held) + 500) * 0.2,
    })
  }

  lures
}

// Moves one grain through one step.
fn fall(hue: Hue, edit grain: Motion, wake: Wake, glassware: [Piece], crowns: [Crown], time: F32) {
  grain.flow(time)
  wake.act_on(edit grain)
  meet_glassware(glassware, hue, edit grain, time)
  for crown in crowns { crown.act_on(edit grain) }
}

fn meet_glassware(glassware: [Piece], hue: Hue, edit grain: Motion, time: F32) {
  if grain.airtime > longest_detour { return }

  for k, glass in glassware {
    match glass.kind {
      :prism => prism.act_on(glass, 1 << k, hue, edit grain, time)
      :funnel => funnel.act_on(glass, edit grain, time)
      :pot(_) => pot.act_on(glass, edit grain)
    }
  }
}

spec fn has_landed(grain: Grain<Motion>, hue: Hue) -> Bool {
  grain.hue == hue and grain.motion.at.y >= stage.ground_y
}

spec fn is_on_bed(grain: Grain<Motion>, hue: Hue, bed: Int) -> Bool {
  has_landed(grain, hue) and beds.bed_at(grain.motion.at.x) == bed
}

// The garden has gained just those of these grains that are on the ground, in the ledger, and in
// the bed and the soil where each one lies.
spec fn has_soaked_up(
  now: World,
  before: World,
  grains: [Grain<Motion>],
  hue: Hue,
  bed: Int,
) -> Bool {
  require 0 <= bed < bed_count

  k = Int(hue)
  here = grains.count(grain => is_on_bed(grain, hue, bed))
  in_open = grains.count(grain => is_on_bed(grain, hue, bed) and grain.motion.phase != :trickling)
  now.light.garden[k] == before.light.garden[k] + grains.count(grain => has_landed(grain, hue))
    and now.beds.fresh[bed].pool[k] == before.beds.fresh[bed].pool[k] + here
    and now.beds.fresh[bed].wash[k] == before.beds.fresh[bed].wash[k] + in_open
    and now.runoff.fresh[bed][k] == before.runoff.fresh[bed][k] + here
}

// Takes the grains that have reached the ground or some paint out of the air.
fn World.settle_grains(edit self) {
  claim every hue: Hue {
    every bed in 0..bed_count { has_soaked_up(self, old self, old @light.falling, hue, bed) }
  }

  claim @light.rays == old @light.rays
  claim every id in 0..pot_count { has_kept(@light.pots[id], (old @light).pots[id]) }

  // A grain only goes into a pot that it's inside, and that's standing up.
  claim before Ledger<Motion>.collect(light, index, id) {
    any glass in old @glassware {
      glass.kind == :pot(id)
        and glass.angle.abs() < 1
        and (light.falling[index].motion.at - glass.at).length() < pot.radius
    }
  }

  wells = @glassware.filter_map(glass => pot.well_of(glass, @light.pots))
  for index in reverse 0..@light.falling.size {
    invariant index <= @light.falling.size
    invariant every k in 0..index { identical(@light.falling[k], (old @light.falling)[k]) }
    invariant every hue: Hue {
      every bed in 0..bed_count {
        has_soaked_up(self, old self, (old @light.falling)[index..], hue, bed)
      }
    }

    grain = @light.falling[index]
    if grain.motion.at.y >= stage.ground_y {
      @beds.soak(grain.motion.at.x, grain.hue, grain.motion.phase == :trickling)
      @runoff.soak(grain.motion.at.x, grain.hue)
      @light.land(index)
    } else if wells.find_where(well => well.has_caught(grain.motion)) is some(k) {
      @light.collect(index, wells[k].id)
    }
  }
}
