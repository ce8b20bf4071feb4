// Everything that moves, and the order in which it moves. None of it needs a GPU.
import shading { Vec2, vec2, white }
import ./channels { Channel, gives }
import ./eddies { Wake }
import ./garden/beds { Beds }
import ./garden/butterflies { Butterfly, Lure }
import ./garden/crown { Crown }
import ./garden/garden { Garden }
import ./garden/runoff { Runoff }
import ./glass/funnel
import ./glass/piece { Piece }
import ./glass/pot
import ./glass/prism
import ./glass/set
import ./deed { Gesture }
import ./ledger { Ledger, Paint, PotId, pot_count }
import ./motion { Motion }
import ./paint
import ./settling
import ./spectrum { Hue }
import ./sponge
import ./stage
import ./tint
import ./tools { Tools }

// Prisms can throw light back up into the funnel, where it would circle and pile up for ever. So a
// grain slips through both once it has been in the air for this many seconds.
const longest_detour: F32 = 40

// `finger` is where someone is stirring.
pub type World {
  pub readonly light: Ledger<Motion>,
  pub readonly garden: Garden,
  pub readonly beds: Beds = Beds(),
  pub readonly runoff: Runoff = Runoff(),
  pub readonly swarm: List<Butterfly> = butterflies.hatch(),
  pub glassware: List<Piece>,
  pub finger: Vec2? = none,
  wake: Wake = Wake(),
  steps: Int = 0,
}
  claim @beds.has_nothing_fresh()

// The sun has been shining for a while, so that the first picture is already full of light.
pub fn World.new(seed: Int) -> World {
  var world = World { light: Ledger.new(), garden: Garden(seed), glassware: set.at_home() }

  for _ in 0..16 * stage.steps_per_second { world.step() }
  world.runoff.steep()
  world
}

// The light and the pots carry on as they were.
pub fn World.replant(edit self, seed: Int) {
  claim identical(self, World { ..old self, garden: @garden })

  @garden = Garden(seed, growth: 0)
}

// Lets a tool work on the wall.
pub fn World.apply(edit self, edit tools: Tools, gesture: Gesture) {
  tools.apply(gesture, edit @light)
}

pub fn World.undo(edit self, edit tools: Tools) { tools.undo(edit @light) }

// Washes a little more of the wall, wherever its paint is.
pub fn World.rinse(edit self) { sponge.rinse(edit @light) }

// The seconds by which things sway and swirl. They start again each hour, before an F32 gets
// coarse.
pub fn World.time(self) -> F32 {
  F32(@steps % (3600 * stage.steps_per_second)) * stage.step_seconds
}

pub fn World.step(edit self) {
  claim @light.rays == old @light.rays + 1

  // Plants shine only with light that reaches them. The beds fade in any colour that the ledger's
  // garden got no more of, and a tree fades in any that isn't among its leaves.
  claim every channel: Channel {
    if got_none(@light.garden, old @light.garden, channel) {
      beds.have_faded(@beds, old @beds, channel)
    }
  }

  claim every id, crown in @garden.crowns {
    garden.fades_unless_lit(crown, (old @garden).crowns[id], @light.falling)
  }

  // Paint only leaves a pot that's tipped.
  claim every id in 0..pot_count {
    if is_upright(@glassware, id) { paint.has_kept(@light.pots[id], (old @light).pots[id]) }
  }

  // Paint only leaves the wall once it has been washed loose.
  claim identical(@light.wall.stuck, old @light.wall.stuck)
  claim identical(@light.wall.layers, old @light.wall.layers)

  // Nothing goes around the claims of `settle`.
  claim never uses Ledger.collect except [settling.settle]
  claim never uses Ledger.land except [settling.settle]
  claim never uses Beds.soak except [settling.settle]
  claim never uses Runoff.soak except [settling.settle]

  @steps += 1
  @light.shine(motion.from_sun(@light.rays))

  time = @time()
  for k, edit glass in @glassware {
    invariant every id in 0..pot_count {
      if is_upright(@glassware[..k], id) { @light.pots[id] == (old @light).pots[id] }
    }

    glass.glide()
    if glass.kind is :pot(id) { pot.pour(edit glass, id, edit @light, time) }
  }

  sponge.drain(edit @light)
  @wake.step(@finger)
  @light.move((hue, edit grain) => fall(hue, edit grain, @wake, @glassware, @garden.crowns, time))

  settling.settle(edit @light, @glassware, edit @beds, edit @runoff)

  // This saves the claim about fading beds a long search.
  prove every channel: Channel {
    if got_none(@light.garden, old @light.garden, channel) { @beds.go_without(channel) }
  }

  @beds.step()
  @runoff.step()
  @garden.step(@light.falling)
  lures = @lures()
  for edit butterfly in @swarm { butterfly.fly(lures, @beds, time) }
}

spec fn got_none(now: Paint, before: Paint, channel: Channel) -> Bool {
  every hue: Hue {
    if gives(hue, channel) { now[Int(hue)] == before[Int(hue)] }
  }
}

spec fn is_upright(glassware: [Piece], id: PotId) -> Bool {
  every glass in glassware {
    if glass.kind == :pot(id) { glass.angle.abs() < 1 }
  }
}

// A pot counts as dimmer than a sunlit bed, so it only tempts the butterflies that are going
// without.
fn World.lures(self) -> List<Lure> {
  var lures = @garden.crowns.map(crown => Lure {
    at: crown.center - vec2(0, crown.radii.y),
    light: crown.blaze.min(white),
  })

  for glass in @glassware {
    :pot(id) = glass.kind else continue
    held = @light.pots[id]
    lures.push(Lure {
      at: glass.at,
      light: tint.of_paint(held) / F32(paint.size(held) + 500) * 0.2,
    })
  }

  lures
}

// Moves one grain through one step.
fn fall(hue: Hue, edit grain: Motion, wake: Wake, glassware: [Piece], crowns: [Crown], time: F32) {
  grain.flow(time)

  // A pot shelters what's in it from anything that overlaps the pot, or the light would be led out.
  for glass in glassware {
    if glass.kind is :pot(_) and pot.surrounds(glass, grain) {
      pot.draw_to_bottom(glass, edit grain)
      return
    }
  }

  wake.act_on(edit grain)
  meet_glassware(glassware, hue, edit grain, time)
  for crown in crowns { crown.act_on(edit grain) }
}

fn meet_glassware(glassware: [Piece], hue: Hue, edit grain: Motion, time: F32) {
  is_late = grain.airtime > longest_detour
  for k, glass in glassware {
    match glass.kind {
      :prism => if not is_late { prism.act_on(glass, 1 << k, hue, edit grain, time) }
      :funnel if is_late => funnel.let_through(edit grain)
      :funnel => funnel.act_on(glass, edit grain, time)
      :pot(_) => pot.act_on(glass, edit grain)
    }
  }
}
