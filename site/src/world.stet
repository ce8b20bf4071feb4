// Everything that moves, and the order in which it moves. None of it needs a GPU.
import ./glass/piece { Piece }
import ./glass/prism
import ./ledger { Ledger }
import ./motion { Motion }
import ./spectrum { Hue }
import ./stage

pub type World { pub readonly light: Ledger<Motion>, pub glassware: List<Piece>, steps: Int = 0 }

// The sun has been shining for a while, so that the first picture is already full of light.
pub fn World.new() -> World {
  var world = World { light: Ledger.new(), glassware: piece.first_arrangement() }
  for _ in 0..14 * stage.steps_per_second { world.step() }
  world
}

pub fn World.time(self) -> F32 { F32(@steps) * stage.step_seconds }

pub fn World.step(edit self) {
  @steps += 1
  @light.shine(motion.from_sun(@light.rays))

  for edit glass in @glassware { glass.glide() }

  time = @time()
  @light.move((hue, edit grain) => {
    grain.flow(time)
    meet_glassware(@glassware, hue, edit grain, time)
  })

  @settle_grains()
}

fn meet_glassware(glassware: [Piece], hue: Hue, edit grain: Motion, time: F32) {
  for k, glass in glassware {
    match glass.kind {
      :prism => prism.act_on(glass, 1 << k, hue, edit grain, time)
    }
  }
}

fn World.settle_grains(edit self) {
  for index in reverse 0..@light.falling.size {
    if @light.falling[index].motion.at.y >= stage.ground_y { @light.land(index) }
  }
}
