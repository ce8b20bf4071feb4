// Everything that moves, and the order in which it moves. None of it needs a GPU.
import ./ledger { Ledger }
import ./motion { Motion }
import ./stage

pub type World { pub readonly light: Ledger<Motion>, steps: Int = 0 }

// The sun has been shining for a while, so that the first picture is already full of light.
pub fn World.new() -> World {
  var world = World { light: Ledger.new() }
  for _ in 0..14 * stage.steps_per_second { world.step() }
  world
}

pub fn World.time(self) -> F32 { F32(@steps) * stage.step_seconds }

pub fn World.step(edit self) {
  @steps += 1
  @light.shine(motion.from_sun(@light.rays))

  time = @time()
  @light.move((_, edit grain) => grain.flow(time))
  @settle_grains()
}

fn World.settle_grains(edit self) {
  for index in reverse 0..@light.falling.size {
    if @light.falling[index].motion.at.y >= stage.ground_y { @light.land(index) }
  }
}
