// One person's visit: the world, and whoever is moving its glassware.
import math { tau }
import shading { Camera2d, Vec2, direction }
import ./glass/piece { Piece }
import ./hand { Gesture, Hand }
import ./hour { Hour }
import ./paint
import ./routine { Dance, Routine }
import ./world { World }

pub type Request =
  | gesture(Gesture)
  | dance(Dance)
  | next_seed
  | select_next
  | nudge(Vec2)
  | work
  | twist(F32)
  | stir

// What the page says in words.
pub data Summary {
  hour: Hour = :noon,
  borrowed: Int = 0,
  seed: Int = first_seed,
  is_daydream: Bool = true,
  can_grab: Bool = false,
}

const first_seed = 1

// A stir by the keyboard draws a finger once around a piece.
const stirring_steps = 90
const stirring_radius: F32 = 11

// `selected` is the piece that the keyboard moves.
pub type Visit {
  pub readonly world: World,
  hand: Hand = Hand(),
  routine: Routine = Routine(:daydream),
  selected: Size? = none,
  stirring_steps_left: Size = 0,
  hour: Hour = :noon,
}

pub fn Visit.new() -> Visit { Visit { world: World(first_seed) } }

pub fn Visit.grant(edit self, request: Request) {
  // No button, key or gesture makes, moves or spills a grain. Only the world's steps do.
  claim identical(@world.light, old @world.light)

  match request {
    :gesture(gesture) => {
      @selected = none
      before = copy @world.glassware
      @hand.follow(gesture, edit @world.glassware)

      // Handling the glass wakes it from its daydream, but stirring doesn't.
      is_picked_up = gesture is :press(_) and @chosen() is not none
      if is_picked_up or @world.glassware != before { @routine = Routine(:still) }
    }
    :dance(dance) => @routine = Routine(dance)
    :next_seed => @world.replant(@world.garden.seed + 1)
    :select_next => @selected = (@selected.map(index => index + 1) else 0) % @world.glassware.size
    :nudge(offset) => @handle_selected((edit glass) => glass.carry_to(glass.goal + offset))
    :work => @handle_selected((edit glass) => glass.work())
    :twist(angle) => @handle_selected((edit glass) => glass.twist(angle))
    :stir => if @stirring_steps_left == 0 { @stirring_steps_left = stirring_steps }
  }
}

fn Visit.handle_selected(edit self, change: fn(edit Piece)) {
  index = @selected else return
  before = copy @world.glassware[index]
  change(edit @world.glassware[index])
  if @world.glassware[index] != before { @routine = Routine(:still) }
}

pub fn Visit.step(edit self, view: Camera2d) {
  // The ledger is never started afresh, as when a daydream comes round again.
  claim @world.light.rays == old @world.light.rays + 1

  @routine.step(edit @world.glassware, @world.light.pots)
  for edit glass in @world.glassware { glass.keep_within(view) }
  @world.finger = @finger()
  @stirring_steps_left = max(@stirring_steps_left - 1, 0)
  @world.step()
  @hour = @hour.next(@world.beds.daylight())
}

// Where the light is being stirred. Until a piece is chosen, the keyboard goes around the first.
fn Visit.finger(self) -> Vec2? {
  if @stirring_steps_left == 0 { return @hand.stirring_at() }

  angle = F32(@stirring_steps_left) / F32(stirring_steps) * -tau
  @world.glassware[@selected else 0].at + direction(angle) * stirring_radius
}

pub fn Visit.chosen(self) -> Size? {
  if @selected is none { @hand.chosen(@world.glassware) } else { @selected }
}

pub fn Visit.summary(self) -> Summary {
  // The page never says that the garden has every colour while one of them is in a pot.
  claim if result.hour == :noon {
    every held in @world.light.pots { held == paint.empty }
  }

  borrowed = @world.light.pots.sum(paint.size)
  Summary {
    hour: if @hour == :noon and borrowed > 0 { :thin_noon } else { @hour },
    borrowed,
    seed: @world.garden.seed,
    is_daydream: @routine.dance == :daydream,
    can_grab: @chosen() is not none,
  }
}
