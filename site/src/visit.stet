// One person's visit: the world, and whoever is moving its glassware.
import shading { Camera2d }
import ./hand { Gesture, Hand }
import ./hour { Hour }
import ./paint
import ./routine { Dance, Routine }
import ./world { World }

pub type Request = gesture(Gesture) | dance(Dance) | next_seed

// What the page says in words.
pub data Summary {
  hour: Hour = :noon,
  borrowed: Int = 0,
  seed: Int = first_seed,
  is_daydream: Bool = true,
  can_grab: Bool = false,
}

const first_seed = 1

pub type Visit {
  pub readonly world: World,
  hand: Hand = Hand(),
  routine: Routine = Routine(:daydream),
}

pub fn Visit.new() -> Visit { Visit { world: World(first_seed) } }

pub fn Visit.grant(edit self, request: Request) {
  match request {
    :gesture(gesture) => {
      @hand.follow(gesture, edit @world.glassware)

      // Handling the glass wakes it from its daydream, but stirring doesn't.
      if gesture is :press(_) | :twist(_) and @chosen() is not none { @routine = Routine(:still) }
    }
    :dance(dance) => @routine = Routine(dance)
    :next_seed => @world.replant(@world.garden.seed + 1)
  }
}

pub fn Visit.step(edit self, view: Camera2d) {
  @routine.step(edit @world.glassware)
  for edit glass in @world.glassware { glass.keep_within(view) }
  @world.finger = @hand.stirring_at()
  @world.step()
}

pub fn Visit.chosen(self) -> Size? { @hand.chosen(@world.glassware) }

pub fn Visit.summary(self) -> Summary {
  Summary {
    hour: Hour.of(@world.beds.daylight()),
    borrowed: @world.light.pots.sum(paint.size),
    seed: @world.garden.seed,
    is_daydream: @routine.dance == :daydream,
    can_grab: @chosen() is not none,
  }
}
