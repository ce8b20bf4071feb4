// One person's visit: the world, and whoever is moving its glassware.
import shading { Camera2d, Vec2 }
import ./glass/piece { Piece }
import ./hand { Gesture, Hand }
import ./hour { Hour }
import ./paint
import ./routine { Dance, Routine }
import ./world { World }

pub type Request = gesture(Gesture) | dance(Dance) | next_seed | select_next | nudge(Vec2) | work

// What the page says in words.
pub data Summary {
  hour: Hour = :noon,
  borrowed: Int = 0,
  seed: Int = first_seed,
  is_daydream: Bool = true,
  can_grab: Bool = false,
}

const first_seed = 1

// `selected` is the piece that the keyboard moves.
pub type Visit {
  pub readonly world: World,
  hand: Hand = Hand(),
  routine: Routine = Routine(:daydream),
  selected: Size? = none,
  hour: Hour = :noon,
}

pub fn Visit.new() -> Visit { Visit { world: World(first_seed) } }

pub fn Visit.grant(edit self, request: Request) {
  // No button, key or gesture makes, moves or spills a grain. Only the world's steps do.
  claim identical(@world.light, old @world.light)

  match request {
    :gesture(gesture) => {
      @selected = none
      before = copy @world.glassware
      @hand.follow(gesture, edit @world.glassware)

      // Handling the glass wakes it from its daydream, but stirring doesn't.
      is_picked_up = gesture is :press(_) and @chosen() is not none
      if is_picked_up or @world.glassware != before { @routine = Routine(:still) }
    }
    :dance(dance) => @routine = Routine(dance)
    :next_seed => @world.replant(@world.garden.seed + 1)
    :select_next => @selected = (@selected.map(index => index + 1) else 0) % @world.glassware.size
    :nudge(offset) => @handle_selected((edit glass) => glass.carry_to(glass.goal + offset))
    :work => @handle_selected((edit glass) => glass.work())
  }
}

fn Visit.handle_selected(edit self, change: fn(edit Piece)) {
  index = @selected else return
  change(edit @world.glassware[index])
  @routine = Routine(:still)
}

pub fn Visit.step(edit self, view: Camera2d) {
  @routine.step(edit @world.glassware, @world.light.pots)
  for edit glass in @world.glassware { glass.keep_within(view) }
  @world.finger = @hand.stirring_at()
  @world.step()
  @hour = @hour.next(@world.beds.daylight())
}

pub fn Visit.chosen(self) -> Size? {
  if @selected is none { @hand.chosen(@world.glassware) } else { @selected }
}

pub fn Visit.summary(self) -> Summary {
  // The page never says that the garden has every colour while one of them is in a pot.
  claim if result.hour == :noon {
    every held in @world.light.pots { held == paint.empty }
  }

  borrowed = @world.light.pots.sum(paint.size)
  Summary {
    hour: if @hour == :noon and borrowed > 0 { :thin_noon } else { @hour },
    borrowed,
    seed: @world.garden.seed,
    is_daydream: @routine.dance == :daydream,
    can_grab: @chosen() is not none,
  }
}
