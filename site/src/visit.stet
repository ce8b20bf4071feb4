// One person's visit: the world, and whoever is moving its glassware.
import shading { Camera2d, Vec2 }
import ./daylight { Daylight }
import ./deed { Deed, Gesture }
import ./glass/piece { Handling }
import ./hand { Hand }
import ./hour { Hour }
import ./in_view
import ./keyboard { Key, Keyboard }
import ./ledger { has_only_loosened, has_only_painted, has_only_taken_back }
import ./paint
import ./routine { Dance, Routine }
import ./stage
import ./tools { Tool, Tools }
import ./world { World }

pub type Request =
  | gesture(Gesture)
  | wheel(F32)
  | key(Key)
  | dance(Dance)
  | toggle(Tool)
  | next_seed
  | undo

// What the page says in words. `in_pot` counts the grains in the brush's pot.
pub data Summary {
  hour: Hour = :noon,
  borrowed: Int = 0,
  seed: Int = first_seed,
  is_daydream: Bool = true,
  can_grab: Bool = false,
  tool: Tool? = none,
  in_pot: Int = 0,
  on_wall: Int = 0,
  has_run_dry: Bool = false,
  can_undo: Bool = false,
}

const first_seed = 1

// `view` is what the window showed at the last step.
pub type Visit {
  pub readonly world: World,
  pub readonly tools: Tools = Tools(),
  hand: Hand = Hand(),
  keyboard: Keyboard = Keyboard(),
  routine: Routine = Routine(:daydream),
  daylight: Daylight = daylight.full,
  view: Camera2d = stage.whole_stage,
}

pub fn Visit.new() -> Visit { Visit { world: World(first_seed) } }

pub fn Visit.grant(edit self, request: Request) {
  // With no tool in hand, no button, key or gesture but Undo makes, moves or spills a grain.
  claim if request != :undo and old @tools.held is none {
    identical(@world.light, old @world.light)
  }

  // The brush only takes from the pot that's marked, and the sponge takes from none.
  claim if request != :undo and old @tools.held == :brush {
    has_only_painted(@world.light, old @world.light, old @tools.pot)
  }

  claim if request != :undo and old @tools.held == :sponge {
    has_only_loosened(@world.light, old @world.light)
  }

  // Undo takes back one stroke whatever is held, and does nothing if there's none.
  claim if request == :undo {
    has_only_taken_back(@world.light, old @world.light)
      and identical(@world.glassware, old @world.glassware)
      and identical(@routine, old @routine)
      and @tools.held == old @tools.held
      and @tools.pot == old @tools.pot
  }

  claim if request == :undo and old @world.light.wall.top_layer() is none {
    identical(self, old self)
  }

  // The other buttons leave the light alone, whatever is held.
  claim if request is :next_seed | :dance(_) | :toggle(_) {
    identical(@world.light, old @world.light)
  }

  // No tool lights a plant.
  claim identical(@world.beds, old @world.beds)
  claim request == :next_seed or identical(@world.garden, old @world.garden)

  match request {
    :gesture(gesture) => @follow(gesture)
    :wheel(angle) => @turn_wheel(angle)
    :key(key) => @perform(@keyboard.press(key, @world.glassware, @tools, @view))
    :dance(dance) => {
      @routine = Routine(dance)
      if dance != :still { @tools.put_down() }
    }
    :toggle(tool) => if @tools.held == tool { @tools.put_down() } else { @take_up(tool) }
    :next_seed => @world.replant(@world.garden.seed + 1)
    :undo => @world.undo(edit @tools)
  }
}

fn Visit.follow(edit self, gesture: Gesture) {
  @keyboard.deselect()

  // A tool that's lifted goes wherever the pointer does.
  if gesture is :move(_) and not @tools.is_down { @touch(gesture) }
  @perform(@hand.follow(gesture, @world.glassware))
}

fn Visit.turn_wheel(edit self, angle: F32) {
  @keyboard.deselect()
  @perform(@hand.turn_wheel(angle, @world.glassware))
}

fn Visit.perform(edit self, done: Deed?) {
  match done {
    some(:handle(index, handling)) => @handle(index, handling)
    some(:touch(gesture)) => @touch(gesture)
    none => {}
  }
}

fn Visit.handle(edit self, index: Size, handling: Handling) {
  before = copy @world.glassware[index]

  // With the brush in hand, working a pot chooses it, and doesn't tip it.
  if handling == :work and @tools.dip_in(before) {
    // If that was a tap, the pot isn't highlighted again until the pointer moves.
    if @keyboard.selected is none { @hand = Hand() }
    return
  }

  // A press on the glass takes over from the keyboard's stroke.
  if handling == :pick_up { @touch(:cancel) }
  @world.glassware[index].handle(handling)

  // Picking a piece up, or changing it, ends a dance.
  if handling == :pick_up or @world.glassware[index] != before { @routine = Routine(:still) }
}

fn Visit.touch(edit self, gesture: Gesture) { @world.apply(edit @tools, gesture) }

// The pots that a dance has tipped stand up, since a tap with the brush couldn't save their paint.
fn Visit.take_up(edit self, tool: Tool) {
  if @routine.dance != :still {
    for edit glass in @world.glassware { glass.stand_up() }
  }

  @routine = Routine(:still)
  @keyboard.deselect()
  @tools.take_up(tool, @world.light.pots)
}

pub fn Visit.step(edit self, view: Camera2d) {
  // The ledger is never started afresh, as when a daydream comes round again.
  claim @world.light.rays == old @world.light.rays + 1

  // The brush never changes pots by itself.
  claim identical(@tools, old @tools)

  // Time and the daydream take nothing off the wall, and don't make Undo forget.
  claim if old @routine.dance != :pouring_back {
    identical(@world.light.wall.stuck, old @world.light.wall.stuck)
      and identical(@world.light.wall.layers, old @world.light.wall.layers)
  }

  in_view.refit(edit @world.glassware, replace(edit @view, view), view)
  @routine.step(edit @world.glassware, @world.light.pots, view)
  if @routine.is_washing() { @world.rinse() }
  in_view.keep(edit @world.glassware, view)
  @world.finger = @stir()
  @world.step()
  @daylight = @daylight.next(@world.beds.daylight())
}

// Where the light is stirred in this step. The pointer only stirs while no tool is held.
fn Visit.stir(edit self) -> Vec2? {
  if @keyboard.stir_on(@world.glassware) is some(at) { return at }
  if @tools.held is none { @hand.off_glass_at() } else { none }
}

pub fn Visit.chosen(self) -> Size? {
  if @keyboard.selected is none { @hand.chosen(@world.glassware) } else { @keyboard.selected }
}

pub fn Visit.summary(self) -> Summary {
  spec is_nothing_borrowed = @world.light.wall.total == paint.empty
    and every held in @world.light.pots { held == paint.empty }
  claim (result.borrowed == 0) == is_nothing_borrowed

  // The page never says that the garden has every colour while one is in a pot or on the wall.
  claim if result.hour == :noon { is_nothing_borrowed }

  // With nothing borrowed, it never names a missing colour, or any hour but noon.
  claim if is_nothing_borrowed {
    result.hour.caption == "Noon. The garden has every colour."
      or result.hour.caption == "The light is taking the long way round."
  }

  (in_pots, on_wall) = (@world.light.pots.sum(paint.size), paint.size(@world.light.wall.total))
  Summary {
    hour: hour.named(@daylight, in_pots, on_wall),
    borrowed: in_pots + on_wall,
    seed: @world.garden.seed,
    is_daydream: @routine.dance == :daydream,
    can_grab: @chosen() is not none,
    tool: @tools.held,
    in_pot: paint.size(@world.light.pots[@tools.pot]),
    on_wall,
    has_run_dry: @tools.has_run_dry(),
    can_undo: @world.light.wall.top_layer() is not none,
  }
}
