// The tool that's in a person's hand, and what it's doing to the wall.
import shading { Vec2, vec2 }
import ./brush { Stroke }
import ./glass/piece { Piece }
import ./deed { Gesture }
import ./ledger {
  Ledger, Paint, PotId, has_only_loosened, has_only_painted, has_only_taken_back, pot_count,
}
import ./motion { Motion }
import ./paint
import ./sponge

pub type Tool = brush | sponge

// `pot` is the brush's pot. `tip` is where the tool is, and `stroke` is the last that was begun,
// until an undo.
pub type Tools {
  pub readonly held: Tool? = none,
  pub readonly pot: PotId = 0,
  pub readonly tip: Vec2 = vec2(4, 24),
  pub readonly is_down: Bool = false,
  stroke: Stroke? = none,
}
  claim if @stroke is some(stroke) { stroke.pot == @pot }

pub fn Tools.new() -> Tools { Tools {} }

pub fn Tools.take_up(edit self, tool: Tool, pots: [Paint; pot_count]) {
  claim @held == tool
  claim every other in pots { paint.size(other) <= paint.size(pots[@pot]) }

  var fullest: PotId = 0
  for id in 0..pot_count {
    if paint.size(pots[id]) > paint.size(pots[fullest]) { fullest = id }
  }

  self = Tools { held: tool, pot: fullest, tip: @tip }
}

pub fn Tools.put_down(edit self) { self = Tools { tip: @tip } }

// Returns false unless it's the brush that's held and the piece is a pot.
pub fn Tools.dip_in(edit self, glass: Piece) -> Bool {
  (some(:brush), :pot(id)) = (@held, glass.kind) else return false
  self = Tools { held: :brush, pot: id, tip: @tip }
  true
}

pub fn Tools.apply(edit self, gesture: Gesture, edit light: Ledger<Motion>) {
  claim @held == old @held and @pot == old @pot
  claim match @held {
    none => identical(light, old light)
    some(:brush) => has_only_painted(light, old light, @pot)
    some(:sponge) => has_only_loosened(light, old light)
  }

  tool = @held else return
  from = @tip
  if gesture is :press(at) | :move(at) { @tip = at }
  match (tool, gesture) {
    (:brush, :press(_)) => @stroke = brush.begin(@pot, @tip, edit light)
    (:brush, :move(_)) if @is_down => if edit @stroke is some(stroke) {
      stroke.follow(@tip, edit light)
    }
    (:brush, :release) if @is_down => if edit @stroke is some(stroke) {
      stroke.finish(@tip, edit light)
    }
    (:sponge, :press(_)) => sponge.rub(@tip, @tip, edit light)
    (:sponge, :move(_)) if @is_down => sponge.rub(from, @tip, edit light)
    else => {}
  }

  if gesture is not :move(_) { @is_down = gesture is :press(_) }
}

// A stroke that's under way ends. The brush stays down, so that the key that lifts it lays nothing.
pub fn Tools.undo(edit self, edit light: Ledger<Motion>) {
  claim has_only_taken_back(light, old light)
  claim if old light.wall.top_layer() is none {
    identical(self, old self)
  } else {
    identical(self, Tools { ..old self, stroke: none })
  }

  if light.wall.top_layer() is none { return }

  @stroke = none
  light.take_back()
}

pub fn Tools.has_run_dry(self) -> Bool { @stroke?.has_run_dry == true }
