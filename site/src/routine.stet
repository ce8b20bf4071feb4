// Dances that the glassware can do by itself. They only move and tip it, as a person could.
import shading { Camera2d, Vec2, vec2 }
import ./glass/piece { Piece }
import ./glass/set { Glass, under_blue, under_green, under_red }
import ./ledger { Paint }
import ./paint
import ./stage { steps_per_second }

type Move = send(Glass, Vec2) | turn(Glass, F32) | tip(Glass) | set_funnel_aside | tidy | tip_all

const daydream_seconds = 160

const daydream_cues: List<(Int, Move)> = [
  (0, :tidy),
  // Gold, and then sunset.
  (12, :send(:first_pot, under_blue)),
  (28, :send(:second_pot, under_green)),
  // One tree gets the blue, while another pot keeps the sunset going.
  (44, :send(:third_pot, under_blue)),
  (46, :send(:first_pot, vec2(-48, 29))),
  (49, :tip(:first_pot)),
  // Night falls, and the other tree gets the green.
  (68, :send(:first_pot, under_red)),
  (82, :send(:second_pot, vec2(52, 27))),
  (84, :tip(:second_pot)),
  (102, :tidy),
  (105, :tip_all),
  // The rainbow rains on the flowers, and is then bent a second time, and split in two.
  (124, :set_funnel_aside),
  (134, :send(:second_prism, vec2(16, 45))),
  (146, :send(:first_prism, vec2(-20, 33))),
  (146, :turn(:first_prism, 0)),
]

// How long the glass takes to drift home.
const tidying_seconds = 3

pub type Dance = still | daydream | pouring_back

pub type Routine { pub readonly dance: Dance, steps: Int = 0 }

pub fn Routine.new(dance: Dance) -> Routine { Routine { dance } }

pub fn Routine.step(edit self, edit glassware: [Piece], pots: [Paint], view: Camera2d) {
  match @dance {
    :still => {}
    :daydream =>
      perform(daydream_cues, @steps % (daydream_seconds * steps_per_second), edit glassware, view)
    :pouring_back => pour_back(@steps, edit glassware, pots, view)
  }

  @steps += 1
}

// The wall is washed while the pots pour.
pub fn Routine.is_washing(self) -> Bool {
  @dance == :pouring_back and @steps > tidying_seconds * steps_per_second
}

// Light that was thrown high can fall into a pot after it has emptied, so it may have to tip again.
fn pour_back(step: Int, edit glassware: [Piece], pots: [Paint], view: Camera2d) {
  if step == 0 { tidy(edit glassware, view) }
  if step < tidying_seconds * steps_per_second { return }

  for edit glass in glassware {
    if glass.kind is :pot(id) and pots[id] != paint.empty { glass.tip() }
  }
}

// A cue is a move, and the second at which it's made.
fn perform(cues: [(Int, Move)], step: Int, edit glassware: [Piece], view: Camera2d) {
  for (second, move) in cues {
    if second * steps_per_second != step { continue }
    match move {
      :send(glass, to) => glassware[Int(glass)].drift_to(to)
      :turn(glass, angle) => glassware[Int(glass)].goal_angle = angle
      :tip(glass) => glassware[Int(glass)].tip()
      :set_funnel_aside => glassware[Int(Glass.funnel)].drift_to(set.aside_in(view))
      :tidy => tidy(edit glassware, view)
      :tip_all => for edit glass in glassware { glass.tip() }
    }
  }
}

fn tidy(edit glassware: [Piece], view: Camera2d) {
  for glass in Glass.all {
    glassware[Int(glass)].drift_to(glass.home_in(view))
    glassware[Int(glass)].goal_angle = glass.angle
  }
}
