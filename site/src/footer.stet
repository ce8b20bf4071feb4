// The words and buttons along the bottom of the page.
import icons { Icon }
import ./help { Help }
import ./input { ask }
import ./undo_button { UndoButton }
import ./visit { Summary }

pub view Footer(summary: Summary) {
  var shows_help = false

  if @shows_help { <Help on.close={@shows_help = false}/> }
  <footer>
    <div class="words">
      <h1 class="sr-only">"Borrowing Blue from the Afternoon"</h1>
      <p role="status">{summary.hour.caption}</p>
      <small>
        <span class="borrowed">"{summary.borrowed.with_noun("grain", "grains")} borrowed"</span>
        " · "
        <span>"Seed {summary.seed}"</span>
        " · "
        <span aria-live="polite" class.dry={is_dry(summary)}>{hint(summary)}</span>
      </small>
      <Tally summary={summary}/>
    </div>
    <div class="row">
      <button class="small" aria-pressed={summary.tool == :brush} on.click={ask(:toggle(:brush))}>
        <Icon name={icons.brush}/>"Brush"
      </button>
      <button class="small" aria-pressed={summary.tool == :sponge} on.click={ask(:toggle(:sponge))}>
        <Icon name={icons.bubbles}/>"Sponge"
      </button>
      <UndoButton can_undo={summary.can_undo}/>
      <button
        class="small"
        aria-pressed={summary.is_daydream}
        on.click={ask(:dance(if summary.is_daydream { :still } else { :daydream }))}
      >
        <Icon name={icons.cloud_sun}/>"Daydream"
      </button>
      <button class="small long" on.click={ask(:dance(:pouring_back))}>
        <Icon name={icons.paint_bucket}/>"Pour it all back"
      </button>
      <button class="small" on.click={ask(:next_seed)}>
        <Icon name={icons.sprout}/>"New seed"
      </button>
      <button class="small icon" aria-label="Help" on.click={@shows_help = true}>"?"</button>
    </div>
  </footer>
}

// How the paint is shared between the brush's pot and the wall.
view Tally(summary: Summary) {
  if summary.tool is none and summary.on_wall == 0 { return }

  <small>
    if summary.tool == :brush {
      <span class="in-pot">"{summary.in_pot.with_noun("grain", "grains")} in the marked pot"</span>
      " · "
    }
    <span class="on-wall">"{summary.on_wall.with_noun("grain", "grains")} on the wall"</span>
    if summary.tool is not none {
      <span class="wide-only">" · Keys: D and the arrows"</span>
    }
  </small>
}

fn is_dry(summary: Summary) -> Bool {
  summary.tool == :brush and (summary.in_pot == 0 or summary.has_run_dry)
}

fn hint(summary: Summary) -> Str {
  match summary.tool {
    some(:brush) if summary.in_pot == 0 => "The pot is dry. Fill it, or tap another."
    some(:brush) if summary.has_run_dry => "The pot ran dry, so the stroke stopped. Start another."
    some(:brush) => "Drag on the wall to paint. Tap a pot to choose it."
    some(:sponge) => "Rub the paint to wash it off the wall."
    none if summary.borrowed == 0 => "Drag a pot under the blue."
    none if summary.borrowed == summary.on_wall => "The sponge washes the wall."
    none => "Carry a pot over a tree and tap it, or take up the brush."
  }
}
