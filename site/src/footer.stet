// The words and buttons along the bottom of the page.
import icons { Icon }
import ./help { Help }
import ./input { ask }
import ./visit { Summary }

pub view Footer(summary: Summary) {
  var shows_help = false

  if @shows_help { <Help on.close={@shows_help = false}/> }
  <footer>
    <div class="words">
      <h1 class="sr-only">"Borrowing Blue from the Afternoon"</h1>
      <p role="status">{summary.hour.caption}</p>
      <small>
        <span class="borrowed">"{summary.borrowed.with_noun("grain", "grains")} borrowed"</span>
        " · "
        <span>"Seed {summary.seed}"</span>
        " · "
        <span>{hint(summary)}</span>
      </small>
    </div>
    <div class="row">
      <button class="small" aria-pressed={summary.tool == :brush} on.click={ask(:toggle(:brush))}>
        <Icon name={icons.brush}/>"Brush"
      </button>
      <button class="small" aria-pressed={summary.tool == :sponge} on.click={ask(:toggle(:sponge))}>
        <Icon name={icons.bubbles}/>"Sponge"
      </button>
      <button
        class="small"
        aria-pressed={summary.is_daydream}
        on.click={ask(:dance(if summary.is_daydream { :still } else { :daydream }))}
      >
        <Icon name={icons.cloud_sun}/>"Daydream"
      </button>
      <button class="small" on.click={ask(:dance(:pouring_back))}>
        <Icon name={icons.paint_bucket}/>"Pour it all back"
      </button>
      <button class="small" on.click={ask(:next_seed)}>
        <Icon name={icons.sprout}/>"New seed"
      </button>
      <button class="small icon" aria-label="Help" on.click={@shows_help = true}>"?"</button>
    </div>
  </footer>
}

fn hint(summary: Summary) -> Str {
  if summary.borrowed == 0 {
    "Drag a pot under the blue."
  } else {
    "Carry a pot over a tree, and tap it."
  }
}
