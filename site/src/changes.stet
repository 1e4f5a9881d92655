// The controls for the chosen piece.
import ./studio

pub view Changes() {
  <div class="changes" role="group" aria-label="The chosen piece">
    match studio.chosen {
      none => <p>"Nothing is chosen."</p>
      some(:rock(index)) => {
        kind = studio.painting.rock[index].kind
        <p>
          if kind == :mountain { "A mountain is chosen." } else { "Some crags are chosen." }
        </p>
        <div class="row">
          <button class="small" on.click={studio.change_chosen(:send(:front))}>
            "Bring to front"
          </button>
          <button class="small" on.click={studio.change_chosen(:send(:back))}>
            "Send to back"
          </button>
          <button class="small" on.click={studio.change_chosen(:remove)}>"Remove"</button>
        </div>
      }
      some(:arrow(index)) => {
        strength = studio.shown.arrows[index].strength

        // A slider that's still held takes no new value, so one that's interrupted is replaced.
        <label key={(index, studio.interrupted_slides)}>
          "Strength"
          <input
            type="range"
            aria-label="Strength"
            min="1"
            max="10"
            value={strength}
            on.input={studio.slide_to(value)}
            on.change={studio.finish_sliding()}
            on.pointercancel={studio.cancel_sliding()}
          />
          <span class="number">{strength}</span>
        </label>
        <div class="row">
          <button class="small" on.click={studio.change_chosen(:reverse)}>"Reverse"</button>
          <button class="small" on.click={studio.change_chosen(:remove)}>"Remove"</button>
        </div>
      }
    }
  </div>
}
