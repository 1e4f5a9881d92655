// The controls for the chosen piece.
import ./choice
import ./gestures
import ./studio

var times_slider_replaced = 0

// A slider that's still held takes no new value, so the only way to put one back is to replace it.
pub fn replace_slider() { @times_slider_replaced += 1 }

pub view Changes() {
  <div class="changes" role="group" aria-label="The chosen piece">
    match choice.piece {
      none => <p>"Nothing is chosen."</p>
      some(:rock(index)) => {
        kind = studio.painting.rock[index].kind
        <p>
          if kind == :mountain { "A mountain is chosen." } else { "Some crags are chosen." }
        </p>
        <div class="row">
          <button class="small" on.click={choice.change_piece(:send(:front))}>
            "Bring to front"
          </button>
          <button class="small" on.click={choice.change_piece(:send(:back))}>"Send to back"</button>
          <button class="small" on.click={choice.change_piece(:remove)}>"Remove"</button>
        </div>
      }
      some(:arrow(index)) => {
        strength = gestures.shown.arrows[index].strength
        <label key={(index, @times_slider_replaced)}>
          "Strength"
          <input
            type="range"
            aria-label="Strength"
            min="1"
            max="10"
            value={strength}
            on.input={gestures.slide_to(value)}
            on.change={gestures.finish(:slider)}
            on.pointercancel={gestures.stop_all_with_notice_if_busy(:slider)}
          />
          <span class="number">{strength}</span>
        </label>
        <div class="row">
          <button class="small" on.click={choice.change_piece(:reverse)}>"Reverse"</button>
          <button class="small" on.click={choice.change_piece(:remove)}>"Remove"</button>
        </div>
      }
    }
  </div>
}
