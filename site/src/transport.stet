// The row under the picture: the loop's controls, the light, and ways of viewing.
import browser
import icons { Icon }
import ./gestures
import ./notices
import ./playback
import ./rules/cycle { frame_count }
import ./rules/painting { Light }
import ./studio

pub var shows_arrows = true

table name_of(light: Light) -> Str {
  :dawn      => "Dawn"
  :noon      => "Noon"
  :dusk      => "Dusk"
  :moonlight => "Moonlight"
  :ink       => "Ink"
}

pub action fill_screen() {
  skip if running

  gestures.stop_all_with_notice()
  stage = document.get_element_by_id("stage") else return
  await stage.request_fullscreen() catch _ {
    notices.give("This browser wouldn't fill the screen.")
  }
}

pub view Transport() {
  var can_fill_screen = document.fullscreen_enabled
  live play_label = if playback.is_playing { "Pause" } else { "Play" }

  <section class="transport" aria-label="Viewing">
    <div class="timeline">
      <button
        class="ghost icon"
        aria-label={@play_label}
        data-tip={@play_label}
        on.click={playback.toggle()}
      >
        <Icon name={if playback.is_playing { icons.pause } else { icons.play }}/>
      </button>
      <input
        type="range"
        aria-label="Frame"
        min="1"
        max={frame_count}
        value={playback.frame + 1}
        on.pointerdown={playback.stop_at(playback.frame)}
        on.input={playback.stop_at(value - 1)}
      />
      <span class="counter number muted">"Frame {playback.frame + 1} of {frame_count}"</span>
    </div>
    <div class="lights" role="group" aria-label="Light">
      for light in Light.all {
        <button
          class="plain swatch-{light.name}"
          aria-label={name_of(light)}
          data-tip={name_of(light)}
          aria-pressed={studio.painting.light == light}
          on.click={studio.set_light(light)}
        ></button>
      }
    </div>
    <label><input type="checkbox" role="switch" checked={edit @shows_arrows}/>"Arrows"</label>
    if @can_fill_screen {
      <button
        class="ghost icon"
        aria-label="Full screen"
        data-tip="Full screen"
        on.click={fill_screen()}
      >
        <Icon name={icons.maximize}/>
      </button>
    }
  </section>
}
