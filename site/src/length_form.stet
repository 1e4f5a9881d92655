// Asks how long a video should be, and then has it made.
import browser
import widgets/dialog
import ./recorder
import ./rules/length {
  AskedLength, lap_length, longest_length, read_length, shortest_length, true_length,
}

var chosen_resolution: Size? = none

pub fn ask(resolution: Size) { @chosen_resolution = resolution }

fn close() { @chosen_resolution = none }

// A key that's pressed in a dialog never reaches the page's shortcuts.
pub view Question() {
  if @chosen_resolution is some(resolution) {
    <dialog.AlertDialog class="length" aria-labelledby="length-title" on.close={close()}>
      <h2 id="length-title">"How long a video?"</h2>
      <Form resolution={resolution}/>
    </dialog.AlertDialog>
  }
}

view Form(resolution: Size) {
  var typed = "{recorder.last_length}"
  var is_refused = false
  live asked = read_length(@typed)

  fn submit() {
    if @asked is some(asked) {
      close()
      recorder.record(resolution, true_length(asked))
    } else {
      @is_refused = true
      Window.focus("length")
    }
  }

  <form on.submit={submit()}>
    <label>
      "Length"
      <span class="input">
        <input
          id="length"
          aria-label="Length"
          aria-describedby="length-hint"
          aria-invalid={@is_refused}
          inputmode="numeric"
          autocomplete="off"
          autofocus
          value={edit @typed}
          on.mount={element.select()}
          on.input={@is_refused = false}
          // The Enter that chose the video may still be down.
          on.keydown.enter={if event.repeat { event.prevent_default() }}
        />
        <span>"seconds"</span>
      </span>
      <small id="length-hint">
        "From {shortest_length} to {longest_length}. It's rounded up to a multiple of {lap_length}."
      </small>
    </label>
    <div class="outcome">
      <p role="status">
        if @asked is some(asked) { {outcome_of(asked)} }
      </p>
      if @is_refused {
        <p class="danger" role="alert">
          "The length takes whole seconds from {shortest_length} to {longest_length}."
        </p>
      }
    </div>
    <footer>
      <button type="button" on.click={close()}>"Cancel"</button>
      <button class="primary">"Make the video"</button>
    </footer>
  </form>
}

fn outcome_of(asked: AskedLength) -> Text {
  length = true_length(asked)
  why = if length == asked { "" } else { ", so that it ends on a whole loop and doesn't jump" }
  "The video will be {length} seconds long{why}."
}
