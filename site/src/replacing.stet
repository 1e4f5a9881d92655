// Replaces the painting for New and Open, and asks first if that would lose work.
import widgets/dialog
import ./files
import ./rules/painting { Painting }
import ./rules/scenes { is_scene }
import ./studio

type Answer = save_first | replace | cancel

var answer: Answer? = none

// What this tab last opened or saved as a painting file.
var filed: Painting? = none

pub fn note_filed() { @filed = studio.painting }

// Whether replacing the painting would lose work that neither New nor a file could bring back.
fn is_only_copy() -> Bool { @filed != studio.painting and not is_scene(studio.painting) }

pub action replace_with(take other: Painting, is_from_file: Bool = false) {
  restart if running

  // The only copy of a painting is never replaced against its painter's word.
  claim before studio.start_from(_) {
    last is_only_copy returned false
      or last ask returned :replace
      or (last ask returned :save_first and files.save_painting returned _)
  }

  if is_only_copy() {
    match await ask() {
      :save_first => files.save_painting()
      :replace => {}
      :cancel => return
    }
  }

  studio.start_from(other)
  if is_from_file { note_filed() }
}

fn ask() -> Answer {
  @answer = none
  await until @answer is not none
  @answer else panic("the wait ends with an answer")
}

pub view Question() {
  // An answer is the only thing that it waits for.
  if replace_with.running {
    <dialog.AlertDialog
      aria-labelledby="replacing-title"
      aria-describedby="replacing-risk"
      on.close={@answer = :cancel}
    >
      <h2 id="replacing-title">"Replace your painting?"</h2>
      <p id="replacing-risk">
        "It may be your only copy. Undo can bring it back, but not after you leave or reload the page."
      </p>
      <footer>
        <button on.click={@answer = :cancel}>"Cancel"</button>
        <button on.click={@answer = :replace}>"Replace"</button>
        <button class="primary" autofocus on.click={@answer = :save_first}>"Save it first"</button>
      </footer>
    </dialog.AlertDialog>
  }
}
