// The painting that's kept in the browser, and its history. Nothing that's under way is in it yet.
import storage
import extra/undo
import ./choice
import ./gestures
import ./notices
import ./rules/arranging { Change, Choice, arrange }
import ./rules/gesture { Gesture }
import ./rules/painting { Light, Painting }
import ./rules/scenes { Scene }

live saved = storage.slot("painting", Scene.pass.painting(), on.outside_change: adopt_saved())

pub var painting = @saved.value
pub var history = undo.History<Painting>.new(max_steps: 100)

pub fn carry_out(gesture: Gesture) {
  var next = @painting
  gesture.carry_out(edit next)
  change_to(next)
}

pub fn change_piece(piece: Choice, change: Change) {
  var next = @painting
  arrange(edit next, piece, change)
  change_to(next)
}

pub fn set_light(light: Light) { change_to(Painting { ..@painting, light }) }

pub fn start_from(take other: Painting) {
  gestures.stop_all_with_notice()
  choice.clear()
  change_to(other)
}

fn change_to(take next: Painting) {
  if next == @painting { return }
  @history.record(@painting)
  @painting = next
  @saved.set(@painting)
}

// In the middle of a gesture, this takes back just that.
pub fn step_back() {
  was_under_way = gestures.stop_all_quietly()
  choice.clear()
  if not was_under_way and @history.undo(edit @painting) { @saved.set(@painting) }
}

pub fn step_forward() {
  gestures.stop_all_with_notice()
  choice.clear()
  if @history.redo(edit @painting) { @saved.set(@painting) }
}

// Another tab has changed the painting. An undo here would erase its work, so the history goes. A
// stroke can go on, since it suits any painting.
fn adopt_saved() {
  if gestures.is_arranging() { gestures.stop_all_with_notice() }
  choice.clear()
  @painting = @saved.value
  @history.clear()
}

// The notice stays until it's dismissed, since the page may have loaded with nobody looking.
task report_unreadable {
  run while @saved.is_unreadable

  notices.give("This page couldn't read the kept painting.", kind: :error, stays: true)
}
