// The painting that's being worked on, its history, and the stroke that's under way.
import storage
import extra/undo
import widgets/toasts
import ./rules/painting { Brush, Light, Painting, Refusal, max_arrows, max_rock_strokes }
import ./rules/point { Point }
import ./rules/scenes { Scene, is_scene }
import ./rules/stroke { Stroke, extend }

// A stroke keeps the brush that it began with, and listens only to the pointer that began it.
data Gesture { pointer: Int, brush: Brush, stroke: Stroke }

live saved = storage.slot("painting", Scene.pass.painting(), on.outside_change: adopt_saved())

pub var painting = @saved.value
pub var history = undo.History<Painting>.new(max_steps: 100)
var gesture: Gesture? = none

// What this tab last opened or saved as a painting file.
var filed: Painting? = none

// The painting as it would be if the stroke ended now.
pub live shown = preview(@painting, @gesture)

fn preview(take base: Painting, held: Gesture?) -> Painting {
  // A refusal is explained when the stroke ends.
  if held is some(it) {
    base.apply(it.brush, it.stroke) catch _ {}
  }

  base
}

pub fn is_pressing(pointer: Int) -> Bool { @gesture?.pointer == pointer }

pub fn press(pointer: Int, brush: Brush, at: Point) {
  if @gesture is some(other) and other.pointer != pointer { return }
  @gesture = Gesture { pointer, brush, stroke: [at] }
}

pub fn drag(pointer: Int, to: Point) {
  edit held = @gesture else return
  if held.pointer != pointer or held.brush.tool.is_at_limit(held.stroke) { return }
  extend(edit held.stroke, to)
  if held.brush.tool.is_at_limit(held.stroke) {
    toasts.show(
      "This stroke has reached its limit. Lift the brush, and start another.",
      kind: :warning,
    )
  }
}

pub fn release(pointer: Int) {
  held = @gesture else return
  if held.pointer != pointer { return }
  @gesture = none
  var next = @painting
  next.apply(held.brush, held.stroke) catch refusal { toasts.show(explain(refusal)) }
  change_to(next)
}

pub fn cancel(pointer: Int) {
  if is_pressing(pointer) { interrupt_stroke() }
}

// The painter has asked for this, so it needs no notice.
pub fn abandon_stroke() { @gesture = none }

pub fn interrupt_stroke(notice_time: Duration = 5s) {
  if @gesture.take() is not none {
    toasts.show("That stroke was interrupted, so it painted nothing.", duration: notice_time)
  }
}

pub fn set_light(light: Light) { change_to(Painting { ..@painting, light }) }

pub fn note_filed() { @filed = @painting }

// Whether replacing the painting would lose work that neither New nor a file could bring back.
pub fn is_only_copy() -> Bool { @filed != @painting and not is_scene(@painting) }

pub fn start_from(take other: Painting) {
  interrupt_stroke()
  change_to(other)
}

fn change_to(take next: Painting) {
  if next == @painting { return }
  @history.record(@painting)
  @painting = next
  @saved.set(@painting)
}

// Another tab has changed the painting. An undo here would erase its work, so the history goes.
fn adopt_saved() {
  @painting = @saved.value
  @history.clear()
}

// The notice stays until it's dismissed, since the page may have loaded with nobody looking.
task report_unreadable {
  run while @saved.is_unreadable

  toasts.show("This page couldn't read the kept painting.", kind: :error, duration: 0s)
}

// In the middle of a stroke, this takes back just that stroke.
pub fn step_back() {
  if @gesture.take() is none and @history.undo(edit @painting) { @saved.set(@painting) }
}

pub fn step_forward() {
  interrupt_stroke()
  if @history.redo(edit @painting) { @saved.set(@painting) }
}

fn explain(refusal: Refusal) -> Text {
  match refusal {
    :arrow_too_short => "Drag a little farther to draw an arrow."
    :too_many_arrows => "A painting holds {max_arrows} arrows. Erase one to draw another."
    :too_much_rock => "A painting holds {max_rock_strokes} strokes of rock, and this one is full."
  }
}
