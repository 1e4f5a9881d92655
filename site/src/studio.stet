// The painting that's being worked on, its history, and the stroke or drag that's under way.
import storage
import tab
import extra/undo
import ./notices
import ./rules/arranging { Change, Choice, Grip, arrange, choice_at }
import ./rules/blend { Strength }
import ./rules/painting { Brush, Light, Painting, Refusal, Tool, max_arrows, max_rock_strokes }
import ./rules/point { Point }
import ./rules/scenes { Scene }
import ./rules/stroke { Stroke, extend }
import ./rules/vector { Vector }

// A stroke keeps the brush that it began with.
type Work = stroke(Brush, Stroke) | grip(Grip)

// It listens only to the pointer that began it.
data Gesture { pointer: Int, work: Work }

live saved = storage.slot("painting", Scene.pass.painting(), on.outside_change: adopt_saved())

pub var painting = @saved.value
pub var history = undo.History<Painting>.new(max_steps: 100)
var gesture: Gesture? = none

// A choice is an index, so whatever replaces the painting has to let go of it.
pub var chosen: Choice? = none

// Where the chosen arrow's slider is, while a drag has it away from that arrow's strength.
var slid_to: Strength? = none
pub var interrupted_slides = 0

// The painting as it would be if the stroke or the drag ended now.
pub live shown = preview(@painting, @gesture, @chosen, @slid_to)

// The index of the rock that's being dragged, and how far it has gone.
pub live dragged_rock = match @gesture?.work {
  some(:grip(Grip { choice: :rock(index), by: some(by), .. })) => some((index, by))
  else => none
}

fn preview(take base: Painting, held: Gesture?, piece: Choice?, slider: Strength?) -> Painting {
  if piece is some(choice) and slider is some(strength) {
    arrange(edit base, choice, :set_strength(strength))
  }

  // A refusal is explained when the stroke ends.
  if held is some(it) {
    carry_out(edit base, it.work) catch _ {}
  }

  base
}

fn carry_out(edit base: Painting, work: Work) {
  match work {
    :stroke(brush, stroke) => base.apply(brush, stroke)
    :grip(grip) => if grip.by is some(by) { arrange(edit base, grip.choice, :move(by)) }
  }
}

pub fn is_pressing(pointer: Int) -> Bool { @gesture?.pointer == pointer }

pub fn press(pointer: Int, brush: Brush, at: Point) {
  if @gesture is some(other) and other.pointer != pointer { return }
  if brush.tool == :arrange {
    finish_sliding()
    @chosen = choice_at(@painting, at)
    @gesture = @chosen.map(choice => Gesture { pointer, work: :grip(Grip { choice, from: at }) })
  } else {
    @gesture = Gesture { pointer, work: :stroke(brush, [at]) }
  }
}

// The pointer may be beyond the picture's edge.
pub fn drag(pointer: Int, to: Vector) {
  edit held = @gesture else return
  if held.pointer != pointer { return }
  match edit held.work {
    :stroke(brush, stroke) => draw_on(edit stroke, brush.tool, Point.nearest(to))
    :grip(grip) => grip.follow(to)
  }
}

fn draw_on(edit stroke: Stroke, tool: Tool, to: Point) {
  if tool.is_at_limit(stroke) { return }
  extend(edit stroke, to)
  if tool.is_at_limit(stroke) {
    notices.give(
      "This stroke has reached its limit. Lift the brush, and start another.",
      kind: :warning,
    )
  }
}

pub fn release(pointer: Int) {
  held = @gesture else return
  if held.pointer != pointer { return }
  @gesture = none
  var next = @painting
  carry_out(edit next, held.work) catch refusal { notices.give(explain(refusal)) }
  change_to(next)
}

pub fn cancel(pointer: Int) {
  if is_pressing(pointer) { interrupt_stroke() }
}

// The painter has asked for this, so it needs no notice. Returns whether anything was under way.
pub fn abandon_stroke() -> ignorable Bool {
  was_under_way = @gesture is not none or @slid_to is not none
  (@chosen, @gesture, @slid_to) = (none, none, none)
  was_under_way
}

pub fn interrupt_stroke() {
  if @slid_to is not none or (@gesture is some(held) and held.work.has_begun()) {
    notices.give("That stroke was interrupted, so it painted nothing.")
  }

  @gesture = none
  if @slid_to.take() is not none { @interrupted_slides += 1 }
}

// A page that's hidden may never hear the pointer lift.
task interrupt_when_hidden {
  run while not tab.visible

  interrupt_stroke()
}

// A press that has only chosen a piece has nothing to lose.
fn Work.has_begun(self) -> Bool { not (self is :grip(grip) and grip.by is none) }

// This interrupts a drag of the chosen piece, but not a stroke.
pub fn let_go() {
  if @chosen.take() is not none { interrupt_stroke() }
}

pub fn change_chosen(change: Change) {
  finish_sliding()
  choice = @chosen else return
  var next = @painting
  arrange(edit next, choice, change)
  if change == :remove { abandon_stroke() }
  change_to(next)
}

// A browser doesn't report the end of a drag that leaves a slider where it began.
pub fn slide_to(strength: Strength) {
  some(:arrow(index)) = @chosen else return
  @slid_to = if strength == @painting.arrows[index].strength { none } else { strength }
}

pub fn finish_sliding() {
  if @slid_to.take() is some(strength) { change_chosen(:set_strength(strength)) }
}

pub fn cancel_sliding() {
  if @slid_to is not none { interrupt_stroke() }
}

pub fn set_light(light: Light) { change_to(Painting { ..@painting, light }) }

pub fn start_from(take other: Painting) {
  let_go()
  interrupt_stroke()
  change_to(other)
}

fn change_to(take next: Painting) {
  if next == @painting { return }
  @history.record(@painting)
  @painting = next
  @saved.set(@painting)
}

// Another tab has changed the painting. An undo here would erase its work, so the history goes.
fn adopt_saved() {
  let_go()
  @painting = @saved.value
  @history.clear()
}

// The notice stays until it's dismissed, since the page may have loaded with nobody looking.
task report_unreadable {
  run while @saved.is_unreadable

  notices.give("This page couldn't read the kept painting.", kind: :error, stays: true)
}

// In the middle of a stroke or a drag, this takes back just that.
pub fn step_back() {
  if not abandon_stroke() and @history.undo(edit @painting) { @saved.set(@painting) }
}

pub fn step_forward() {
  let_go()
  interrupt_stroke()
  if @history.redo(edit @painting) { @saved.set(@painting) }
}

fn explain(refusal: Refusal) -> Text {
  match refusal {
    :arrow_too_short => "Drag a little farther to draw an arrow."
    :too_many_arrows => "A painting holds {max_arrows} arrows. Erase one to draw another."
    :too_much_rock => "A painting holds {max_rock_strokes} strokes of rock, and this one is full."
  }
}
