// The strokes, drags and slides that are under way. One that's finished goes into the painting, and
// one that's stopped leaves nothing. Either way, the chosen piece stays chosen.
import tab
import ./changes
import ./choice
import ./notices
import ./rules/arranging { Grip }
import ./rules/blend { Strength }
import ./rules/gesture { Gesture }
import ./rules/painting { Brush, Painting, Refusal, Tool, max_arrows, max_rock_strokes }
import ./rules/point { Point }
import ./rules/shift { Shift }
import ./rules/stroke { Stroke, extend }
import ./rules/vector { Vector }
import ./studio

// What makes a gesture. The slider is the chosen arrow's, and the others work on the picture.
pub type Hand = pointer(Int) | keyboard | slider

// The picture listens to one hand at a time, but the slider can be moved while its arrow is held.
var under_way = Map<Hand, Gesture>()

// The painting as it would be if all that's under way ended now.
pub live shown = preview(studio.painting, @under_way)

// The index of the rock that's being dragged, and how far it has gone.
pub live dragged_rock = rock_dragged_in(@under_way)

fn preview(take base: Painting, gestures: Map<Hand, Gesture>) -> Painting {
  // A refusal is explained when the stroke ends.
  for _, gesture in gestures {
    gesture.carry_out(edit base) catch _ {}
  }

  base
}

fn rock_dragged_in(gestures: Map<Hand, Gesture>) -> (Size, Shift)? {
  for _, gesture in gestures {
    if gesture is :drag(Grip { choice: :rock(index), by: some(by), .. }) { return (index, by) }
  }

  none
}

pub fn is_busy(hand: Hand) -> Bool { @under_way.has(hand) }

// Whether the chosen piece is held, or its slider is away from its strength.
pub fn is_arranging() -> Bool { @under_way.any((_, gesture) => gesture is not :stroke(_, _)) }

pub fn press(hand: Hand, brush: Brush, at: Point) {
  if @under_way.any((other, _) => other != hand and other != :slider) { return }
  if brush.tool != :arrange {
    @under_way[hand] = :stroke(brush, [at])
    return
  }

  finish(:slider)
  choice.choose_at(at)
  if choice.piece is some(piece) {
    @under_way[hand] = :drag(Grip { choice: piece, from: at })
  } else {
    @under_way.swap_remove(hand)
  }
}

// The pointer may be beyond the picture's edge.
pub fn move(hand: Hand, to: Vector) {
  edit gesture = @under_way.get(hand) else return
  match edit gesture {
    :stroke(brush, stroke) => draw_on(edit stroke, brush.tool, Point.nearest(to))
    :drag(grip) => grip.follow(to)
    :slide(_, _) => panic("the slider isn't moved over the picture")
  }
}

fn draw_on(edit stroke: Stroke, tool: Tool, to: Point) {
  if tool.is_at_limit(stroke) { return }
  extend(edit stroke, to)
  if tool.is_at_limit(stroke) {
    notices.give(
      "This stroke has reached its limit. Lift the brush, and start another.",
      kind: :warning,
    )
  }
}

pub fn slide_to(strength: Strength) {
  some(:arrow(index)) = choice.piece else return

  // A browser doesn't report the end of a drag that leaves a slider where it began.
  if strength == studio.painting.arrows[index].strength {
    @under_way.swap_remove(:slider)
  } else {
    @under_way[:slider] = :slide(index, strength)
  }
}

pub fn finish(hand: Hand) {
  gesture = @under_way.swap_remove(hand) else return
  studio.carry_out(gesture) catch refusal { notices.give(explain(refusal)) }
}

fn explain(refusal: Refusal) -> Text {
  match refusal {
    :arrow_too_short => "Drag a little farther to draw an arrow."
    :too_many_arrows => "A painting holds {max_arrows} arrows. Erase one to draw another."
    :too_much_rock => "A painting holds {max_rock_strokes} strokes of rock, and this one is full."
  }
}

// This is for when the painter has asked for it. Returns whether anything was under way.
pub fn stop_all_quietly() -> ignorable Bool {
  was_under_way = not @under_way.is_empty()
  if is_busy(:slider) { changes.replace_slider() }
  @under_way.clear()
  was_under_way
}

// This is for an interruption. There's one notice, or none if nothing had begun.
pub fn stop_all_with_notice() {
  if @under_way.any((_, gesture) => gesture.has_begun()) {
    notices.give("That stroke was interrupted, so it painted nothing.")
  }

  stop_all_quietly()
}

// This is for a hand that the page has lost track of.
pub fn stop_all_with_notice_if_busy(hand: Hand) {
  if is_busy(hand) { stop_all_with_notice() }
}

// A page that's hidden may never hear the pointer lift.
task interrupt_when_hidden {
  run while not tab.visible

  stop_all_with_notice()
}
