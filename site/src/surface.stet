// A clear pane over the picture, which takes the strokes and shows the arrows, the brush and the
// chosen piece. None of that is on the canvas.
import browser
import math { pi }
import ./choice
import ./gestures
import ./rules/arrow { Arrow }
import ./rules/edge { edge_of }
import ./rules/grid { height, width }
import ./rules/piece { grow, piece_of }
import ./rules/point { Point }
import ./rules/stroke { dabs }
import ./rules/terrain { RockStroke }
import ./rules/vector { Vector, rounded }
import ./studio
import ./toolbox
import ./transport

const key_step = 24.0

var cursor: Point? = none

pub view Surface() {
  live works_on_arrows = toolbox.brush.tool is :wind | :erase_wind | :arrange

  <svg
    class="surface"
    viewBox="0 0 {width} {height}"
    tabindex="0"
    role="application"
    aria-label="Paint here. The arrow keys move the brush, and Enter puts it down and lifts it."
    on.keydown={steer(event)}
    on.blur={gestures.stop_all_with_notice_if_busy(:keyboard)}
    on.pointerdown={
      gestures.stop_all_with_notice_if_busy(:keyboard)
      if event.button == 0 {
        gestures.press(:pointer(event.id), toolbox.brush, point_of(event))
      }
    }
    on.pointermove={
      follow_pointer(point_of(event))
      for place in places_of(event) { gestures.move(:pointer(event.id), place) }
    }
    on.pointerup={gestures.finish(:pointer(event.id))}
    on.pointercancel={gestures.stop_all_with_notice_if_busy(:pointer(event.id))}
    on.lostpointercapture={gestures.stop_all_with_notice_if_busy(:pointer(event.id))}
    on.pointerleave={follow_pointer(none)}
  >
    if choice.piece is some(:rock(index)) { <ChosenRock index={index}/> }
    if transport.shows_arrows or @works_on_arrows {
      <g class="arrows" class.faint={not @works_on_arrows}>
        for index, arrow in gestures.shown.arrows key index {
          <WindArrow arrow={arrow} is_chosen={choice.piece == :arrow(index)}/>
        }
      </g>
    }
    if @cursor is some(at) {
      // The tools that draw a line or point at something have a fine tip.
      radius = if toolbox.brush.tool is :mountain | :wind | :arrange {
        5
      } else {
        toolbox.brush.size
      }
      <circle class="cursor" cx={at.x} cy={at.y} r={radius}/>
    }
  </svg>
}

// While the keyboard has the brush down, a stray move of the mouse mustn't take it elsewhere.
fn follow_pointer(to: Point?) {
  if not gestures.is_busy(:keyboard) { @cursor = to }
}

fn steer(event: KeyEvent) {
  here = @cursor else Point(width / 2, height / 2)
  match event.key {
    "ArrowLeft" => nudge(here, -1.0, 0.0)
    "ArrowRight" => nudge(here, 1.0, 0.0)
    "ArrowUp" => nudge(here, 0.0, -1.0)
    "ArrowDown" => nudge(here, 0.0, 1.0)
    "Enter" if event.repeat => {}
    "Enter" if gestures.is_busy(:keyboard) => gestures.finish(:keyboard)
    "Enter" => gestures.press(:keyboard, toolbox.brush, here)
    else => return
  }

  event.prevent_default()
}

fn nudge(from: Point, across: F64, down: F64) {
  to = Point.nearest(from.vector() + Vector(across, down) * key_step)
  @cursor = to
  gestures.move(:keyboard, to.vector())
}

fn place_of(event: PointerEvent) -> Vector { Vector(event.x, event.y) * F64(width) / event.width }
fn point_of(event: PointerEvent) -> Point { Point.nearest(place_of(event)) }

// A browser puts all the moves that the page had no time for into one event. These are their places
// in turn, or just the last if it doesn't keep the others.
fn places_of(event: PointerEvent) -> List<Vector> {
  moves = match browser.event_of(event.handle)?.as<browser.PointerEvent>() {
    some(it) if it.supports("getCoalescedEvents") => it.get_coalesced_events()
    else => []
  }

  if moves.is_empty() { return [place_of(event)] }
  corner = Vector(event.client_x - event.x, event.client_y - event.y)
  moves.map(it => (Vector(it.client_x, it.client_y) - corner) * F64(width) / event.width)
}

// The edge is traced once, and only slid along while the piece is dragged.
view ChosenRock(index: Size) {
  live edge = edge_path(studio.painting.rock, index)
  live shift = gestures.shown.rock[index].shift

  <g class="chosen rock" transform="translate({@shift.x} {@shift.y})">
    <path class="shadow" d={@edge}/>
    <path d={@edge}/>
  </g>
}

// Taking only every third corner smooths the pixels' steps.
fn edge_path(rock: [RockStroke], index: Size) -> Text {
  var path = ""
  for corners in edge_of(piece_of(rock, index), grow(rock)) {
    path.add("M")
    for at in 0..corners.size by 3 { path.add("{corners[at].x},{corners[at].y} ") }
    path.add("Z")
  }

  path
}

// A stronger arrow is thicker, and each has its strength written at its tail.
view WindArrow(arrow: Arrow, is_chosen: Bool) {
  (tail, tip) = (arrow.points[0], arrow.points[arrow.points.size - 1])
  shaft = rounded(dabs(arrow.points, 24).map(point => point.vector()), 2)
  heading = tip.vector() - arrow.points[max(arrow.points.size - 5, 0)].vector()
  degrees = heading.y.atan2(heading.x) * 180.0 / pi

  <g class="arrow" class.chosen={is_chosen} stroke-width={1.5 + F64(arrow.strength) / 2.0}>
    <polyline points={shaft.map(it => "{it.x},{it.y}").join(" ")}/>
    <path d="M-15 -10L0 0L-15 10" transform="translate({tip.x} {tip.y}) rotate({degrees.round()})"/>
    <circle cx={tail.x} cy={tail.y} r="10"/>
    <text x={tail.x} y={tail.y}>{arrow.strength}</text>
  </g>
}
