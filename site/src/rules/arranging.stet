// What the Arrange tool chooses, and what it does to the piece that it has chosen.
import ./arrow { Arrow }
import ./blend { Strength }
import ./grid { height, width }
import ./painting { Painting }
import ./piece { move_piece }
import ./point { Point }
import ./shift { Shift }
import ./stack { End, frontmost_at, remove_piece, send_to }
import ./vector { Vector }

// A press this near to an arrow chooses it.
const arrow_reach = 12

// A hand that means only to choose may wander by less than this.
const least_drag = 4

// A piece, by its index among the painting's arrows or its strokes of rock.
pub type Choice = arrow(Size) | rock(Size)

pub fn choice_at(painting: Painting, pixel: Point) -> Choice? {
  var nearest: Choice? = none, least = F64(arrow_reach * arrow_reach)
  for index, arrow in painting.arrows {
    for at, point in arrow.points {
      squared = squared_distance(pixel, arrow.points[max(at - 1, 0)], point)
      if squared <= least { (nearest, least) = (Choice.arrow(index), squared) }
    }
  }

  if nearest is not none { nearest } else { Choice.rock(try frontmost_at(painting.rock, pixel)) }
}

// To the line between two points. It's exact until the last division, so that a tie is a tie.
fn squared_distance(pixel: Point, from: Point, to: Point) -> F64 {
  (offset, span) = (pixel.vector() - from.vector(), to.vector() - from.vector())
  if offset.dot(span) <= 0.0 { return offset.dot(offset) }
  if offset.dot(span) >= span.dot(span) { return (offset - span).dot(offset - span) }
  aside = offset.x * span.y - offset.y * span.x
  aside * aside / span.dot(span)
}

// A piece that's held at `from`. `by` is none until the pointer has gone far enough to move it.
pub data Grip { choice: Choice, from: Point, by: Shift? = none }

// The pointer may be beyond the picture's edge.
pub fn Grip.follow(edit self, pointer: Vector) {
  gone = Shift(whole(pointer.x) - @from.x, whole(pointer.y) - @from.y)
  if @by is none and gone.x * gone.x + gone.y * gone.y < least_drag * least_drag { return }
  held = Point.nearest(pointer)
  @by = if @choice is :rock(_) { Shift(held.x - @from.x, held.y - @from.y) } else { gone }
}

// Nothing can follow a pointer for more than a picture's width beyond the edge.
fn whole(part: F64) -> Int { part.round().to_int_clamped(-width, 2 * width) }

pub type Change = move(Shift) | send(End) | set_strength(Strength) | reverse | remove

pub fn arrange(edit painting: Painting, choice: Choice, change: Change) {
  // Cloud stays where it was painted, and only a removal changes how full the painting is.
  claim identical(painting.cover, old painting.cover) and painting.light == old painting.light
  claim if change != :remove {
    painting.rock.size == (old painting.rock).size
      and painting.arrows.size == (old painting.arrows).size
  }

  claim match choice {
    :rock(_) => identical(painting.arrows, old painting.arrows)
    :arrow(index) => identical(painting.rock, old painting.rock)
      and every at, other in old painting.arrows {
        at == index
          or identical(
            painting.arrows[if change == :remove and at > index { at - 1 } else { at }],
            other,
          )
      }
  }

  match choice {
    :rock(index) => match change {
      :move(by) => move_piece(edit painting.rock, index, by)
      :send(end) => send_to(edit painting.rock, index, end)
      :remove => remove_piece(edit painting.rock, index)
      :set_strength(_) | :reverse => {}
    }
    :arrow(index) => match change {
      :move(by) => move_arrow(edit painting.arrows[index], by)
      :set_strength(strength) => painting.arrows[index].strength = strength
      :reverse => painting.arrows[index].points.reverse()
      :remove => _ = painting.arrows.remove(index)
      :send(_) => {}
    }
  }
}

// Across and down, it goes as far as it can with all of it in the picture.
fn move_arrow(edit arrow: Arrow, by: Shift) {
  // It keeps its strength and its shape.
  spec before = old arrow.points
  claim arrow.strength == old arrow.strength and arrow.points.size == before.size
  claim every at, point in arrow.points {
    point.x - arrow.points[0].x == before[at].x - before[0].x
      and point.y - arrow.points[0].y == before[at].y - before[0].y
  }

  var across = by.x, down = by.y
  for point in arrow.points {
    across = across.clamp(-point.x, width - 1 - point.x)
    down = down.clamp(-point.y, height - 1 - point.y)
  }

  arrow.points = arrow.points.map(point => Point(point.x + across, point.y + down))
}
