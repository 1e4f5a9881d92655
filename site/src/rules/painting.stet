// All that a person has painted, and what each tool does to it.
import json { Json }
import ./arrow { Arrow }
import ./blend { Strength }
import ./cover { Cover, coat, wipe }
import ./footprint { Footprint }
import ./rock { RockKind }
import ./stroke { BrushSize, Stroke, kept_part, max_points }
import ./terrain { RockStroke }

// These keep the wind quick to solve, and a painting small enough for a browser to keep.
pub const max_rock_strokes = 300
pub const max_arrows = 40

// A shorter stroke is a slip of the hand, and has no clear direction.
const fewest_arrow_points = 4

type RockStrokes = List<RockStroke> where it.size <= max_rock_strokes
type Arrows = List<Arrow> where it.size <= max_arrows

pub type Light = dawn | noon | dusk | moonlight | ink
pub Light is Json

pub data Painting { rock: RockStrokes, cover: Cover, arrows: Arrows, light: Light }
pub Painting is Json

pub type Tool = mountain | crags | carve | cloud | erase_cloud | wind | erase_wind | arrange
pub data Brush { tool: Tool, size: BrushSize = 40, strength: Strength = 3 }
pub type Refusal = too_much_rock | too_many_arrows | arrow_too_short

// Whether the tool takes no more of this stroke.
pub fn Tool.is_at_limit(self, stroke: Stroke) -> Bool {
  self is :mountain | :crags | :carve | :wind and stroke.size >= max_points
}

pub fn Painting.blank(light: Light) -> Painting {
  Painting { rock: [], cover: Cover(), arrows: [], light }
}

pub fn Painting.apply(edit self, brush: Brush, stroke: Stroke) fails Refusal {
  claim if fails { identical(self, old self) }

  // New rock or a new arrow has the whole stroke, or at its limit all that was drawn until then.
  spec drawn = if brush.tool.is_at_limit(stroke) { stroke[..max_points] } else { stroke[..] }
  claim every at in (old @rock).size..@rock.size { @rock[at].points == drawn }
  claim every at in (old @arrows).size..@arrows.size { @arrows[at].points == drawn }

  match brush.tool {
    :mountain => @add_rock(:mountain, brush.size, stroke)
    :crags => @add_rock(:crag, brush.size, stroke)
    :carve => if not @rock.is_empty() { @add_rock(:cut, brush.size, stroke) }
    :cloud => @cover.brush(stroke, brush.size, coat)
    :erase_cloud => @cover.brush(stroke, brush.size, wipe)
    :wind => @add_arrow(brush.strength, stroke)
    :erase_wind => @erase_arrows(brush.size, stroke)
    :arrange => {}
  }
}

fn Painting.add_rock(edit self, kind: RockKind, size: BrushSize, stroke: Stroke) {
  if @rock.size == max_rock_strokes { fail Refusal.too_much_rock }
  @rock.push(RockStroke { kind, size, points: kept_part(stroke) })
}

fn Painting.add_arrow(edit self, strength: Strength, stroke: Stroke) {
  if stroke.size < fewest_arrow_points { fail Refusal.arrow_too_short }
  if @arrows.size == max_arrows { fail Refusal.too_many_arrows }
  @arrows.push(Arrow { strength, points: kept_part(stroke) })
}

fn Painting.erase_arrows(edit self, size: BrushSize, stroke: Stroke) {
  footprint = Footprint(stroke, size)
  @arrows.retain(arrow => arrow.points.all(point => footprint.distance_to(point, size) is none))
}
