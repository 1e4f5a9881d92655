// Where cloud has been painted. The picture is tiled with patches, and each has a thickness.
import json { Json }
import ./footprint { Footprint }
import ./grid { height, width }
import ./point { Point }
import ./stroke { BrushSize, Stroke }

pub const patch_size = 20
pub const patch_columns = width / patch_size
pub const patch_rows = height / patch_size
const patch_count = patch_columns * patch_rows

// What one stroke adds or takes away at its middle. Going over a cloud again thickens it.
pub const coat = 60
pub const wipe = -300

pub type Thickness = Int where 0 <= it <= 100
type Patches = List<Thickness> where it.size == patch_count

pub type Cover { patches: Patches }
pub Cover is Json

pub fn Cover.new() -> Cover { Cover { patches: List.filled(patch_count, Thickness(0)) } }

pub fn Cover.is_clear(self) -> Bool { @patches.all(thickness => thickness == 0) }

// Cloud that touches the picture's edge goes on beyond it, so that there's more to blow in.
pub fn Cover.at(self, column: Int, row: Int) -> Thickness {
  @patches[row.clamp(0, patch_rows - 1) * patch_columns + column.clamp(0, patch_columns - 1)]
}

// Adds `amount` along the stroke, and less toward the brush's rim.
pub fn Cover.brush(edit self, stroke: Stroke, size: BrushSize, amount: Int) {
  footprint = Footprint(stroke, size)
  reach = size + patch_size / 2
  radius = F64(reach)
  for index in 0..patch_count {
    (left, top) = (index % patch_columns * patch_size, index / patch_columns * patch_size)
    middle = Point(left + patch_size / 2, top + patch_size / 2)
    nearest = footprint.distance_to(middle, reach) else continue
    change = F64(amount) * (1.0 - nearest * nearest / (radius * radius))
    @patches[index] = (F64(@patches[index]) + change).round().to_int_clamped(0, 100)
  }
}
