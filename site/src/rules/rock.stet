// Turns painted outlines into the cells that stop the wind.
import json { Json }
import ./bounds { Bounds }
import ./grid { Cell, Cells, height, width }
import ./point { Point }
import ./shift { Shift }
import ./vector { Vector }

// The distance between two ribs of a shape.
pub const rib_spacing = 4

// No outline is grown anywhere near this many pixels from the picture.
const far = 10_000
type NearPicture = Int where -far <= it <= far

pub data Rib { top: F64, bottom: F64 }

// A cut takes rock away.
pub type RockKind = mountain | crag | cut
pub RockKind is Json

// An outline, as a row of upright ribs that starts at `left`. The page draws these same outlines,
// so what's seen as rock is what the wind treats as rock.
pub data Shape { kind: RockKind, left: NearPicture, ribs: List<Rib> }

pub fn Shape.rib_x(self, index: Int) -> Int { @left + index * rib_spacing }
pub fn Shape.right(self) -> Int { @rib_x(@ribs.size - 1) }

// The polygon that the page fills. It goes along the ribs' tops, and back along their bottoms.
pub fn Shape.outline(self) -> List<Vector> {
  claim result.size == 2 * @ribs.size
  claim every index, rib in @ribs {
    identical(result[index], Vector(F64(@rib_x(index)), rib.top))
      and identical(result[result.size - 1 - index], Vector(F64(@rib_x(index)), rib.bottom))
  }

  List.filled_by(2 * @ribs.size, at => {
    index = min(at, 2 * @ribs.size - 1 - at)
    rib = @ribs[index]
    Vector(F64(@rib_x(index)), if at == index { rib.top } else { rib.bottom })
  })
}

// What the shape covers in the middle of a column of pixels, or none if the column is beside it.
pub fn Shape.rib_at(self, x: Int) -> Rib? {
  claim (result is not none) == (@left <= x < @right())

  // It ends on the straight edges that join the ribs on either side.
  claim if result is some(rib) {
    (index, step) = ((x - @left) / rib_spacing, (x - @left) % rib_spacing)
    is_on_edge(rib.top, @ribs[index].top, @ribs[index + 1].top, step)
      and is_on_edge(rib.bottom, @ribs[index].bottom, @ribs[index + 1].bottom, step)
  }

  if not @left <= x < @right() { return none }
  (index, step) = ((x - @left) / rib_spacing, (x - @left) % rib_spacing)
  (from, to) = (@ribs[index], @ribs[index + 1])
  Rib { top: along_edge(from.top, to.top, step), bottom: along_edge(from.bottom, to.bottom, step) }
}

fn along_edge(from: F64, to: F64, step: Int) -> F64 {
  require 0 <= step < rib_spacing
  claim is_on_edge(result, from, to, step)

  from + (to - from) * ((F64(step) + 0.5) / F64(rib_spacing))
}

// Floats round, so this is only asked of an edge that's anywhere near the picture.
spec fn is_on_edge(level: F64, from: F64, to: F64, step: Int) -> Bool {
  require 0 <= step < rib_spacing

  (past, left) = (F64(step) + 0.5, F64(rib_spacing - step) - 0.5)
  if from.abs() < 1e6 and to.abs() < 1e6 {
    (level * F64(rib_spacing) - from * left - to * past).abs() < 0.001
  }
}

// Whether the middle of a pixel is inside the outline, to within a hundredth of a pixel.
pub spec fn Shape.covers(self, x: Int, y: Int) -> Bool {
  claim if @left <= x < @right() and @rib_at(x) is some(rib) and -far <= y < far {
    (if rib.top <= F64(y) + 0.49 and rib.bottom >= F64(y) + 0.51 { result })
      and (if rib.top >= F64(y) + 0.51 or rib.bottom <= F64(y) + 0.49 { not result })
  }

  @left <= x < @right()
    and @rib_at(x) is some(rib)
    and pixel_row(rib.top) <= y < pixel_row(rib.bottom)
}

// The first row that it covers in a column, and the row after the last.
pub fn Shape.rows_at(self, x: Int) -> (Int, Int)? {
  rib = try @rib_at(x)
  (pixel_row(rib.top), pixel_row(rib.bottom))
}

// The levels of its highest and lowest points.
pub fn Shape.extent(self) -> (F64, F64) {
  var top = @ribs[0].top, bottom = @ribs[0].bottom
  for rib in @ribs {
    top = min(top, rib.top)
    bottom = max(bottom, rib.bottom)
  }

  (top, bottom)
}

pub fn Shape.bounds(self) -> Bounds {
  (top, bottom) = @extent()
  Bounds { left: @left, top: pixel_row(top), right: @right(), bottom: pixel_row(bottom) }
}

// The pixels that are rock.
pub type Pixels { flags: List<Bool> }
  claim @flags.size == width * height

pub fn Pixels.new() -> Pixels { Pixels { flags: List.filled(width * height, false) } }

pub fn Pixels.has(self, pixel: Point) -> Bool { @flags[pixel.x * height + pixel.y] }

pub fn Pixels.add(edit self, pixel: Point) { @flags[pixel.x * height + pixel.y] = true }

pub fn Pixels.add_all(edit self, other: Pixels) {
  claim every pixel: Point { @has(pixel) == ((old self).has(pixel) or other.has(pixel)) }

  for at in 0..width * height {
    if other.flags[at] { @flags[at] = true }
  }
}

// The shape is rounded to pixels before it's shifted, so it has the same ones wherever it's put.
pub fn Pixels.paint(edit self, shape: Shape, shift: Shift, is_filled: Bool) {
  claim every pixel: Point {
    @has(pixel)
      == if shape.covers(pixel.x - shift.x, pixel.y - shift.y) {
        is_filled
      } else {
        (old self).has(pixel)
      }
  }

  for x in max(shape.left + shift.x, 0)..min(shape.right() + shift.x, width) {
    invariant every pixel: Point {
      @flags[pixel.x * height + pixel.y]
        == if pixel.x < x and shape.covers(pixel.x - shift.x, pixel.y - shift.y) {
          is_filled
        } else {
          (old self).has(pixel)
        }
    }

    (top, bottom) = shape.rows_at(x - shift.x) else continue
    @paint_column(x, max(top + shift.y, 0), min(bottom + shift.y, height), is_filled)
  }
}

fn Pixels.paint_column(edit self, x: Int, top: Int, bottom: Int, is_filled: Bool) {
  require 0 <= x < width, 0 <= top, bottom <= height

  claim every pixel: Point {
    @has(pixel)
      == if pixel.x == x and top <= pixel.y < bottom { is_filled } else { (old self).has(pixel) }
  }

  for y in top..bottom { @flags[x * height + y] = is_filled }
}

fn pixel_row(level: F64) -> Int {
  claim every y in -far..far {
    if level >= F64(y) + 0.51 { y < result }
  }

  claim every y in -far..far {
    if level <= F64(y) + 0.49 { y >= result }
  }

  level.round().to_int_clamped(-far, far)
}

// One pixel of rock makes its whole cell solid, so that even the sliver left between two cuts stops
// a cloud.
pub fn Pixels.cells(self) -> Cells {
  claim every pixel: Point {
    if @has(pixel) { result.has(pixel.cell()) }
  }

  claim every cell: Cell {
    if result.has(cell) {
      any pixel: Point { @has(pixel) and pixel.cell() == cell }
    }
  }

  var cells = Cells()
  for x in 0..width {
    for y in 0..height {
      if @has(Point(x, y)) { cells.add(Point(x, y).cell()) }
    }
  }

  cells
}
