// Turns painted outlines into the cells that stop the wind.
import json { Json }
import ./grid { Cell, Cells, height, width }
import ./point { Point }
import ./vector { Vector }

// The distance between two ribs of a shape.
pub const rib_spacing = 4

pub data Rib { top: F64, bottom: F64 }

// A cut takes rock away.
pub type RockKind = mountain | crag | cut
pub RockKind is Json

// An outline, as a row of upright ribs that starts at `left`. The page draws these same outlines,
// so what's seen as rock is what the wind treats as rock.
pub data Shape { kind: RockKind, left: Int, ribs: List<Rib> }

pub fn Shape.rib_x(self, index: Int) -> Int { @left + index * rib_spacing }
pub fn Shape.right(self) -> Int { @rib_x(@ribs.size - 1) }

// The polygon that the page fills. It goes along the ribs' tops, and back along their bottoms.
pub fn Shape.outline(self) -> List<Vector> {
  claim result.size == 2 * @ribs.size
  claim every index, rib in @ribs {
    identical(result[index], Vector(F64(@rib_x(index)), rib.top))
      and identical(result[result.size - 1 - index], Vector(F64(@rib_x(index)), rib.bottom))
  }

  List.filled_by(2 * @ribs.size, at => {
    index = min(at, 2 * @ribs.size - 1 - at)
    rib = @ribs[index]
    Vector(F64(@rib_x(index)), if at == index { rib.top } else { rib.bottom })
  })
}

// What the shape covers in the middle of a column of pixels, or none if the column is beside it.
pub fn Shape.rib_at(self, x: Int) -> Rib? {
  claim (result is not none) == (@left <= x < @right())

  // It ends on the straight edges that join the ribs on either side.
  claim if result is some(rib) {
    (index, step) = ((x - @left) / rib_spacing, (x - @left) % rib_spacing)
    is_on_edge(rib.top, @ribs[index].top, @ribs[index + 1].top, step)
      and is_on_edge(rib.bottom, @ribs[index].bottom, @ribs[index + 1].bottom, step)
  }

  if not @left <= x < @right() { return none }
  (index, step) = ((x - @left) / rib_spacing, (x - @left) % rib_spacing)
  (from, to) = (@ribs[index], @ribs[index + 1])
  Rib { top: along_edge(from.top, to.top, step), bottom: along_edge(from.bottom, to.bottom, step) }
}

fn along_edge(from: F64, to: F64, step: Int) -> F64 {
  require 0 <= step < rib_spacing
  claim is_on_edge(result, from, to, step)

  from + (to - from) * ((F64(step) + 0.5) / F64(rib_spacing))
}

// Floats round, so this is only asked of an edge that's anywhere near the picture.
spec fn is_on_edge(level: F64, from: F64, to: F64, step: Int) -> Bool {
  require 0 <= step < rib_spacing

  (past, left) = (F64(step) + 0.5, F64(rib_spacing - step) - 0.5)
  if from.abs() < 1e6 and to.abs() < 1e6 {
    (level * F64(rib_spacing) - from * left - to * past).abs() < 0.001
  }
}

// Whether the middle of a pixel is inside the outline, to within a hundredth of a pixel.
pub spec fn Shape.covers(self, pixel: Point) -> Bool {
  claim if @rib_at(pixel.x) is some(rib) {
    (if rib.top <= F64(pixel.y) + 0.49 and rib.bottom >= F64(pixel.y) + 0.51 { result })
      and (if rib.top >= F64(pixel.y) + 0.51 or rib.bottom <= F64(pixel.y) + 0.49 { not result })
  }

  @rib_at(pixel.x) is some(rib) and pixel_row(rib.top) <= pixel.y < pixel_row(rib.bottom)
}

// A pixel is rock if the last shape to cover it isn't a cut.
pub spec fn is_rock(shapes: [Shape], pixel: Point) -> Bool {
  last = shapes.last() else return false
  if last.covers(pixel) { last.kind != :cut } else { is_rock(shapes[..shapes.size - 1], pixel) }
}

// The pixels that are rock.
pub type Pixels { flags: List<Bool> }
  claim @flags.size == width * height

// Paints the shapes in order.
pub fn Pixels.new(shapes: [Shape]) -> Pixels {
  claim every pixel: Point { result.has(pixel) == is_rock(shapes, pixel) }

  var pixels = Pixels { flags: List.filled(width * height, false) }
  for shape in shapes { pixels.paint(shape) }
  pixels
}

pub fn Pixels.has(self, pixel: Point) -> Bool { @flags[pixel.x * height + pixel.y] }

pub fn Pixels.add(edit self, pixel: Point) { @flags[pixel.x * height + pixel.y] = true }

fn Pixels.paint(edit self, shape: Shape) {
  claim every pixel: Point {
    @has(pixel) == if shape.covers(pixel) { shape.kind != :cut } else { (old self).has(pixel) }
  }

  for x in max(shape.left, 0)..min(shape.right(), width) {
    invariant @flags.size == width * height
    invariant every pixel: Point {
      @flags[pixel.x * height + pixel.y]
        == if pixel.x < x and shape.covers(pixel) {
          shape.kind != :cut
        } else {
          (old self).has(pixel)
        }
    }

    rib = shape.rib_at(x) else continue
    @paint_column(x, pixel_row(rib.top), pixel_row(rib.bottom), shape.kind != :cut)
  }
}

fn Pixels.paint_column(edit self, x: Int, top: Int, bottom: Int, is_filled: Bool) {
  require 0 <= x < width, 0 <= top, bottom <= height

  claim every pixel: Point {
    @has(pixel)
      == if pixel.x == x and top <= pixel.y < bottom { is_filled } else { (old self).has(pixel) }
  }

  for y in top..bottom { @flags[x * height + y] = is_filled }
}

fn pixel_row(level: F64) -> Int {
  claim every y in 0..height {
    if level >= F64(y) + 0.51 { y < result }
  }

  claim every y in 0..height {
    if level <= F64(y) + 0.49 { y >= result }
  }

  level.round().to_int_clamped(0, height)
}

// One pixel of rock makes its whole cell solid, so that even the sliver left between two cuts stops
// a cloud.
pub fn Pixels.cells(self) -> Cells {
  claim every pixel: Point {
    if @has(pixel) { result.has(pixel.cell()) }
  }

  claim every cell: Cell {
    if result.has(cell) {
      any pixel: Point { @has(pixel) and pixel.cell() == cell }
    }
  }

  var cells = Cells()
  for x in 0..width {
    for y in 0..height {
      if @has(Point(x, y)) { cells.add(Point(x, y).cell()) }
    }
  }

  cells
}
