// Turns painted outlines into the cells that stop the wind.
import json { Json }
import ./grid { Cell, Cells, cell_size, height, width }

// The distance between two ribs of a shape.
pub const rib_spacing = 4

pub data Rib { top: F64, bottom: F64 }
Rib is vector

// A cut takes rock away.
pub type RockKind = mountain | crag | cut
pub RockKind is Json

// An outline, as a row of upright ribs that starts at `left`. The page draws these same outlines,
// so what's seen as rock is what the wind treats as rock.
pub data Shape { kind: RockKind, left: Int, ribs: List<Rib> }

pub fn Shape.rib_x(self, index: Int) -> Int { @left + index * rib_spacing }
pub fn Shape.right(self) -> Int { @rib_x(@ribs.size - 1) }

// What the shape covers in a column of pixels, or none if the column is beside it.
pub fn Shape.rib_at(self, x: Int) -> Rib? {
  if not @left <= x < @right() { return none }
  index = (x - @left) / rib_spacing
  share = (F64(x - @rib_x(index)) + 0.5) / F64(rib_spacing)
  @ribs[index] + (@ribs[index + 1] - @ribs[index]) * share
}

// Whether each pixel is rock, a column of pixels at a time.
type Pixels = List<Bool> where it.size == width * height

// The cells that hold any rock once the shapes have been painted in order.
pub fn solid_cells(shapes: [Shape]) -> Cells {
  var pixels: Pixels = List.filled(width * height, false)
  for shape in shapes { paint(edit pixels, shape) }
  cells_holding(pixels)
}

fn paint(edit pixels: [Bool], shape: Shape) {
  for x in max(shape.left, 0)..min(shape.right(), width) {
    rib = shape.rib_at(x) else continue
    for y in pixel_row(rib.top)..pixel_row(rib.bottom) {
      pixels[x * height + y] = shape.kind != :cut
    }
  }
}

fn pixel_row(y: F64) -> Int { y.round().to_int_clamped(0, height) }

// One pixel of rock makes its whole cell solid, so that even the sliver left between two cuts stops
// a cloud.
fn cells_holding(pixels: Pixels) -> Cells {
  claim every x in 0..width {
    every y in 0..height {
      if pixels[x * height + y] { result.has(Cell(x / cell_size, y / cell_size)) }
    }
  }

  var cells = Cells()
  for x in 0..width {
    for y in 0..height {
      if pixels[x * height + y] { cells.add(Cell(x / cell_size, y / cell_size)) }
    }
  }

  cells
}
