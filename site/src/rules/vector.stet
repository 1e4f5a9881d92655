// A place in the picture or a step across it, with y pointing down.
pub data Vector { x: F64 = 0.0, y: F64 = 0.0 }
pub Vector is vector

pub fn Vector.new(x: F64, y: F64) -> Vector { Vector { x, y } }

pub fn Vector.dot(self, other: Vector) -> F64 { @x * other.x + @y * other.y }
pub fn Vector.length(self) -> F64 { (@x * @x + @y * @y).sqrt() }

// The same direction at a length of 1. A vector of zero has no direction, and stays zero.
pub fn Vector.unit(self) -> Vector {
  if @length() == 0.0 { self } else { self / @length() }
}

// The line with its corners cut off, this many times over. Its ends stay where they are.
pub fn rounded(line: [Vector], times: Size) -> List<Vector> {
  if times == 0 or line.size < 3 { return line }
  var cut: List<Vector> = [line[0]]
  for at in 1..line.size - 1 {
    cut.push(line[at] * 0.75 + line[at - 1] * 0.25)
    cut.push(line[at] * 0.75 + line[at + 1] * 0.25)
  }

  cut.push(line[line.size - 1])
  rounded(cut, times - 1)
}
