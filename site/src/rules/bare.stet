// What the bare pixels lead to. This goes by the rock as it's seen, and not by its cells.
import ./grid { Cells }
import ./point { Point }
import ./rock { Pixels }

// Whether there's rock at every step across the hollow's border.
pub spec fn is_walled(hollow: Set<Point>, rock: Pixels) -> Bool {
  every a: Point {
    every b: Point {
      if are_touching(a, b) and hollow.has(a) and not hollow.has(b) { rock.has(a) or rock.has(b) }
    }
  }
}

spec fn are_touching(a: Point, b: Point) -> Bool { (a.x - b.x).abs() + (a.y - b.y).abs() == 1 }

// Whether no wall stands between two pixels.
pub spec fn are_joined(a: Point, b: Point, rock: Pixels) -> Bool {
  every hollow: Set<Point> {
    if is_walled(hollow, rock) { hollow.has(a) == hollow.has(b) }
  }
}

// Whether a pixel is bare, and isn't shut in a pocket that's too small to hold an open cell.
pub spec fn is_in_air(pixel: Point, rock: Pixels, solid: Cells) -> Bool {
  not rock.has(pixel)
    and any open: Point { not solid.has(open.cell()) and are_joined(pixel, open, rock) }
}

// Whether this is the first of the points that's in the air.
pub spec fn is_first_in_air(points: [Point], index: Int, rock: Pixels, solid: Cells) -> Bool {
  0 <= index < points.size
    and is_in_air(points[index], rock, solid)
    and every earlier in 0..index { not is_in_air(points[earlier], rock, solid) }
}
