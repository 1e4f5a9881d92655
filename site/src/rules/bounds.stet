import ./grid { height, width }
import ./shift { Shift }

// A box of pixels, which may reach beyond the picture. It stops short of `right` and `bottom`.
pub data Bounds { left: Int, top: Int, right: Int, bottom: Int }

pub const whole_picture = Bounds { left: 0, top: 0, right: width, bottom: height }

pub fn Bounds.across(self) -> Int { @right - @left }
pub fn Bounds.down(self) -> Int { @bottom - @top }

pub fn Bounds.shifted(self, by: Shift) -> Bounds {
  Bounds { left: @left + by.x, top: @top + by.y, right: @right + by.x, bottom: @bottom + by.y }
}

pub fn Bounds.widened(self, by: Int) -> Bounds {
  Bounds { left: @left - by, top: @top - by, right: @right + by, bottom: @bottom + by }
}

pub fn Bounds.overlap(self, other: Bounds) -> Bounds? {
  (left, top) = (max(@left, other.left), max(@top, other.top))
  (right, bottom) = (min(@right, other.right), min(@bottom, other.bottom))
  if left < right and top < bottom { Bounds { left, top, right, bottom } } else { none }
}

pub fn bounds_around(parts: [Bounds]) -> Bounds {
  var all = parts[0]
  for part in parts {
    all = Bounds {
      left: min(all.left, part.left),
      top: min(all.top, part.top),
      right: max(all.right, part.right),
      bottom: max(all.bottom, part.bottom),
    }
  }

  all
}
