// The small soft pictures that clouds are made of.
import browser
import ../rules/grain { roughness }
import ../rules/vector { Vector }
import ./colors { Tones, mix }
import ./pen { Pen, sheet }

const puff_kinds = 7
const shades = 6
const side = 56
const flatness = 0.7
const toward_sun = Vector(-0.14, -0.26)

// One sheet, with a column for each kind of puff and a row for each shade.
pub type Puffs { pub readonly pictures: Pen }

pub fn Puffs.new(tones: Tones) -> Puffs {
  pen = sheet(puff_kinds * side, shades * side)
  for kind in 0..puff_kinds {
    for shade in 0..shades {
      bytes = puff(kind, F64(shade) / F64(shades - 1), tones)
      pen.put_image_data(ImageData(Uint8ClampedArray(bytes), side), kind * side, shade * side)
    }
  }

  Puffs { pictures: pen }
}

// `shade` is 0 in full sun, and 1 deep under a cloud.
pub fn Puffs.stamp(self, pen: Pen, look: Size, shade: F64, middle: Vector, radius: F64) {
  left = look % puff_kinds * side
  top = (shade * F64(shades)).to_int_clamped(0, shades - 1) * side
  size = Vector(2.0, 2.0 * flatness) * radius
  corner = middle - size / 2.0
  pen.draw_image(@pictures.canvas, left, top, side, side, corner.x, corner.y, size.x, size.y)
}

// Four bytes for each pixel. A pixel is lit if there's less cloud between it and the sun.
fn puff(kind: Int, shade: F64, tones: Tones) -> List<u8> {
  var bytes = List<u8>()
  for y in 0..side {
    for x in 0..side {
      place = (Vector(F64(x), F64(y)) + 0.5) / F64(side / 2) - 1.0
      here = density(kind, place)
      relief = 0.55 * (here - density(kind, place + toward_sun)) - 0.4 * place.y
      light = 1.0 - 0.9 * shade + relief
      color = mix(tones.shaded, tones.lit, light.clamp(0.0, 1.0))
      bytes.put_be32(u32(color * 256 + (eased(here) * 255.0).to_int_clamped(0, 255)))
    }
  }

  bytes
}

// This is 0 from a distance of 1 outward, so a puff stays within its radius.
fn density(kind: Int, place: Vector) -> F64 {
  lumps = 1.35 + 1.2 * roughness(place.x * 1.8 + F64(kind) * 9.0, place.y * 1.8)
  max(1.0 - place.length(), 0.0) * lumps
}

// Goes from 0 to 1 as `share` does, but starts and stops gently.
pub fn eased(share: F64) -> F64 {
  t = share.clamp(0.0, 1.0)
  t * t * (3.0 - 2.0 * t)
}
