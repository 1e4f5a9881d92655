// Draws rock that has been arranged, where a hole may cut only some of what's under it.
import browser
import ../rules/bounds { Bounds, bounds_around, whole_picture }
import ../rules/grid { width }
import ../rules/layers { LayerStroke, layers_of }
import ../rules/piece { Grown, Piece }
import ../rules/shift { Shift }
import ./colors { Colors }
import ./mountains { draw_shape, reach }
import ./pen { Pen, sheet }

// A sheet that starts on a multiple of this lines up with the canvas's pixels at every resolution,
// and with the pattern that dithers a gradient. So rock has the same colors on either.
const tile = 16

// The pieces go from back to front, and `pen` has nothing on it yet.
pub fn draw_pieces(pen: Pen, pieces: [Piece], grown: Grown, colors: Colors) {
  for number, layer in layers_of(pieces) {
    seen = reach_of(layer, grown).overlap(whole_picture) else continue
    if number == 0 or layer.all(stroke => not stroke.is_cut) {
      draw_layer(pen, layer, grown, seen, colors)
    } else {
      Cutout(layer, grown, seen, pen.canvas.width, colors).draw(pen, Shift {})
    }
  }
}

// All that a layer's rock and haze may color.
pub fn reach_of(layer: [LayerStroke], grown: Grown) -> Bounds {
  bodies = layer.filter(stroke => not stroke.is_cut)
  bounds_around(
    bodies.flat_map(it => grown[it.laid.index].map(shape => reach(shape, it.laid.shift)))
  )
}

fn draw_layer(pen: Pen, layer: [LayerStroke], grown: Grown, within: Bounds, colors: Colors) {
  for stroke in layer {
    for shape in grown[stroke.laid.index] {
      if reach(shape, stroke.laid.shift).overlap(within) is none { continue }
      draw_shape(pen, shape, stroke.laid.shift, colors)
    }
  }
}

// Part of a layer, on a sheet of its own.
pub type Cutout { pub readonly pen: Pen, bounds: Bounds }

pub fn Cutout.new(
  layer: [LayerStroke],
  grown: Grown,
  within: Bounds,
  resolution: Int,
  colors: Colors,
) -> Cutout {
  bounds = Bounds {
    left: within.left.floor_div(tile) * tile,
    top: within.top.floor_div(tile) * tile,
    right: within.right.ceil_div(tile) * tile,
    bottom: within.bottom.ceil_div(tile) * tile,
  }

  pen = sheet(bounds.across() * resolution / width, bounds.down() * resolution / width)
  pen.scale(F64(resolution) / F64(width), F64(resolution) / F64(width))
  pen.translate(F64(-bounds.left), F64(-bounds.top))
  draw_layer(pen, layer, grown, bounds, colors)
  Cutout { pen, bounds }
}

pub fn Cutout.draw(self, pen: Pen, by: Shift) {
  at = @bounds.shifted(by)
  pen.draw_image(@pen.canvas, F64(at.left), F64(at.top), F64(at.across()), F64(at.down()))
}
