// Paints the rock. Each shape is opaque all over, and is laid over the clouds.
import browser
import ../rules/bounds { Bounds }
import ../rules/grain { roughness }
import ../rules/rock { Shape }
import ../rules/shift { Shift }
import ../rules/vector { Vector }
import ./colors { Color, Colors, Tones, css }
import ./pen { Pen, fill_outline, follow, wash }
import ./relief { Face, faces, skyline }

// A mountain fades out through this much haze below its foot. The haze isn't rock.
const haze_depth = 56

// A mountain has snow on this share of its height, if it's tall enough.
const snowy_share = 0.34
const least_snowy_height = 170.0

// A box round all that `draw_shape` may color, which takes in the haze and the dark rim of a cut.
pub fn reach(shape: Shape, shift: Shift) -> Bounds {
  near = shape.bounds().shifted(shift).widened(6)
  if shape.kind != :mountain { return near }
  Bounds { ..near.widened(haze_depth), top: near.top }
}

pub fn draw_shape(pen: Pen, shape: Shape, shift: Shift, colors: Colors) {
  pen.save()
  pen.translate(F64(shift.x), F64(shift.y))
  match shape.kind {
    :mountain => draw_mountain(pen, shape, shift, colors)
    :crag => draw_crag(pen, shape, colors)
    :cut => draw_cut(pen, shape, colors)
  }

  pen.restore()
}

fn draw_mountain(pen: Pen, shape: Shape, shift: Shift, colors: Colors) {
  ridge = skyline(shape)
  (top, foot) = shape.extent()
  relief = faces(ridge, foot)
  pen.save()
  draw_faces(pen, shape.outline(), relief, colors.rock)
  if foot - top >= least_snowy_height {
    draw_faces(pen, snowcap(ridge, top, (foot - top) * snowy_share), relief, colors.snow)
  }

  pen.restore()
  haze = colors.haze_at(foot + F64(shift.y))
  draw_haze_over(pen, shape, haze)
  draw_haze_below(pen, shape, foot, haze)
}

fn draw_haze_over(pen: Pen, shape: Shape, haze: Color) {
  (top, foot) = shape.extent()
  thickening = [0.0, 0.02, 0.07, 0.16, 0.3, 0.52, 0.8, 1.0]
  veil = wash(pen, top, foot, thickening.map(it => css(haze, opacity: it)))
  pen.fill_style = veil
  fill_outline(pen, shape.outline())

  // Without this, a dark fringe would show along the outline.
  pen.stroke_style = veil
  pen.stroke()
}

fn draw_haze_below(pen: Pen, shape: Shape, foot: F64, haze: Color) {
  (left, right, floor) = (F64(shape.left), F64(shape.right()), foot + F64(haze_depth))
  thinning = [1.0, 0.84, 0.5, 0.16, 0.0]
  pen.fill_style = wash(pen, foot, floor, thinning.map(it => css(haze, opacity: it)))
  fill_outline(pen, [
    Vector(left, foot - 1.0),
    Vector(right, foot - 1.0),
    Vector(right + F64(haze_depth), floor),
    Vector(left - F64(haze_depth), floor),
  ])
}

// All that's above a ragged snow line.
fn snowcap(ridge: [Vector], top: F64, depth: F64) -> List<Vector> {
  snow_line = ridge.map(it => Vector(it.x, top + depth * (1.0 + 0.6 * roughness(it.x / 20.0, 5.0))))
  snow_line + [Vector(ridge[ridge.size - 1].x, top - 1.0), Vector(ridge[0].x, top - 1.0)]
}

fn draw_crag(pen: Pen, shape: Shape, colors: Colors) {
  (top, foot) = shape.extent()
  draw_faces(pen, shape.outline(), faces(skyline(shape), foot), colors.rock)
  pen.fill_style = wash(pen, top, foot, [
    css(colors.snow.lit, opacity: 0.22),
    css(colors.rock.lit, opacity: 0.0),
    css(colors.rock.shaded, opacity: 0.7),
  ])
  fill_outline(pen, shape.outline())
}

// The rock that's left beside a cut is darkened, so that it seems to have some depth.
fn draw_cut(pen: Pen, shape: Shape, colors: Colors) {
  follow(pen, shape.outline())
  pen.global_composite_operation = :source_atop
  pen.stroke_style = css(colors.rock.shaded, opacity: 0.3)
  pen.line_width = 9
  pen.stroke()
  pen.global_composite_operation = :destination_out
  pen.fill_style = "black"
  pen.fill()
}

// This leaves the pen clipped to the outline.
fn draw_faces(pen: Pen, outline: [Vector], relief: [Face], tones: Tones) {
  pen.fill_style = css(tones.lit)
  fill_outline(pen, outline)
  pen.clip()
  for face in relief {
    pen.fill_style = css(if face.is_lit { tones.lit } else { tones.shaded }, opacity: face.opacity)
    fill_outline(pen, face.outline)
  }
}
