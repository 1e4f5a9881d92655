// What lies behind the clouds: the sky, its sun or moon, and hills too far off to stop any wind.
import browser
import math { tau }
import ../rules/grain { roughness, scatter }
import ../rules/grid { height, width }
import ../rules/vector { Vector }
import ./colors { Color, Colors, css }
import ./pen { Pen, fill_outline, wash }

const sun = Vector(190.0, 165.0)
const sun_radius = 34.0
const glow_radius = 520.0

pub fn draw_backdrop(pen: Pen, colors: Colors) {
  pen.fill_style = wash(pen, 0.0, F64(height), colors.sky.map(color => css(color)))
  pen.fill_rect(0, 0, width, height)
  if colors.has_stars { draw_stars(pen, colors.sun) }
  draw_sun(pen, colors)
  for range in 0..3 {
    draw_far_hills(pen, colors.sky[3], 268.0 + F64(range) * 40.0)
  }
}

fn draw_stars(pen: Pen, color: Color) {
  for star in 0..260 {
    y = scatter(star, 1, 0.0, 420.0)
    pen.fill_style = css(color, opacity: scatter(star, 2, 0.3, 1.0) * (1.0 - y / 420.0))
    pen.begin_path()
    pen.arc(scatter(star, 0, 0.0, F64(width)), y, scatter(star, 3, 0.4, 1.2), 0, tau)
    pen.fill()
  }
}

fn draw_sun(pen: Pen, colors: Colors) {
  glow = pen.create_radial_gradient(sun.x, sun.y, 0, sun.x, sun.y, glow_radius)
  for stop in 0..=10 {
    out = F64(stop) / 10.0
    glow.add_color_stop(out, css(colors.cloud.lit, opacity: 0.55 * (1.0 - out).pow(4.0)))
  }

  pen.fill_style = glow
  pen.fill_rect(0, 0, width, height)
  pen.fill_style = css(colors.sun)
  pen.begin_path()
  pen.arc(sun.x, sun.y, sun_radius, 0, tau)
  pen.fill()
}

fn draw_far_hills(pen: Pen, color: Color, level: F64) {
  var outline: List<Vector> = [Vector(F64(width), F64(height)), Vector(0.0, F64(height))]
  for x in 0..=width by 4 {
    outline.push(Vector(F64(x), level + 70.0 * (roughness(F64(x) / 120.0, level).abs() - 0.4)))
  }

  pen.fill_style =
    wash(pen, level - 40.0, level + 90.0, [css(color, opacity: 0.5), css(color, opacity: 0.0)])
  fill_outline(pen, outline)
}
