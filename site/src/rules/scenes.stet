// Paintings to start from. They're made with the same tools that a person has.
import ./painting { Brush, Light, Painting, Tool }
import ./stroke { BrushSize, Stroke, stroke_through }

pub fn the_pass() -> Painting {
  painted(:dawn, [
    drag(:mountain, 30, [(660, 280), (735, 190), (775, 222), (870, 85), (945, 195), (995, 160)]),
    drag(:mountain, 22, [(395, 240), (430, 190), (470, 245)]),
    drag(:mountain, 90, [(400, 545), (440, 490), (480, 520), (575, 395), (660, 520), (715, 485)]),
    drag(:mountain, 90, [(0, 560), (70, 490), (150, 590), (190, 575)]),
    drag(:mountain, 70, [(1080, 670), (1190, 545), (1235, 590), (1279, 560)]),
  ])
}

fn drag(tool: Tool, size: BrushSize, corners: [(Int, Int)]) -> (Brush, Stroke) {
  (Brush { tool, size }, stroke_through(corners))
}

fn painted(light: Light, strokes: [(Brush, Stroke)]) -> Painting {
  var painting = Painting.blank(light)
  for (brush, stroke) in strokes {
    painting.apply(brush, stroke) catch _ { panic("a scene is within a painting's limits") }
  }

  painting
}
