// Paintings to start from. They're made with the same tools that a person has.
import ./blend { Strength }
import ./painting { Brush, Light, Painting, Tool }
import ./stroke { BrushSize, Stroke, stroke_through }

pub fn the_pass() -> Painting {
  painted(:dawn, [
    drag(:mountain, 24, [(385, 270), (430, 212), (462, 250), (484, 238)]),
    drag(:mountain, 52, [(700, 265), (755, 200), (790, 228), (890, 85), (965, 200), (1015, 168)]),
    drag(:mountain, 90, [(370, 600), (415, 540), (450, 565), (540, 432), (625, 565), (680, 535)]),
    drag(:mountain, 90, [(0, 590), (60, 525), (130, 625), (170, 610)]),
    drag(:mountain, 70, [(1070, 690), (1180, 555), (1230, 605), (1279, 575)]),
    drag(:cloud, 85, [(0, 400), (250, 440), (480, 385), (720, 450), (980, 500), (1279, 440)]),
    drag(:cloud, 45, [(60, 430), (260, 470), (500, 390), (720, 440), (950, 480), (1200, 430)]),
    drag(:cloud, 60, [(200, 560), (290, 620)]),
    drag(:cloud, 70, [(760, 560), (900, 640), (1040, 590)]),
    drag(:cloud, 32, [(500, 320), (620, 260), (720, 170), (800, 130)]),
    drag(:cloud, 30, [(1010, 130), (1130, 220), (1279, 270)]),
    drag(:cloud, 15, [(60, 215), (330, 190)]),
    wind(3, [(60, 400), (250, 420), (400, 390)]),
    wind(4, [(740, 450), (900, 510), (1060, 480), (1200, 430)]),
    wind(2, [(300, 120), (560, 100)]),
  ])
}

fn drag(tool: Tool, size: BrushSize, corners: [(Int, Int)]) -> (Brush, Stroke) {
  (Brush { tool, size }, stroke_through(corners))
}

fn wind(strength: Strength, corners: [(Int, Int)]) -> (Brush, Stroke) {
  (Brush { tool: :wind, strength }, stroke_through(corners))
}

fn painted(light: Light, strokes: [(Brush, Stroke)]) -> Painting {
  var painting = Painting.blank(light)
  for (brush, stroke) in strokes {
    painting.apply(brush, stroke) catch _ { panic("a scene is within a painting's limits") }
  }

  painting
}
