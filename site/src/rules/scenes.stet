// Paintings to start from. They're made with the same tools that a person has.
import ./blend { Strength }
import ./painting { Brush, Light, Painting, Tool }
import ./point { Point }
import ./stroke { BrushSize, Stroke, stroke_through }
import ./vector { rounded }

pub table Scene | label: Str {
  blank         | "Empty sky"
  pass          | "The pass"
  hollow        | "Sealed hollow"
  whirl         | "Whirlwind"
  gorge         | "Ink gorge"
}

pub fn Scene.painting(self) -> Painting {
  match self {
    :blank => Painting.blank(:noon)
    :pass => the_pass()
    :hollow => sealed_hollow()
    :whirl => whirlwind()
    :gorge => ink_gorge()
  }
}

// Whether this is one of the scenes as it came, in any light.
pub fn is_scene(painting: Painting) -> Bool {
  Scene.all.any(scene => painting == Painting { ..scene.painting(), light: painting.light })
}

fn the_pass() -> Painting {
  painted(:dawn, [
    mountain(24, [(385, 270), (430, 212), (462, 250), (484, 238)]),
    mountain(48, [(700, 265), (755, 200), (790, 228), (890, 85), (965, 200), (1015, 168)]),
    mountain(90, [(370, 620), (415, 560), (450, 585), (540, 455), (625, 585), (680, 555)]),
    mountain(90, [(0, 590), (60, 525), (130, 625), (170, 610)]),
    mountain(70, [(1070, 690), (1180, 555), (1230, 605), (1279, 575)]),
    sweep(:cloud, 85, [(0, 400), (250, 450), (480, 380), (720, 450), (980, 510), (1279, 440)]),
    sweep(:cloud, 45, [(60, 430), (260, 480), (500, 380), (720, 440), (950, 490), (1200, 430)]),
    sweep(:cloud, 60, [(200, 560), (290, 620)]),
    sweep(:cloud, 70, [(760, 560), (900, 660), (1040, 590)]),
    sweep(:cloud, 28, [(500, 320), (620, 260), (720, 170), (780, 140)]),
    sweep(:cloud, 26, [(1040, 150), (1130, 220), (1279, 270)]),
    sweep(:cloud, 15, [(60, 215), (330, 190)]),
    wind(2, [(60, 410), (240, 460), (410, 405)]),
    wind(3, [(720, 440), (880, 530), (1040, 510), (1190, 440)]),
    wind(1, [(340, 130), (470, 135), (600, 100)]),
  ])
}

fn sealed_hollow() -> Painting {
  painted(:dusk, [
    mountain(30, [(960, 250), (1040, 150), (1085, 205), (1120, 185)]),
    sweep(:crags, 44, [(640, 330), (900, 330), (900, 590), (380, 590), (380, 330), (640, 330)]),
    sweep(:cloud, 50, [(520, 440), (760, 440)]),
    sweep(:cloud, 62, [(0, 430), (280, 400), (480, 200), (820, 210), (1000, 420), (1279, 430)]),
    sweep(:cloud, 66, [(0, 500), (260, 520), (440, 690), (840, 690), (1020, 520), (1279, 500)]),
    wind(4, [(50, 460), (270, 460)]),
  ])
}

fn whirlwind() -> Painting {
  painted(:moonlight, [
    mountain(46, [(630, 385), (700, 265), (742, 335), (770, 320)]),
    mountain(80, [(0, 560), (70, 490), (150, 610), (200, 590)]),
    sweep(:cloud, 60, [(0, 380), (350, 420), (600, 610), (1100, 590), (1150, 270), (850, 130)]),
    sweep(:cloud, 40, [(900, 160), (560, 140), (400, 400), (560, 540), (940, 540), (980, 330)]),
    wind(5, [(560, 570), (1040, 600), (1080, 230), (780, 150)]),
    wind(4, [(640, 150), (400, 220), (410, 480)]),
    wind(2, [(50, 370), (170, 370), (280, 440)]),
  ])
}

fn ink_gorge() -> Painting {
  painted(:ink, [
    mountain(26, [(470, 240), (520, 130), (555, 200), (590, 165), (620, 240)]),
    mountain(50, [(860, 270), (920, 120), (955, 170), (1020, 35), (1090, 190), (1150, 130)]),
    mountain(40, [(90, 440), (160, 300), (205, 380), (245, 345), (290, 440)]),
    mountain(80, [(640, 690), (720, 540), (755, 585), (830, 450), (900, 610), (960, 570)]),
    sweep(:cloud, 64, [(1279, 520), (1050, 480), (820, 390), (600, 470), (360, 630), (0, 600)]),
    sweep(:cloud, 44, [(1279, 430), (800, 420), (520, 390), (330, 300), (180, 230), (0, 290)]),
    wind(3, [(1220, 500), (1080, 490), (960, 440)]),
    wind(2, [(600, 480), (460, 610), (260, 610)]),
  ])
}

fn mountain(size: BrushSize, skyline: [(Int, Int)]) -> (Brush, Stroke) {
  (Brush { tool: :mountain, size }, stroke_through(skyline))
}

fn sweep(tool: Tool, size: BrushSize, bends: [(Int, Int)]) -> (Brush, Stroke) {
  (Brush { tool, size }, curve(bends))
}

fn wind(strength: Strength, bends: [(Int, Int)]) -> (Brush, Stroke) {
  (Brush { tool: :wind, strength }, curve(bends))
}

fn curve(bends: [(Int, Int)]) -> Stroke {
  line = rounded(bends.map(((x, y)) => Point(x, y).vector()), 3)
  stroke_through(line.map(Point.nearest).map(point => (Int(point.x), Int(point.y))))
}

fn painted(light: Light, strokes: [(Brush, Stroke)]) -> Painting {
  var painting = Painting.blank(light)
  for (brush, stroke) in strokes {
    painting.apply(brush, stroke) catch _ { panic("a scene is within a painting's limits") }
  }

  painting
}
