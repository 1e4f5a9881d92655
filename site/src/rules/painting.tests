import json
import ./helpers { paint }
import ./point { Point }

test "cloud is thickest under the brush, builds up, and is wiped away" {
  var painting = Painting.blank(:noon)
  paint(edit painting, :cloud, [(110, 50)], size: 30)
  expect [3, 4, 5, 6, 7].map(column => painting.cover.at(column, 2)) == [0, 45, 60, 45, 0]
  paint(edit painting, :cloud, [(110, 50)], size: 30)
  expect [3, 4, 5].map(column => painting.cover.at(column, 2)) == [0, 90, 100]
  paint(edit painting, :erase_cloud, [(110, 50)], size: 30)
  expect painting.cover.is_clear()
}

test "erasing wind removes the arrows that it touches, and nothing else" {
  var painting = Painting.blank(:noon)
  for tool in [Tool.mountain, Tool.cloud] { paint(edit painting, tool, [(200, 130)], size: 30) }
  paint(edit painting, :wind, [(100, 170), (300, 170)], strength: 7)
  before = copy painting
  paint(edit painting, :wind, [(100, 100), (300, 100)], strength: 7)
  paint(edit painting, :erase_wind, [(200, 125)], size: 30)
  expect painting == before and painting.arrows[0].strength == 7
}

test "a dot isn't an arrow" {
  var painting = Painting.blank(:noon)
  expect paint(edit painting, :wind, [(100, 100), (110, 100)]) fails Refusal.arrow_too_short
}

test "a full painting refuses more rock and more arrows" {
  var painting = Painting.blank(:noon)
  for x in 0..300 { paint(edit painting, :crags, [(x, 100)]) }
  for y in 0..40 { paint(edit painting, :wind, [(0, y), (50, y)]) }
  expect paint(edit painting, :mountain, [(5, 5)]) fails Refusal.too_much_rock
  expect paint(edit painting, :wind, [(5, 5), (99, 5)]) fails Refusal.too_many_arrows
}

test "a painting reads back as it was written" (light: Light, strokes: List<(Brush, Stroke)>) {
  var painting = Painting.blank(light)
  for (brush, stroke) in strokes {
    painting.apply(brush, stroke) catch _ {}
  }

  expect json.try_decode<Painting>(json.encode(painting)) == painting
}

type Laps = Int where 0 <= it <= 40

test "cloud is one coat at a stroke's end, however far it has come" (laps: Laps, end: Point) {
  middle = (end.x / 20 * 20 + 10, end.y / 20 * 20 + 10)
  corners = List.filled_by(laps + 1, lap => (lap % 2 * 1279, 360)) + [middle]
  var painting = Painting.blank(:noon)
  paint(edit painting, :cloud, corners, size: 30)
  expect 58 <= painting.cover.at(end.x / 20, end.y / 20) <= 60
}
