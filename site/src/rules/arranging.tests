import json
import ./helpers { arrow, paint }
import ./layers { pixels_of }
import ./scenes { Scene }
import ./sky { Sky }

fn drag(edit painting: Painting, from: (Int, Int), to: (Int, Int)) {
  choice = choice_at(painting, Point(from.0, from.1)) else panic("there should be a piece here")
  var grip = Grip { choice, from: Point(from.0, from.1) }
  grip.follow(Vector(F64(to.0), F64(to.1)))
  if grip.by is some(by) { arrange(edit painting, choice, :move(by)) }
}

fn has_rock(painting: Painting, x: Int, y: Int) -> Bool {
  pixels_of(painting.rock).has(Point(x, y))
}

fn with_arrows(arrows: [Arrow]) -> Painting { Painting { ..Painting.blank(:noon), arrows } }

fn two_peaks(has_right: Bool = true) -> Painting {
  var painting = Painting.blank(:noon)
  paint(edit painting, :mountain, [(300, 400), (450, 200), (600, 400)], size: 60)
  if has_right {
    paint(edit painting, :mountain, [(850, 400), (1000, 200), (1150, 400)], size: 60)
  }

  paint(edit painting, :carve, [(450, 420), (1000, 420)], size: 20)
  painting
}

test "a press chooses the nearest arrow within 12 pixels, and the latest on a tie" {
  var painting = with_arrows([arrow((100, 100), (400, 100)), arrow((100, 120), (400, 120))])
  paint(edit painting, :crags, [(200, 130)], size: 60)
  expect [87, 88, 109, 110, 132, 133].map(y => choice_at(painting, Point(211, y)))
    == [:rock(0), :arrow(0), :arrow(0), :arrow(1), :arrow(1), :rock(0)]
  expect [412, 413].map(x => choice_at(painting, Point(x, 100))) == [:arrow(0), none]
}

test "a piece follows once the pointer has gone 4 pixels, and then even if it comes back" {
  var grip = Grip { choice: :rock(0), from: Point(100, 100) }
  for (x, y, by) in [
    (103.0, 102.0, none),
    (96.0, 100.0, some(Shift(-4, 0))),
    (101.4, 99.6, some(Shift(1, 0))),
    (-500.0, 9000.0, some(Shift(-100, 619))),
  ] {
    grip.follow(Vector(x, y))
    expect grip.by == by
  }
}

test "an arrow stops at an edge, and slides along it" {
  var painting = with_arrows([arrow((100, 360), (400, 360))])
  drag(edit painting, (250, 365), (20, 100))
  expect painting.arrows == [arrow((0, 95), (300, 95))]
  drag(edit painting, (150, 105), (170, 900))
  expect painting.arrows == [arrow((20, 719), (320, 719))]
  arrange(edit painting, :arrow(0), :set_strength(8))
  arrange(edit painting, :arrow(0), :reverse)
  expect painting.arrows == [arrow((320, 719), (20, 719), strength: 8)]
}

test "the tallest mountain of the pass moves pixel for pixel, and nothing else does" {
  before = Scene.pass.painting()
  expect choice_at(before, Point(150, 60)) is none and choice_at(before, Point(890, 385)) is none
  var painting = copy before
  drag(edit painting, (890, 250), (892, 250))
  expect painting == before
  drag(edit painting, (890, 250), (993, 213))
  expect not has_rock(painting, 700, 330) and has_rock(painting, 993, 80)
  (was, now) = (pixels_of(before.rock[1..2]), pixels_of(painting.rock[1..2]))
  for x in 0..width - 103 {
    for y in 37..height {
      expect was.has(Point(x, y)) == now.has(Point(x + 103, y - 37))
    }
  }

  painting.rock[1] = before.rock[1]
  expect painting == before
}

test "rock that hangs over any edge is saved whole, and comes back as it was" {
  edge = each((1270, 250), (0, 250), (890, 0), (1279, 719))
  var painting = Scene.pass.painting()
  drag(edit painting, (890, 250), edge)
  painting = json.decode<Painting>(json.encode(painting))
  arrange(edit painting, :rock(1), :move(Shift(890 - edge.0, 250 - edge.1)))
  expect painting == Scene.pass.painting()
}

test "a peak takes its tunnel along, and the other shows through it" {
  var painting = two_peaks()
  expect not has_rock(painting, 500, 420)
  drag(edit painting, (1000, 300), (450, 360))
  expect [Point(400, 480), Point(500, 420), Point(950, 420), Point(450, 300)].map(
    pixel => choice_at(painting, pixel)
  ) == [:rock(0), :rock(1), none, :rock(1)]

  before = copy painting
  arrange(edit painting, :rock(1), :send(:back))
  expect choice_at(painting, Point(450, 300)) == :rock(0) and has_rock(painting, 500, 420)
  expect pixels_of(painting.rock) == pixels_of(before.rock)
  wind = [arrow((50, 300), (250, 300))]
  expect Sky.over(painting.rock, wind) == Sky.over(before.rock, wind)

  arrange(edit painting, :rock(0), :remove)
  expect has_rock(painting, 450, 300) and not has_rock(painting, 400, 480)
}

test "a crag that's moved onto an old cut is whole, and takes a new hole away with it" {
  var painting = two_peaks(has_right: false)
  mountain = pixels_of(painting.rock)
  paint(edit painting, :crags, [(950, 150)], size: 40)
  drag(edit painting, (950, 150), (950, 420))
  expect has_rock(painting, 950, 420) and has_rock(painting, 950, 410)
  paint(edit painting, :carve, [(950, 410)], size: 15)
  drag(edit painting, (950, 436), (650, 136))
  expect has_rock(painting, 650, 136) and not has_rock(painting, 650, 110)
  arrange(edit painting, :rock(2), :remove)
  expect pixels_of(painting.rock) == mountain
}

test "a ring stays sealed when it's moved, and an arrow that's moved into it blows only there" {
  is_ring_moved = each(true, false)
  var painting = Scene.hollow.painting()
  if is_ring_moved {
    drag(edit painting, (640, 570), (677, 591))
  } else {
    drag(edit painting, (150, 460), (640, 450))
  }

  marks = Sky.over(painting.rock, painting.arrows).marks
  inside = marks.filter(it => (it.home().vector() - Vector(650.0, 450.0)).length() < 50.0)
  outside = marks.filter(it => not 340.0 < it.home().vector().x < 980.0)
  expect inside.size > 10 and inside.all(mark => mark.is_at_rest() == is_ring_moved)
  expect outside.any(mark => not mark.is_at_rest()) == is_ring_moved
  if not is_ring_moved {
    expect inside.all(mark => mark.track.spots[0].x < mark.home().x)
  }
}
