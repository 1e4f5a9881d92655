import ./grid { cell_count, every_cell }
import ./helpers { flow_over, paint }
import ./layers { pixels_of }
import ./spot { parts_per_pixel }
import ./vector { Vector }

test "the scene that's called a sealed hollow is one" {
  painting = Scene.hollow.painting()
  flow = flow_over(pixels_of(painting.rock).cells(), painting.arrows)
  middle = Point(640, 440).cell()
  expect flow.is_still(middle) and not flow.solid.has(middle)
  expect not flow.is_still(Point(1100, 440).cell())
}

test "the wind in the pass is at least twice as fast as it is before it" {
  painting = Scene.pass.painting()
  flow = flow_over(pixels_of(painting.rock).cells(), painting.arrows)
  expect flow.crossings(Point(560, 420).cell()).left
    > 2 * flow.crossings(Point(200, 440).cell()).left
    > 0
}

test "each scene keeps its calm pace, in pixels a frame" {
  (scene, average, fastest) = each(
    (Scene.pass, 0.57, 3.3),
    (Scene.hollow, 1.18, 9.9),
    (Scene.whirl, 1.2, 4.3),
    (Scene.gorge, 0.58, 4.5),
  )
  painting = scene.painting()
  flow = flow_over(pixels_of(painting.rock).cells(), painting.arrows)
  speeds = every_cell().map(cell => {
    sides = flow.crossings(cell)
    Vector(F64(sides.left + sides.right), F64(sides.top + sides.bottom)).length()
      / F64(2 * parts_per_pixel)
  })

  expect (speeds.sum() / F64(cell_count) - average).abs() < 0.03
  expect speeds.all(speed => speed < fastest * 1.1)
}

test "a scene is known in any light, but not once any tool has changed it" {
  (scene, tool) = (each(Scene.all), each(Tool.all))
  var painting = Painting { ..scene.painting(), light: :dusk }
  expect is_scene(painting)
  before = copy painting
  paint(edit painting, tool, [(0, 400), (400, 460)])
  expect is_scene(painting) == (painting == before)
}
