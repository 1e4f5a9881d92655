import ./rock { solid_cells }
import ./solver { solve }

test "the scene that's called a sealed hollow is one" {
  painting = Scene.hollow.painting()
  flow = solve(solid_cells(painting.rock.flat_map(stroke => stroke.shapes())), painting.arrows)
  middle = Point(640, 440).cell()
  expect flow.is_still(middle) and not flow.solid.has(middle)
  expect not flow.is_still(Point(1100, 440).cell())
}

test "the wind in the pass is at least twice as fast as it is before it" {
  painting = Scene.pass.painting()
  flow = solve(solid_cells(painting.rock.flat_map(stroke => stroke.shapes())), painting.arrows)
  expect flow.crossings(Point(560, 420).cell()).left
    > 2 * flow.crossings(Point(200, 440).cell()).left
    > 0
}
