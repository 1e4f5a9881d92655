// Everything that moves: a mark for each patch of open air, with its path through the whole loop.
// The sky doesn't depend on where the clouds are. They only say how thickly each mark is drawn.
import ./air { is_sealed }
import ./arrow { Arrow, Gust, gusts_of }
import ./bare { a_walled_hollow_is_sealed, is_first_in_air, is_walled, open_cells }
import ./cover { Cover, Thickness, patch_columns, patch_rows, patch_size }
import ./cycle { Cycle, Frame, advance, neighbors_are_out_of_step, phase_at, there_is_no_seam }
import ./flow { Flow }
import ./grain { scatter }
import ./grid { Cell, Cells, every_cell }
import ./layers { pixels_of }
import ./nook { Nooks }
import ./piece { is_rock }
import ./point { Point }
import ./room { most_room, room_at }
import ./solver { a_hollow_feels_only_its_own_arrows, gusts_in, is_solution, solve, starts_in }
import ./spot { Spot, agree_in, is_between, is_clear_between }
import ./terrain { RockStroke }
import ./track { Track, a_track_feels_only_its_hollow, avoids_rock }

// Marks are also kept this many patches beyond each edge, so that cloud blows in from outside.
const margin = 4
const lattice_columns = patch_columns + 2 * margin
const lattice_size = lattice_columns * (patch_rows + 2 * margin)

type MarkId = Int where 0 <= it < lattice_size

// `room` is the largest radius at which the mark never shows through a wall.
pub data Mark { id: MarkId, track: Track, room: Int }

pub fn Mark.cycle(self) -> Cycle {
  Cycle { life: @track.life, phase: phase_at(u8(@id % lattice_columns), u8(@id / lattice_columns)) }
}

pub fn Mark.spot(self, frame: Frame) -> Spot { @track.spots[@cycle().age(frame)] }
pub fn Mark.home(self) -> Spot { @track.spots[@track.life / 2] }

pub fn Mark.is_at_rest(self) -> Bool {
  @track.spots[0] == @home() and @track.spots[@track.life - 1] == @home()
}

pub fn Mark.patch(self) -> (Int, Int) { patch_of(@id) }

pub fn Mark.thickness(self, cover: Cover) -> Thickness {
  (column, row) = @patch()
  cover.at(column, row)
}

fn patch_of(id: MarkId) -> (Int, Int) {
  (id % lattice_columns - margin, id / lattice_columns - margin)
}

// There's a gust for each of the painting's arrows that isn't buried in rock.
pub type Sky {
  pub readonly solid: Cells,
  pub readonly gusts: List<Gust>,
  pub readonly marks: List<Mark>,
}
  claim every mark in @marks { avoids_rock(mark.track.spots, @solid) }

pub fn Sky.empty() -> Sky { Sky { solid: Cells(), gusts: [], marks: [] } }

// The sky of a painting. This is how the page makes every sky that it draws.
pub fn Sky.over(rock: [RockStroke], arrows: [Arrow]) -> Sky {
  // A cell is solid just if the strokes leave some rock in it.
  claim every pixel: Point {
    if is_rock(rock, pixel) { result.solid.has(pixel.cell()) }
  }

  claim every cell: Cell {
    if result.solid.has(cell) {
      any pixel: Point { is_rock(rock, pixel) and pixel.cell() == cell }
    }
  }

  claim result.gusts == gusts_of(arrows, pixels_of(rock), result.solid)
  claim every mark in result.marks { rests_if_sheltered(mark, result.solid, result.gusts) }
  claim result.is_blown_by(result.gusts) and result.has_every_mark()

  pixels = pixels_of(rock)
  solid = pixels.cells()
  Sky(solid, Nooks(pixels, solid), gusts_of(arrows, pixels, solid))
}

pub fn Sky.new(solid: Cells, nooks: Nooks, gusts: [Gust]) -> Sky {
  require every gust in gusts { not solid.has(gust.source) }

  claim identical(result.solid, solid) and identical(result.gusts, gusts)
  claim every mark in result.marks { rests_if_sheltered(mark, solid, gusts) }
  claim result.is_blown_by(gusts) and result.has_every_mark()

  flow = solve(solid, gusts)
  rooms = every_cell().map(cell => room_at(cell, solid, nooks))
  var marks = List<Mark>()
  for id in 0..lattice_size {
    invariant every mark in marks { rides(mark, flow) }
    invariant every done in 0..id { is_marked(done, marks, solid) }

    home = home_of(id)
    if solid.has(home.cell()) { continue }
    track = Track.through(home, flow)
    marks.push(Mark { id, room: least_room(track, rooms), track })
  }

  Sky { solid, gusts, marks }
}

// No patch is left without its mark, unless that mark's home is in rock.
pub spec fn Sky.has_every_mark(self) -> Bool {
  every id in 0..lattice_size { is_marked(id, @marks, @solid) }
}

spec fn is_marked(id: MarkId, marks: [Mark], solid: Cells) -> Bool {
  solid.has(home_of(id).cell())
    or any mark in marks { mark.id == id and mark.home() == home_of(id) }
}

// Whether every mark is carried by the wind that's solved for these arrows.
pub spec fn Sky.is_blown_by(self, gusts: [Gust]) -> Bool {
  any flow: Flow {
    is_solution(flow, @solid, gusts) and every mark in @marks { rides(mark, flow) }
  }
}

spec fn rides(mark: Mark, flow: Flow) -> Bool {
  // The bounds are far beyond the picture, and only show that a step can't overflow.
  home = mark.home()
  not flow.solid.has(home.cell())
    and home.x.abs() < 1 << 30
    and home.y.abs() < 1 << 30
    and Track.through(home, flow) returns _
    and identical(mark.track, Track.through(home, flow))
}

// A mark never moves if its home is in a sealed hollow in which no arrow starts.
pub spec fn rests_if_sheltered(mark: Mark, solid: Cells, gusts: [Gust]) -> Bool {
  every hollow: Cells {
    if is_sealed(hollow, solid)
        and not starts_in(hollow, gusts)
        and hollow.has(mark.home().cell()) {
      every spot in mark.track.spots { spot == mark.home() }
    }
  }
}

// Somewhere in the mark's patch, so that the lattice doesn't show.
fn home_of(id: MarkId) -> Spot {
  across = scatter(id, 0, 0.0, F64(patch_size)).to_int_clamped(0, patch_size - 1)
  down = scatter(id, 1, 0.0, F64(patch_size)).to_int_clamped(0, patch_size - 1)
  (column, row) = patch_of(id)
  Spot.at_pixel(column * patch_size + across, row * patch_size + down)
}

fn least_room(track: Track, rooms: [Int]) -> Int {
  var least = most_room
  for spot in track.spots { least = min(least, rooms[spot.cell().number()]) }
  least
}

// From any frame to the next, a mark either moves through open air or is renewed unseen.
pub proof fn no_mark_travels_through_rock(sky: Sky, index: Size, frame: Frame) {
  require index < sky.marks.size

  spec mark = sky.marks[index]
  spec next = advance(frame, 1)
  claim is_clear_between(mark.spot(frame), mark.spot(next), sky.solid)
    or (mark.cycle().presence(frame) == 0 and mark.cycle().presence(next) == 0)

  there_is_no_seam(mark.cycle(), frame)
}

// The same of the rock that's painted: a mark that shows never touches a pixel of it.
pub proof fn no_mark_touches_painted_rock(
  rock: [RockStroke],
  arrows: [Arrow],
  index: Size,
  frame: Frame,
  pixel: Point,
  spot: Spot,
) {
  require index < Sky.over(rock, arrows).marks.size, is_rock(rock, pixel), spot.is_in(pixel)

  spec mark = Sky.over(rock, arrows).marks[index]
  spec next = advance(frame, 1)
  claim not is_between(spot, mark.spot(frame), mark.spot(next))
    or (mark.cycle().presence(frame) == 0 and mark.cycle().presence(next) == 0)

  no_mark_travels_through_rock(Sky.over(rock, arrows), index, frame)
}

// Behind a wall of painted rock, no mark moves unless an arrow first touches the air in there.
pub proof fn no_wind_crosses_painted_rock(
  rock: [RockStroke],
  arrows: [Arrow],
  hollow: Set<Point>,
  pixel: Point,
  index: Size,
) {
  spec (sky, pixels) = (Sky.over(rock, arrows), pixels_of(rock))

  require is_walled(hollow, pixels), hollow.has(pixel)
  require index < sky.marks.size, sky.marks[index].home().cell() == pixel.cell()
  require every arrow in arrows {
    every at, point in arrow.points {
      if is_first_in_air(arrow.points, at, pixels, sky.solid) { not hollow.has(point) }
    }
  }

  claim every spot in sky.marks[index].track.spots { spot == sky.marks[index].home() }

  a_walled_hollow_is_sealed(hollow, pixels, sky.solid)
  prove not starts_in(open_cells(hollow, sky.solid), sky.gusts)
}

// Whatever is drawn or erased outside a sealed hollow, each mark inside it keeps its very track.
pub proof fn marks_in_a_hollow_feel_only_its_arrows(
  hollow: Cells,
  sky: Sky,
  gusts: [Gust],
  other_sky: Sky,
  other_gusts: [Gust],
) {
  require sky.is_blown_by(gusts), other_sky.is_blown_by(other_gusts)
  require identical(sky.solid, other_sky.solid), is_sealed(hollow, sky.solid)
  require gusts_in(hollow, gusts) == gusts_in(hollow, other_gusts)

  claim every mark in sky.marks {
    every other in other_sky.marks {
      if mark.home() == other.home() and hollow.has(mark.home().cell()) {
        identical(mark.track, other.track)
      }
    }
  }

  prove every a: Flow {
    every b: Flow {
      if is_solution(a, sky.solid, gusts) and is_solution(b, sky.solid, other_gusts) {
        agree_in(hollow, a, b)
      }
    }
  } by {
    a_hollow_feels_only_its_own_arrows(hollow, sky.solid, gusts, a, other_gusts, b)
  }

  prove every a: Flow {
    every b: Flow {
      every mark in sky.marks {
        every other in other_sky.marks {
          if agree_in(hollow, a, b)
              and rides(mark, a)
              and rides(other, b)
              and mark.home() == other.home()
              and hollow.has(mark.home().cell()) {
            identical(mark.track, other.track)
          }
        }
      }
    }
  } by {
    a_track_feels_only_its_hollow(mark.home(), hollow, a, b)
  }
}

// Here `b` is the mark to the right of `a`, or the one below it.
pub proof fn neighbors_are_never_the_same_age(a: Mark, b: Mark, frame: Frame) {
  require a.track.life == b.track.life
  require b.patch() == (a.patch().0 + 1, a.patch().1) or b.patch() == (a.patch().0, a.patch().1 + 1)

  claim a.cycle().age(frame) != b.cycle().age(frame)

  neighbors_are_out_of_step(
    a.track.life,
    u8(a.id % lattice_columns),
    u8(a.id / lattice_columns),
    frame,
  )
}
