// The loop's clock. Time is a whole number of frames, so nothing can drift from one lap to the
// next.

pub const frame_count = 240
pub const frames_per_second = 30

pub type Frame = Int where 0 <= it < frame_count

pub fn advance(frame: Frame, count: u32) -> Frame { (frame + count) % frame_count }

// How many frames a mark lasts before it's renewed. A whole number of lives fill the loop.
pub const shortest_life = 30
pub const lives: [Life] = [240, 120, 80, 60, 48, 40, shortest_life]
pub type Life = Int where it is 240 | 120 | 80 | 60 | 48 | 40 | 30

// `phase` is how far through its life a mark is at the first frame, out of `frame_count`.
pub data Cycle { life: Life, phase: Frame }

// The phase for a place in a lattice of marks. These two strides scatter the phases evenly over
// every small patch, so that a cloud doesn't pulse.
pub fn phase_at(column: u8, row: u8) -> Frame { (Int(column) * 181 + Int(row) * 137) % frame_count }

pub fn Cycle.age(self, frame: Frame) -> Size {
  claim result < @life

  (frame + @head_start()) % @life
}

// Which of its lives a mark is in. It looks different in each, so nothing repeats within the loop.
pub fn Cycle.generation(self, frame: Frame) -> Size {
  (frame + @head_start()) % frame_count / @life
}

fn Cycle.head_start(self) -> Size { @phase * @life / frame_count }

// How much of a mark shows, in thousandths. It fades in from nothing, and out to nothing.
pub fn Cycle.presence(self, frame: Frame) -> Int {
  claim 0 <= result <= 1000

  age = @age(frame)
  min(age, @life - 1 - age) * 1000 / (@life / 2 - 1)
}

pub proof fn the_loop_comes_round(frame: Frame, count: u32) {
  claim (advance(frame, count) == frame) == (count % frame_count == 0)
}

// From any frame to the next, and so from the last to the first, a mark either grows one frame
// older and fades a little, or is renewed while it can't be seen.
pub proof fn there_is_no_seam(cycle: Cycle, frame: Frame) {
  spec next = advance(frame, 1)
  claim (cycle.age(next) == cycle.age(frame) + 1
      and cycle.generation(next) == cycle.generation(frame))
    or (cycle.age(next) == 0 and cycle.presence(frame) == 0 and cycle.presence(next) == 0)
  claim (cycle.presence(next) - cycle.presence(frame)).abs() <= 75
}

// Of two marks side by side that last as long, one is never renewed along with the other.
pub proof fn neighbors_are_out_of_step(life: Life, column: u8, row: u8, frame: Frame) {
  require column < 255, row < 255

  spec age = Cycle { life, phase: phase_at(column, row) }.age(frame)
  claim age != Cycle { life, phase: phase_at(column + 1, row) }.age(frame)
  claim age != Cycle { life, phase: phase_at(column, row + 1) }.age(frame)
}
