// How long a video is, and how the loop fills that time.
import ./cycle { advance, frame_count, frames_per_second }

pub const shortest_length = 8
pub const longest_length = 120

// In seconds.
pub type Length = Int where shortest_length <= it <= longest_length

pub fn read_length(typed: Str) -> Length? { Length.of(try typed.trim().to_int()) }

// A stretch of a video that shows the loop's first `frames` frames, from the video's frame `start`.
pub data Lap { start: Size, frames: Size }

// The last lap is cut short if it has to be, since stretching the laps would change the clouds'
// pace.
pub fn laps(length: Length) -> List<Lap> {
  // The laps fill the time, with no gap and no overlap.
  claim result.size > 0 and result[0].start == 0
  claim every i in 1..result.size {
    result[i].start == result[i - 1].start + result[i - 1].frames
  }

  claim result[result.size - 1].start + result[result.size - 1].frames == length * 30

  // Each frame is the one that the page shows after as many steps from its first.
  claim every lap in result {
    every frame in 0..lap.frames { frame == advance(0, u32(lap.start + frame)) }
  }

  // On repeat, the step from the video's last frame to its first is one of the page's steps.
  claim advance(result[result.size - 1].frames - 1, 1) == 0

  total = length * frames_per_second
  List.filled_by(total.ceil_div(frame_count), lap => {
    start = lap * frame_count
    Lap { start, frames: min(frame_count, total - start) }
  })
}
