// How long a video is, and how the loop fills that time.
import ./cycle { advance, frame_count, frames_per_second }

pub const lap_length = frame_count / frames_per_second
pub const shortest_length = 8
pub const longest_length = 120

// These are in seconds. A video is whole laps, since one that stopped partway would jump on repeat.
pub type AskedLength = Int where shortest_length <= it <= longest_length
pub type Length = AskedLength where it % lap_length == 0

pub fn read_length(typed: Str) -> AskedLength? { AskedLength.of(try typed.trim().to_int()) }

pub fn true_length(asked: AskedLength) -> Length {
  // It's the first multiple of 8 that's long enough.
  claim result % 8 == 0 and asked <= result < asked + 8

  asked.ceil_div(lap_length) * lap_length
}

// The frames of a video at which a lap of the loop begins.
pub fn lap_starts(length: Length) -> List<Size> {
  // Whole laps fill the time, with no gap and no overlap.
  claim result.size > 0 and result[0] == 0
  claim every i in 1..result.size { result[i] == result[i - 1] + frame_count }
  claim result[result.size - 1] + frame_count == length * 30

  // Each frame is the one that the page shows after as many steps from its first.
  claim every start in result {
    every frame in 0..frame_count { frame == advance(0, u32(start + frame)) }
  }

  // On repeat, the step from the video's last frame to its first is one of the page's steps.
  claim advance(0, u32(result[result.size - 1] + frame_count)) == 0

  List.filled_by(length / lap_length, lap => lap * frame_count)
}
