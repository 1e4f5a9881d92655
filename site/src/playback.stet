// Which frame of the loop is showing.
import ./recorder
import ./rules/cycle { Frame, advance, frames_per_second }
import ./weather

const frame_ms = 1000.0 / F64(frames_per_second)

// A hidden tab gets no frames, and shouldn't leap ahead when it's shown again.
const longest_gap_ms = 250.0

pub var frame: Frame = 0
pub var is_playing = not Window.matches_media("(prefers-reduced-motion: reduce)")

pub fn toggle() { @is_playing = not @is_playing }

pub fn stop_at(chosen: Frame) {
  @is_playing = false
  @frame = chosen
}

task play {
  run while @is_playing and weather.fits_the_rock and not recorder.is_recording

  var last_time = await Window.next_frame()

  // Starting a little way in keeps the loop's frames from falling on the edges of the screen's.
  var owed_ms = frame_ms / 8.0
  loop {
    now = await Window.next_frame()
    owed_ms += min(now - last_time, longest_gap_ms)
    last_time = now
    while owed_ms >= frame_ms {
      owed_ms -= frame_ms
      @frame = advance(@frame, 1)
    }
  }
}
