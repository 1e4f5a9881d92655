// Encodes one lap of the loop, a frame at a time, and saves a video that repeats it.
import browser
import tab
import widgets/dialog
import ./art/easel { Easel }
import ./art/pen { picture_sheet }
import ./files
import ./notices
import ./rules/cycle { frame_count, frames_per_second }
import ./rules/length { Length, shortest_length }
import ./rules/painting { Painting }
import ./rules/webm { EncodedFrame, Webm, webm }
import ./studio
import ./weather

// This is generous, so that compression hardly shows where the last frame meets the first.
const bits_per_pixel_second = 8
const microseconds_per_frame = 1e6 / F64(frames_per_second)
const longest_stall = 20s

data Order { resolution: Size, length: Length }

var wanted: Order? = none
var encoded = List<EncodedFrame>()
var open_encoder: VideoEncoder? = none

// That of the last video that was saved.
pub var last_length: Length = shortest_length

pub live is_recording = @wanted is not none

pub fn record(resolution: Size, length: Length) { @wanted = Order { resolution, length } }

task make_video {
  run while @is_recording

  order = @wanted else return
  await save_video(studio.painting, order.resolution, order.length) catch _ { give_up() }
  stop()
}

// The encoder is opened once the wind is solved. A browser may hold up a page that's out of view.
task watch_for_a_stall {
  run while @open_encoder is not none and tab.visible
  restart on @encoded.size

  await sleep(longest_stall)
  give_up()
}

fn give_up() {
  notices.give("This browser couldn't make the video.", kind: :error)
  stop()
}

fn stop() {
  @wanted = none
  if @open_encoder.take() is some(encoder) and encoder.state != :closed { encoder.close() }
  @encoded.clear()
}

type Unsupported {}
type Spoiled {}

fn save_video(take painting: Painting, resolution: Size, length: Length) {
  if not window.supports("VideoEncoder") { fail Unsupported {} }
  sky = await weather.solved(painting.rock, painting.arrows)
  pen = picture_sheet(resolution)
  (across, down) = (pen.canvas.width, pen.canvas.height)
  var easel = Easel(resolution, painting.light)
  encoder = start_encoder(across, down)
  @open_encoder = encoder

  for frame in 0..frame_count {
    easel.draw(pen, painting, sky, frame)
    if easel.is_spoiled(pen) { fail Spoiled {} }
    picture = VideoFrame(
      pen.canvas,
      timestamp: F64(frame) * microseconds_per_frame,
      duration: microseconds_per_frame,
    )
    encoder.encode(picture, key_frame: frame == 0)
    picture.close()
    await encoder.flush()
  }

  if @encoded.size != frame_count { fail Unsupported {} }
  files.offer(blob_of(webm(@encoded, across, down, length)), "webm")
  @last_length = length
}

// A blob that's made of others refers to their bytes, so no lap is copied.
fn blob_of(video: Webm) -> Blob {
  blocks = Blob([Uint8Array(video.blocks)])
  var whole = Blob([Uint8Array(video.head)])
  for head in video.cluster_heads { whole = Blob([whole, Uint8Array(head), blocks]) }
  whole
}

fn start_encoder(across: Int, down: Int) -> VideoEncoder {
  listeners = VideoEncoderInit()
  listeners.on_output(chunk => {
    bytes = Uint8Array(chunk.byte_length)
    chunk.copy_to(bytes)
    @encoded.push(EncodedFrame { bytes: bytes.list(), is_key: chunk.type == :key })
  })

  // An error also fails the next flush, and is reported from there.
  listeners.on_error(_ => {})
  encoder = VideoEncoder(listeners)
  encoder.configure(
    codec: "vp09.00.40.08",
    width: across,
    height: down,
    framerate: frames_per_second,
    bitrate: across * down * bits_per_pixel_second,
  )
  encoder
}

pub view Progress() {
  if @wanted is some(order) {
    <dialog.AlertDialog class="recording" aria-label="Making the video" on.close={stop()}>
      <h2>"Making the video"</h2>
      <p>"It will be {order.length} seconds long."</p>
      <progress aria-label="Frames done" max={frame_count} value={@encoded.size}></progress>
      <p class="muted">"{@encoded.size} of {frame_count} frames in the loop"</p>
      // The Enter that began the video may still be down.
      <button on.keydown.enter={if event.repeat { event.prevent_default() }} on.click={stop()}>
        "Cancel"
      </button>
    </dialog.AlertDialog>
  }
}
