// Wraps a loop's VP9 frames in a WebM file. A browser can encode frames, but its own recorder goes
// by the wall clock, and so can't promise to keep every frame exactly once.
import ./cycle { frame_count, frames_per_second }

pub data EncodedFrame { bytes: List<u8>, is_key: Bool }

// These are from the Matroska specification, RFC 9559.
table Tag               | id: u32 {
  header                | 0x1a45dfa3
  doc_type              | 0x4282
  doc_type_version      | 0x4287
  doc_type_read_version | 0x4285
  segment               | 0x18538067
  info                  | 0x1549a966
  timestamp_scale       | 0x2ad7b1
  duration              | 0x4489
  muxing_app            | 0x4d80
  writing_app           | 0x5741
  tracks                | 0x1654ae6b
  track_entry           | 0xae
  track_number          | 0xd7
  track_uid             | 0x73c5
  track_type            | 0x83
  default_duration      | 0x23e383
  codec_id              | 0x86
  video                 | 0xe0
  pixel_width           | 0xb0
  pixel_height          | 0xba
  cues                  | 0x1c53bb6b
  cue_point             | 0xbb
  cue_time              | 0xb3
  cue_track_positions   | 0xb7
  cue_track             | 0xf7
  cue_cluster_position  | 0xf1
  cluster               | 0x1f43b675
  timestamp             | 0xe7
  simple_block          | 0xa3
}

const app_name = "Wind Through the Pass"
const track = 1
const video_track_type = 1
const nanoseconds_per_ms = 1_000_000

pub fn webm(frames: [EncodedFrame], width: Size, height: Size) -> List<u8> {
  require frames.size == frame_count

  header = element(:header, concat([
    element(:doc_type, "webm"), number(:doc_type_version, 2), number(:doc_type_read_version, 2),
  ]))
  front = info() + tracks(width, height)

  // A number always takes eight bytes, so the cues are the same size wherever they point.
  header + element(:segment, front + cues(front.size + cues(0).size) + cluster(frames))
}

fn info() -> List<u8> {
  milliseconds = F64(frame_count * 1000 / frames_per_second)
  element(:info, concat([
    number(:timestamp_scale, nanoseconds_per_ms),
    element(:duration, milliseconds.bits().be_bytes()),
    element(:muxing_app, app_name),
    element(:writing_app, app_name),
  ]))
}

fn tracks(width: Size, height: Size) -> List<u8> {
  entry = concat([
    number(:track_number, track),
    number(:track_uid, track),
    number(:track_type, video_track_type),
    number(:default_duration, 1000 * nanoseconds_per_ms / frames_per_second),
    element(:codec_id, "V_VP9"),
    element(:video, number(:pixel_width, width) + number(:pixel_height, height)),
  ])
  element(:tracks, element(:track_entry, entry))
}

// A player needs this to find its way back to the start.
fn cues(cluster_position: Size) -> List<u8> {
  position = number(:cue_track, track) + number(:cue_cluster_position, cluster_position)
  element(
    :cues,
    element(:cue_point, number(:cue_time, 0) + element(:cue_track_positions, position)),
  )
}

fn cluster(frames: [EncodedFrame]) -> List<u8> {
  var blocks = number(:timestamp, 0)
  for index, frame in frames {
    var block: List<u8> = [0x80 + track]
    block.put_be16(u16(index * 1000 / frames_per_second))
    block.push(if frame.is_key { 0x80 } else { 0 })
    blocks.extend(element(:simple_block, block + frame.bytes))
  }

  element(:cluster, blocks)
}

fn number(tag: Tag, value: Size) -> List<u8> { element(tag, u64(value).be_bytes()) }

// An id without its leading zeros, a size whose first byte says that it takes eight, and a body.
fn element(tag: Tag, body: [u8]) -> List<u8> {
  id = tag.id.be_bytes()
  concat([id[tag.id.leading_zeros() / 8..], (u64(body.size) | (1 << 56)).be_bytes(), body])
}
