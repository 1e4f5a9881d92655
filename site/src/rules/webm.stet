// Repeats a loop's VP9 frames in a WebM file. A browser can encode frames, but its own recorder
// goes by the wall clock, and so can't promise to keep every frame exactly once in a lap.
import ./cycle { frame_count, frames_per_second }
import ./length { Length, lap_starts }

pub data EncodedFrame { bytes: List<u8>, is_key: Bool }

// The file is `head`, and then a cluster for each lap, which is its own head and then `blocks`. A
// long one runs to hundreds of megabytes, so the blocks are held just once.
pub data Webm { head: List<u8>, cluster_heads: List<List<u8>>, blocks: List<u8> }

// These are from the Matroska specification, RFC 9559.
table Tag               | id: u32 {
  header                | 0x1a45dfa3
  doc_type              | 0x4282
  doc_type_version      | 0x4287
  doc_type_read_version | 0x4285
  segment               | 0x18538067
  info                  | 0x1549a966
  timestamp_scale       | 0x2ad7b1
  duration              | 0x4489
  muxing_app            | 0x4d80
  writing_app           | 0x5741
  tracks                | 0x1654ae6b
  track_entry           | 0xae
  track_number          | 0xd7
  track_uid             | 0x73c5
  track_type            | 0x83
  default_duration      | 0x23e383
  codec_id              | 0x86
  video                 | 0xe0
  pixel_width           | 0xb0
  pixel_height          | 0xba
  cues                  | 0x1c53bb6b
  cue_point             | 0xbb
  cue_time              | 0xb3
  cue_track_positions   | 0xb7
  cue_track             | 0xf7
  cue_cluster_position  | 0xf1
  cluster               | 0x1f43b675
  timestamp             | 0xe7
  simple_block          | 0xa3
}

const app_name = "Wind Through the Pass"
const track = 1
const video_track_type = 1
const nanoseconds_per_ms = 1_000_000

// The first frame has to be a key frame, which needs none before it, so that any lap can follow
// any.
pub fn webm(frames: [EncodedFrame], width: Size, height: Size, length: Length) -> Webm {
  require frames.size == frame_count

  header = element(:header, concat([
    element(:doc_type, "webm"), number(:doc_type_version, 2), number(:doc_type_read_version, 2),
  ]))
  front = info(length) + tracks(width, height)
  blocks = List.filled_by(frame_count, index => block(index, frames[index])).flat_map(it => it)
  starts = lap_starts(length)
  cluster_heads = starts.map(start => cluster_head(start, blocks.size))

  // A number always takes eight bytes, so the clusters are all one size, and the cues are the same
  // size wherever they point.
  cluster_size = cluster_heads[0].size + blocks.size
  first_cluster = front.size + cues(starts, 0, cluster_size).size
  segment = opening(:segment, first_cluster + starts.size * cluster_size)
  head = concat([header, segment, front, cues(starts, first_cluster, cluster_size)])
  Webm { head, cluster_heads, blocks }
}

fn milliseconds_in(frames: Size) -> Size { frames * 1000 / frames_per_second }

fn info(length: Length) -> List<u8> {
  milliseconds = F64(length * 1000)
  element(:info, concat([
    number(:timestamp_scale, nanoseconds_per_ms),
    element(:duration, milliseconds.bits().be_bytes()),
    element(:muxing_app, app_name),
    element(:writing_app, app_name),
  ]))
}

fn tracks(width: Size, height: Size) -> List<u8> {
  entry = concat([
    number(:track_number, track),
    number(:track_uid, track),
    number(:track_type, video_track_type),
    number(:default_duration, 1000 * nanoseconds_per_ms / frames_per_second),
    element(:codec_id, "V_VP9"),
    element(:video, number(:pixel_width, width) + number(:pixel_height, height)),
  ])
  element(:tracks, element(:track_entry, entry))
}

// A player needs these to jump. It finds the lap, and decodes on from its first frame.
fn cues(starts: [Size], first_cluster: Size, cluster_size: Size) -> List<u8> {
  var points = List<u8>(), position = first_cluster
  for start in starts {
    time = number(:cue_time, milliseconds_in(start))
    place = number(:cue_track, track) + number(:cue_cluster_position, position)
    points.extend(element(:cue_point, time + element(:cue_track_positions, place)))
    position += cluster_size
  }

  element(:cues, points)
}

fn cluster_head(start: Size, blocks_size: Size) -> List<u8> {
  time = number(:timestamp, milliseconds_in(start))
  opening(:cluster, time.size + blocks_size) + time
}

// A block's time counts from its cluster's, so it's the same in every lap.
fn block(index: Size, frame: EncodedFrame) -> List<u8> {
  var start: List<u8> = [0x80 + track]
  start.put_be16(u16(milliseconds_in(index)))
  start.push(if frame.is_key { 0x80 } else { 0 })
  element(:simple_block, start + frame.bytes)
}

fn number(tag: Tag, value: Size) -> List<u8> { element(tag, u64(value).be_bytes()) }

fn element(tag: Tag, body: [u8]) -> List<u8> { concat([opening(tag, body.size), body]) }

// An id without its leading zeros, and a size whose first byte says that it takes eight.
fn opening(tag: Tag, body_size: Size) -> List<u8> {
  id = tag.id.be_bytes()
  concat([id[tag.id.leading_zeros() / 8..], (u64(body_size) | (1 << 56)).be_bytes()])
}
