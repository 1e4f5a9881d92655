import codec { hex }
import ./length { true_length }

expect hex(element(:doc_type, "webm")) == "4282" + "0100000000000004" + "7765626d"

fn file_of(frames: [EncodedFrame], length: Length) -> List<u8> {
  video = webm(frames, 640, 360, length)
  video.head + video.cluster_heads.flat_map(it => it + video.blocks)
}

fn sample() -> List<u8> {
  file_of(List.filled_by(240, i => EncodedFrame { bytes: [u8(i)], is_key: i == 0 }), 8)
}

test "the frames run from 0 to 7,966 ms, in a video of 8,000" {
  file = hex(sample())
  expect file.contains("a30100000000000005" + "81" + "0000" + "80" + "00")
  expect file.ends_with("a30100000000000005" + "81" + "1f1e" + "00" + "ef")
  expect file.contains("44890100000000000008" + "40bf400000000000")
}

test "the cue points at the cluster" {
  file = sample()
  segment_body = file.find_bytes([0x15, 0x49, 0xa9, 0x66]) else panic("there's no info")
  cluster_start = file.find_bytes([0x1f, 0x43, 0xb6, 0x75]) else panic("there's no cluster")
  expect file.be64(cluster_start - 8) == u64(cluster_start - segment_body)
}

// `at` is where an element starts in its parent's body.
data Element { id: Text, at: Int, body: List<u8> }

// Reads the elements that fill `bytes` exactly, with none of the writer's helpers.
fn children(bytes: [u8]) -> List<Element> {
  var found = List<Element>(), at = 0
  while at < bytes.size {
    size_at = at + bytes[at].leading_zeros() + 1
    size = (bytes.be64(size_at) else panic("a size is cut short")) - (1 << 56)
    end = size_at + 8 + Int(size)
    found.push(Element { id: hex(bytes[at..size_at]), at, body: bytes[size_at + 8..end] })
    at = end
  }

  found
}

fn child(bytes: [u8], id: Str) -> List<u8> {
  [only] = children(bytes).filter(it => it.id == id) else panic("there should be one {id}")
  only.body
}

fn number_in(bytes: [u8], id: Str) -> Int {
  Int(child(bytes, id).be64(0) else panic("{id} isn't a number"))
}

test "a video of any length is whole laps of the loop's frames, and has a cue for each" {
  length = true_length(each(8..=120))
  loop_frames = List.filled_by(240, i => {
    EncodedFrame { bytes: List.filled(i % 7 + 1, u8(i)), is_key: i % 128 == 0 }
  })

  segment = child(file_of(loop_frames, length), "18538067")
  expect child(child(segment, "1549a966"), "4489").be64(0) == F64(length * 1000).bits()

  var shown = 0, starts = List<(Int, Int)>()
  for found in children(segment).filter(it => it.id == "1f43b675") {
    start = number_in(found.body, "e7")
    starts.push((start, found.at))
    expect shown % 240 == 0
    for Element { body, .. } in children(found.body).filter(it => it.id == "a3") {
      expect start + Int(body[1]) * 256 + Int(body[2]) == shown * 1000 / 30
      expect EncodedFrame { bytes: body[4..], is_key: body[3] == 0x80 } == loop_frames[shown % 240]
      shown += 1
    }
  }

  expect shown == length * 30 and shown % 240 == 0
  points = children(child(segment, "1c53bb6b"))
  expect starts
    == points.map(it => (number_in(it.body, "b3"), number_in(child(it.body, "b7"), "f1")))
}
