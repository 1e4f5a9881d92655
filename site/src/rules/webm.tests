import codec { hex }

expect hex(element(:doc_type, "webm")) == "4282" + "0100000000000004" + "7765626d"

fn sample() -> List<u8> {
  webm(List.filled_by(240, i => EncodedFrame { bytes: [u8(i)], is_key: i == 0 }), 640, 360)
}

test "the frames run from 0 to 7,966 ms, in a video of 8,000" {
  file = hex(sample())
  expect file.contains("a30100000000000005" + "81" + "0000" + "80" + "00")
  expect file.ends_with("a30100000000000005" + "81" + "1f1e" + "00" + "ef")
  expect file.contains("44890100000000000008" + "40bf400000000000")
}

test "the cue points at the cluster" {
  file = sample()
  segment_body = file.find_bytes([0x15, 0x49, 0xa9, 0x66]) else panic("there's no info")
  cluster_start = file.find_bytes([0x1f, 0x43, 0xb6, 0x75]) else panic("there's no cluster")
  expect file.be64(cluster_start - 8) == u64(cluster_start - segment_body)
}
