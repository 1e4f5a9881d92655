test read_length {
  "8"    => 8
  "120"  => 120
  " 16 " => 16
  "016"  => 16
}

test "anything but whole seconds from 8 to 120 is refused" {
  typed = each("7", "121", "0", "-16", "16.5", "", " ", "16,5", "1e1", "1 6", "16s", "9".repeat(30))
  expect read_length(typed) is none
}

test true_length {
  8   => 8
  9   => 16
  16  => 16
  30  => 32
  60  => 64
  113 => 120
  120 => 120
}

fn frames_by_lap(length: Length) -> List<(Int, Int)> {
  laps(length).map(it => (it.start, it.frames))
}

expect frames_by_lap(8) == [(0, 240)]
expect frames_by_lap(true_length(9)) == [(0, 240), (240, 240)]
expect frames_by_lap(24) == [(0, 240), (240, 240), (480, 240)]
expect laps(120).sum(it => it.frames) == 3600
