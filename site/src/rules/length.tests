test read_length {
  "8"    => 8
  "120"  => 120
  " 16 " => 16
  "016"  => 16
}

test "anything but whole seconds from 8 to 120 is refused" {
  typed = each("7", "121", "0", "-16", "16.5", "", " ", "16,5", "1e1", "1 6", "16s", "9".repeat(30))
  expect read_length(typed) is none
}

test true_length {
  8   => 8
  9   => 16
  16  => 16
  30  => 32
  60  => 64
  113 => 120
  120 => 120
}

expect lap_starts(8) == [0]
expect lap_starts(true_length(9)) == [0, 240]
expect lap_starts(24) == [0, 240, 480]
expect lap_starts(120).size * 240 == 3600
