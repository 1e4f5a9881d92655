test "a mark is fullest in the middle of its life" {
  cycle = Cycle { life: 60, phase: 0 }
  expect [0, 1, 29, 30, 58, 59, 60, 239].map(frame => cycle.presence(frame))
    == [0, 34, 1000, 1000, 34, 0, 0, 0]
}

test "a phase starts a mark part of the way through its life" {
  cycle = Cycle { life: 80, phase: 60 }
  expect [0, 59, 60, 239].map(frame => cycle.age(frame)) == [20, 79, 0, 19]
}

test "a small patch of marks shows about as much in every frame" {
  life = each(30, 80, 240)
  for frame in 0..frame_count {
    var total = 0
    for at in 0..25 {
      total += Cycle { life, phase: phase_at(u8(at % 5), u8(at / 5)) }.presence(frame)
    }

    expect 470 < total / 25 < 530
  }
}
