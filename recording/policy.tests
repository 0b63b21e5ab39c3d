const stopped = Situation {
  capacity: 100,
  blocks: 0,
  closed_blocks: 0,
  is_streaming: false,
  is_due: false,
  may_pad: false,
  oldest_is_pending: false,
}

const moving = Situation { ..stopped, is_streaming: true }

test "a stopped tape waits for a quarter of a buffer, or for a reading that's due" {
  expect next_step(Situation { ..stopped, may_pad: true }) == :rest
  expect next_step(Situation { ..stopped, blocks: 25, closed_blocks: 24 }) == :rest
  expect next_step(Situation { ..stopped, blocks: 26, closed_blocks: 25 }) == :write(0)
  expect next_step(Situation { ..stopped, blocks: 1, is_due: true }) == :write(0)
}

test "the next block follows one that's being checked, or else that one is repeated" {
  pending = Situation { ..moving, blocks: 2, closed_blocks: 1, oldest_is_pending: true }
  expect next_step(Situation { ..pending, closed_blocks: 2 }) == :write(1)
  expect next_step(Situation { ..pending, may_pad: true }) == :write(1)
  expect next_step(pending) == :write(0)
}

test "a tape that runs dry is padded for as long as that's allowed" {
  expect next_step(Situation { ..moving, blocks: 1, may_pad: true }) == :write(0)
  expect next_step(Situation { ..moving, may_pad: true }) == :write_filler
  expect next_step(Situation { ..moving, blocks: 1 }) == :rest
  expect next_step(moving) == :rest
}

// With six speeds and 100 blocks, each band is 10 blocks.
test next_speed {
  0, 5, 9, 100   => 0
  0, 5, 10, 100  => 1
  0, 5, 49, 100  => 4
  0, 5, 50, 100  => 5
  5, 5, 45, 100  => 5
  5, 5, 44, 100  => 4
  1, 5, 5, 100   => 1
  1, 5, 4, 100   => 0
  0, 0, 100, 100 => 0
}

test "a small buffer with no backlog only gets the slowest speed when padding is running out" {
  expect List.filled_by(5, blocks => next_speed(3, 5, blocks, 8, false)) == [0, 1, 3, 3, 5]
  expect List.filled_by(5, blocks => next_speed(3, 5, blocks, 8, true)) == [0, 0, 0, 3, 5]

  // Two blocks are half of this one.
  expect next_speed(3, 5, 2, 4, true) == 5
}

test "a speed that's held may rise, but only falls if the tape might run dry" {
  expect List.filled_by(5, blocks => next_speed(4, 5, blocks, 8, false, true)) == [0, 4, 4, 4, 5]
  expect List.filled_by(5, blocks => next_speed(4, 5, blocks, 8, true, true)) == [0, 0, 0, 4, 5]
}
