type ReadingSize = Int where 0 <= it <= 30
type Step = append(ReadingSize) | seal_newest | release

fn readings_in(bytes: [u8]) -> List<List<u8>> {
  var readings = List<List<u8>>()
  block.each_reading(bytes, reading => readings.push(copy reading))
  readings
}

test "a full buffer says so, until a block is released" {
  var buffer = Buffer(64, 2, recording: 9, first: 0)
  for _ in 0..4 { buffer.append([u8(1); 12]) }
  expect buffer.append([]) fails :buffer_full
  expect buffer.accepted == 4

  buffer.release_oldest()
  expect buffer.append([]) succeeds
  expect buffer.released == 2 and buffer.accepted == 5
}

test "a reading may fill a block, but no more" {
  var buffer = Buffer(64, 2, recording: 9, first: 0)
  expect buffer.append([u8(1); 29]) fails :too_large(28)
  expect buffer.append([u8(1); 28]) succeeds
}

test "a buffer knows how long its oldest reading has waited" {
  var buffer = Buffer(64, 2, recording: 9, first: 0)
  expect buffer.waiting_since() is none
  for second in 1..=3 {
    buffer.append([u8(1); 12])
    buffer.begin_waits(second * 1s)
  }

  expect buffer.waiting_since() == 1s
  buffer.release_oldest()
  expect buffer.waiting_since() == 3s
}

test "the ring agrees with a plain list of blocks" (steps: List<Step>) {
  var buffer = Buffer(64, 3, recording: 9, first: 100)
  var model = List<List<List<u8>>>(), is_open = false, released = 100
  for turn, step in steps {
    match step {
      :append(size) => {
        reading = List.filled(size, u8.wrap(turn))
        fits = is_open and model[model.size - 1].sum(each => 4 + each.size) + 4 + size <= 32
        if size > 28 {
          expect buffer.append(reading) fails :too_large(28)
        } else if not fits and model.size == 3 {
          expect buffer.append(reading) fails :buffer_full
        } else {
          buffer.append(reading)
          if not fits { model.push([]) }
          model[model.size - 1].push(reading)
          is_open = true
        }
      }
      :seal_newest => if model.last() is some(newest) {
        header = buffer.seal(model.size - 1)
        expect block.open(buffer.block(model.size - 1)) == header
        sequence = released + model[..model.size - 1].sum(each => each.size)
        expect header
          == Header { recording: 9, count: u32(newest.size), sequence, confirmed: released }
        is_open = false
      }
      :release => if model.size > Int(is_open) {
        buffer.release_oldest()
        released += model.remove(0).size
      }
    }

    expect List.filled_by(buffer.blocks, index => readings_in(buffer.block(index))) == model
    expect buffer.closed_blocks == model.size - Int(is_open)
    expect buffer.released == released
    expect buffer.accepted == released + model.sum(each => each.size)
  }
}

test "the memory that was freed last is used next, so a short queue touches little of it" {
  var buffer = Buffer(64, 100, recording: 9, first: 0)
  for turn in 0..200 {
    buffer.append([u8(1); 28])
    if turn >= 2 { buffer.release_oldest() }
  }

  expect buffer.memory[3 * 64..].all(byte => byte == 0)
}

test "a block is written with the latest count of confirmed readings, whenever it was closed" {
  var buffer = Buffer(64, 4, recording: 9, first: 100)
  for _ in 0..4 { buffer.append([u8(1); 28]) }
  for _ in 0..each(0, 1, 2) { buffer.release_oldest() }
  for index in 0..buffer.blocks {
    header = buffer.seal(index)
    expect header.confirmed == buffer.released and block.open(buffer.block(index)) == header
  }
}

test "a run can be dropped until the block with its start is sealed" {
  var buffer = Buffer(64, 4, recording: 9, first: 0)
  buffer.append([u8(1); 28])
  buffer.append("a", :run_start)
  _ = buffer.seal(0)
  expect buffer.sealed_runs() == 0
  _ = buffer.seal(1)
  expect buffer.sealed_runs() == 1

  // What's sealed stays closed.
  buffer.append("b", :run_start)
  buffer.drop_latest_run()
  expect buffer.accepted == 2 and buffer.blocks == 2 and buffer.closed_blocks == 2
}

fn take_step(edit buffer: Buffer, step: Step, turn: Int) {
  match step {
    :append(size) => buffer.append(List.filled(size, u8.wrap(turn))) catch _ {}
    :seal_newest => if buffer.blocks > 0 { _ = buffer.seal(buffer.blocks - 1) }
    :release => if buffer.closed_blocks > 0 { buffer.release_oldest() }
  }

  buffer.begin_waits(turn * 1s)
}

fn state_of(buffer: Buffer) -> (List<List<u8>>, List<Size>, Duration?) {
  (
    List.filled_by(buffer.blocks, index => copy buffer.block(index)[header_size..]),
    [buffer.closed_blocks, buffer.accepted, buffer.accepted_runs],
    buffer.waiting_since(),
  )
}

test "once its runs are dropped, a buffer goes on like one that never had them" (
  steps: List<(Step, List<List<ReadingSize>>)>,
) {
  var buffer = Buffer(64, 5, recording: 9, first: 100), twin = copy buffer
  for turn, (step, runs) in steps {
    for sizes in runs {
      buffer.append("junk", :run_start) catch _ { break }
      for size in sizes {
        buffer.append(List.filled(size, u8(0xff))) catch _ {}
      }
    }

    buffer.begin_waits(1h)
    while buffer.accepted_runs > 0 { buffer.drop_latest_run() }
    expect state_of(buffer) == state_of(twin)
    take_step(edit buffer, step, turn)
    take_step(edit twin, step, turn)
    expect state_of(buffer) == state_of(twin)
  }
}
