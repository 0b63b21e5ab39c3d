import streamtape { Recorder }
import ../drive { Drive }
import ../simulator { Mechanics }

// A block holds two readings of 12 bytes. A slot takes 64, 32 or 16 ms.
pub const small = Mechanics { block_size: 64, slots: 1_000_000, speeds: [1000, 2000, 4000] }

// Returns 12 bytes that say which reading this is, and which batch it's from.
pub fn reading(number: Int, batch: Int = 0) -> List<u8> {
  "{batch.zero_pad(4)}:{number.zero_pad(7)}".into_bytes()
}

pub fn readings(count: Size, batch: Int = 0) -> List<List<u8>> {
  List.filled_by(count, number => reading(number, batch))
}

pub fn bytes_of(texts: [Str]) -> List<List<u8>> { texts.map(text => copy text.bytes) }

pub fn append_some(edit recorder: Recorder, count: Size, batch: Int = 0) {
  for _ in 0..count { recorder.append(reading(recorder.accepted(), batch)) }
}

pub fn append_filled(edit recorder: Recorder, count: Size, size: Size, byte: u8 = 0xff) {
  for _ in 0..count { recorder.append(List.filled(size, byte)) }
}

pub fn run_for(edit recorder: Recorder, time: Duration) { recorder.run_until(Drive.now() + time) }

pub fn time_of(call: fn()) -> Duration {
  start = Drive.now()
  call()
  Drive.now() - start
}

pub fn on_tape() -> List<List<u8>> {
  var found = List<List<u8>>()
  count = streamtape.read_back(each => found.push(copy each))
  if count != found.size { panic("read_back miscounted") }
  found
}

pub fn unconfirmed(recorder: Recorder) -> List<List<u8>> {
  var found = List<List<u8>>()
  recorder.each_unconfirmed(each => found.push(copy each))
  found
}

// Each run on the tape, as its number, name, first reading and count.
pub fn listed() -> List<(Int, Text, Int, Int)> {
  streamtape.list_runs()
    .map(run => (Int(run.number), copy run.name, Int(run.first_reading), Int(run.count)))
}

pub fn in_run(number: Int) -> List<List<u8>> {
  var found = List<List<u8>>()
  count = streamtape.read_run(number, each => found.push(copy each))
  if count != found.size { panic("read_run miscounted") }
  found
}
