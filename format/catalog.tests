const header = Header { recording: 7, sequence: 300, confirmed: 300 }

fn made(starts: [Start]) -> List<u8> {
  var bytes = List.filled(size_for(starts.size), u8(0xee))
  make(edit bytes, header, starts)
  bytes
}

test "a catalog's layout is the one worked by hand" {
  expect made([Start(258, "ab")])[header_size..]
    == [0xff, 0xff, 0xff, 0xff, 2, 1, 0, 0, 0, 0, 0, 0, 2, 'a', 'b'] + List.filled(62, u8(0))
}

test "a catalog is an intact block with no readings, and gives back its starts" (
  given: List<(Size, List<u8>)>,
) {
  starts =
    given.first_items(runs.max_runs).map(((first, name)) => Start(first, name.first_items(64)))
  bytes = made(starts)
  expect block.open(bytes) == header and starts_in(bytes) == starts
  block.each_reading(bytes, _ => panic("a catalog has no readings"))
}

test "an ordinary block isn't a catalog, and a catalog can't claim to have entries" {
  expect starts_in(block.empty(header)) is none
  var bytes = made([Start(0, "a")])
  block.seal(edit bytes, Header { ..header, count: 1 })
  expect block.open(bytes) is none
}

expect size_for(runs.max_runs) <= 65_536
