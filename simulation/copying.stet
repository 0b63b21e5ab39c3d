// Copies blocks to and from a tape that's far larger than the processor's caches. A plain copy
// spends most of its time waiting for memory, so these ask for each line well before it's needed.

import ../format/bulk { copy_piece, line_size }

// How many bytes ahead a copy asks for.
const lead = 2048

// For a source that's unlikely to be in a cache. Memory serves several runs faster than one.
pub simd fn from_cold(edit to: [u8], from: [u8]) {
  require to.size == from.size

  claim to == from

  part = from.size / (4 * line_size) * line_size
  var at: Size = 0
  while at + line_size <= part {
    invariant at <= part and at % line_size == 0

    for run in 0..4 {
      from.prefetch(run * part + at + lead / 4)
      copy_piece<line_size>(edit to, from, run * part + at)
    }

    at += line_size
  }

  to[4 * part..].copy_from(from[4 * part..])
}

// For a destination that's unlikely to be in a cache.
pub simd fn to_cold(edit to: [u8], from: [u8]) {
  require to.size == from.size

  claim to == from

  var at: Size = 0
  while at + line_size <= from.size {
    from.prefetch(at + lead)
    to.prefetch(at + lead)
    copy_piece<line_size>(edit to, from, at)
    at += line_size
  }

  to[at..].copy_from(from[at..])
}

// Returns a copy in new memory, which is filled out to this size with zeros.
pub fn to_new(from: [u8], size: Size) -> List<u8> {
  claim result.size == max(size, from.size) and result[..from.size] == from
  claim every at in from.size..size { result[at] == 0 }

  var to = List<u8>()
  to.reserve_exact(size)
  for piece in from.chunks(16 * line_size) {
    invariant to + _rest.remaining().flat_map(rest => rest) == from

    for line in 0..16 { to.prefetch(to.size + lead + line * line_size) }
    to.extend(piece)
  }

  to.grow_to(size, 0)
  to
}
