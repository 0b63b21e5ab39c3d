// Copies blocks to and from a tape that's far larger than the processor's caches. A plain copy
// spends most of its time waiting for memory, so these ask for each line well before it's needed.

pub const line_size = 64

// For a source that's unlikely to be in a cache. Memory serves several runs faster than one.
pub simd fn from_cold(edit to: [u8], from: [u8]) {
  require to.size == from.size

  part = from.size / (4 * line_size) * line_size
  var at: Size = 0
  while at + line_size <= part {
    for run in 0..4 {
      start = run * part + at
      from.prefetch(start + 512)
      copy_line(edit to[start..start + line_size], from[start..start + line_size])
    }

    at += line_size
  }

  to[4 * part..].copy_from(from[4 * part..])
}

// For a destination that's unlikely to be in a cache.
pub simd fn to_cold(edit to: [u8], from: [u8]) {
  require to.size == from.size

  var at: Size = 0
  while at + line_size <= from.size {
    from.prefetch(at + 2048)
    to.prefetch(at + 2048)
    copy_line(edit to[at..at + line_size], from[at..at + line_size])
    at += line_size
  }

  to[at..].copy_from(from[at..])
}

inline fn copy_line(edit to: [u8], from: [u8]) {
  require to.size == line_size, from.size == line_size

  var line = [u8(0); line_size]
  for k in 0..line_size { line[k] = from[k] }
  for k in 0..line_size { to[k] = line[k] }
}
