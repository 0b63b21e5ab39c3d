// Copies and compares bytes in wider pieces than the built-in ways do.

// The size of a line of the processor's cache.
pub const line_size = 64

// Returns `first == second`. It's for bytes that are nearly always the same, and doesn't stop
// early.
pub simd fn is_same(first: [u8], second: [u8]) -> Bool {
  claim result == (first == second)

  if first.size != second.size { return false }
  var differences = [u8(0); line_size], at: Size = 0
  while at + line_size <= first.size {
    for k in 0..line_size { differences[k] |= first[at + k] ^ second[at + k] }
    at += line_size
  }

  differences == [u8(0); line_size] and first[at..] == second[at..]
}

// A plain copy picks its method by the size, which the processor can't predict if sizes vary. So a
// short entry is always copied in eight pieces, which overlap as much as they have to.
pub inline fn copy_entry(edit to: [u8], from: [u8]) {
  require to.size == from.size

  claim to == from

  if from.size < 16 {
    to.copy_from(from)
  } else if from.size <= 128 {
    for piece in 0..8 {
      copy_piece<16>(edit to, from, min(16 * piece, from.size - 16))
    }
  } else {
    copy_long(edit to, from)
  }
}

simd fn copy_long(edit to: [u8], from: [u8]) {
  require to.size == from.size, from.size >= 2 * line_size

  claim to == from

  var at: Size = 0
  while at + 2 * line_size < from.size {
    invariant every i in 0..at { to[i] == from[i] }

    copy_piece<line_size>(edit to, from, at)
    copy_piece<line_size>(edit to, from, at + line_size)
    at += 2 * line_size
  }

  copy_piece<line_size>(edit to, from, from.size - 2 * line_size)
  copy_piece<line_size>(edit to, from, from.size - line_size)
}

// Copies the `n` bytes from `at` on, as one vector.
pub inline fn copy_piece<n>(edit to: [u8], from: [u8], at: Size) {
  require to.size == from.size, at + n <= from.size

  claim every i in 0..to.size {
    to[i] == if at <= i < at + n { from[i] } else { (old to)[i] }
  }

  var piece = [u8(0); n]
  for k in 0..n { piece[k] = from[at + k] }
  for k in 0..n { to[at + k] = piece[k] }
}
