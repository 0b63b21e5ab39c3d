import random

test "each copy is exact, whatever the size" {
  var rng = random.new(1)
  noise = rng.bytes(70_000)
  for size in List.filled_by(600, n => n) + [65_535, 65_536, 70_000] {
    var first = List.filled(size, u8(0)), second = copy first
    from_cold(edit first, noise[..size])
    to_cold(edit second, noise[..size])
    expect first == noise[..size] and second == noise[..size]
    expect to_new(noise[..size], size + 2) == first + [u8(0), 0]
  }
}
