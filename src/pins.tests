import random

test "a page matches its pin until any of its bytes changes" (seed: u32) {
  var rng = random.new(seed), pins = Pins.new(3)
  run = List.filled_by(3 * 4096 + 100, _ => u8(rng.below(256)))
  pins.add(run[..4096])
  pins.add(run[4096..])
  (number, size) = (each(0, 1, 2), each(48, 4096))
  var bytes = copy run[number * 4096..][..size]
  for other in -1..5 { expect pins.has(other, bytes) == (other == number) }
  bytes[rng.below(size)] ^= u8(rng.between(1, 255))
  expect not pins.has(number, bytes)
}
