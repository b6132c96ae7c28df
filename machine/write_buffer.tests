import random

test "a load mixes the core's own bytes with shared ones" {
  memory = List.filled(64, u8(0x11))
  var buffer = WriteBuffer()
  buffer.store(memory, 10, 2, 0xaa_bbcc)
  expect buffer.load(memory, 8, 8) == 0x1111_1111_bbcc_1111
  expect buffer.load(memory, 11, 1) == 0xbb
}

test "a merge changes only the bytes that were written" (written: u64) {
  var buffer = WriteBuffer()
  is_written = List.filled_by(64, i => (written >> i) & 1 == 1)
  stale = List.filled(64, u8(0x11))
  for i in 0..64 {
    if is_written[i] { buffer.store(stale, i, 1, u64(i)) }
  }

  var memory = List.filled(64, u8(0xee))
  buffer.merge_into(edit memory)
  expect memory == List.filled_by(64, i => if is_written[i] { u8(i) } else { 0xee })
}

// The rounds write enough lines for the index to collide and grow, and then reuse it.
test "a buffer acts like a private copy of all of memory" {
  var rng = random.new(each(0..4))
  var memory = List.filled_by(1 << 15, i => u8.wrap(i * 7)), buffer = WriteBuffer()
  for stores in [3, 700, 0, 40, 1500] {
    var private = copy memory
    for _ in 0..stores {
      (address, width) = random_access(edit rng, memory.size)
      value = u64(rng.below(1 << 62)) *% 0x1235
      buffer.store(memory, address, width, value)
      private[address..address + width].copy_from(value.le_bytes()[..width])

      for (start, size) in [(address / 8 * 8, 8), random_access(edit rng, memory.size)] {
        expect buffer.load(memory, start, size) == private[start..start + size].load_le64_padded()
      }
    }

    buffer.merge_into(edit memory)
    buffer.clear()
    expect memory == private
  }
}

fn random_access(edit rng: random.Rng, memory_size: Size) -> (Int, Int) {
  width = 1 << rng.below(4)
  (rng.below(memory_size / width) * width, width)
}
