import random

test "a load mixes the core's own bytes with shared ones" {
  memory = List.filled(64, u8(0x11))
  var buffer = WriteBuffer()
  buffer.store(3, 10, 2, 0xaa_bbcc)
  expect buffer.load(3, memory, 8, 8) == 0x1111_1111_bbcc_1111
  expect buffer.load(3, memory, 11, 1) == 0xbb
}

test "a core doesn't see the writes of the others in its gang" {
  memory = List.filled(64, u8(0x11))
  var buffer = WriteBuffer()
  for address in [0, 16] { buffer.store(4, address, 8, 0) }
  buffer.store(3, 8, 8, 0)
  expect buffer.load(4, memory, 8, 1) == 0x11 and buffer.load(3, memory, 16, 1) == 0x11
}

test "a merge changes only the bytes that were written" (written: u64) {
  var buffer = WriteBuffer()
  is_written = List.filled_by(64, i => (written >> i) & 1 == 1)
  for i in 0..64 {
    if is_written[i] { buffer.store(0, i, 1, u64(i)) }
  }

  var memory = List.filled(64, u8(0xee))
  buffer.merge_into(edit memory)
  expect memory == List.filled_by(64, i => if is_written[i] { u8(i) } else { 0xee })
}

// The rounds write enough words for the index to collide and grow, and then reuse it.
test "a buffer acts like a private copy of all of memory" {
  var rng = random.new(each(0..4))
  var memory = List.filled_by(1 << 15, i => u8.wrap(i * 7)), buffer = WriteBuffer()
  for stores in [3, 700, 0, 40, 1500] {
    var private = copy memory
    for _ in 0..stores {
      (address, width) = random_access(edit rng, memory.size)
      value = u64(rng.below(1 << 62)) *% 0x1235
      buffer.store(9, address, width, value)
      private[address..address + width].copy_from(value.le_bytes()[..width])

      for (start, size) in [(address / 8 * 8, 8), random_access(edit rng, memory.size)] {
        expected = private[start..start + size].load_le64_padded()
        expect buffer.load(9, memory, start, size) == expected
      }
    }

    buffer.merge_into(edit memory)
    buffer.clear()
    expect memory == private
  }
}

test "a log of writes to a few places doesn't grow without end" {
  var buffer = WriteBuffer(), memory = List.filled(8, u8(0))
  for i in 0..8 * long_log { buffer.store(0, i % 8, 1, u64(i)) }
  expect buffer.keys.size < 3 * long_log
  buffer.merge_into(edit memory)
  expect memory == List.filled_by(8, i => u8(0xf8 + i))
}

test "a log that fills an array isn't indexed, until it goes round again" {
  var buffer = WriteBuffer(), memory = List.filled(3 * long_log * 8, u8(0))
  for i in 0..3 * long_log { buffer.store(0, i * 8, 8, 1) }
  expect buffer.indexed == 0
  for i in 0..3 * long_log { buffer.store(0, i * 8, 4, 2) }
  expect buffer.count < 6 * long_log
  buffer.merge_into(edit memory)
  expect memory.chunks(8).all(word => word.load_le64(0) == 2)
}

fn random_access(edit rng: random.Rng, memory_size: Size) -> (Int, Int) {
  width = 1 << rng.below(4)
  (rng.below(memory_size / width) * width, width)
}

test "the index starts again when its base has no room to rise" {
  var buffer = WriteBuffer { base: last_base - each(0..3) }
  memory = List.filled(16, u8(0x11))
  for round in 0..4 {
    (own, other) = (round % 2 * 8, 8 - round % 2 * 8)
    buffer.store(0, own, 1, 7)
    buffer.store(0, other + 1, 1, 9)
    expect buffer.load(0, memory, own, 2) == 0x1107 and buffer.load(0, memory, other, 2) == 0x0911
    buffer.clear()
  }

  expect buffer.base < 9
}

test "a core sees its own writes to places that crowd the index, and only in that round" {
  part = each(0, 255)
  var memory = List.filled(1 << 20, u8(0x11)), buffer = WriteBuffer()
  addresses = List
    .filled_by(memory.size / word_size, i => i * word_size)
    .filter(address => first_slot(place_of(5, u64(address)), 8) == part)

  for round in 0..2 {
    var private = copy memory
    for offset in [round, 7] {
      for i, address in addresses {
        if i % 2 == round {
          buffer.store(5, address + offset, 1, u64(i))
          private[address + offset] = u8.wrap(i)
        }
      }

      for address in addresses {
        expect buffer.load(5, memory, address, 8) == private.load_le64(address)
      }
    }

    expect buffer.crowded_out.size > longest_search
    buffer.clear()
  }
}
