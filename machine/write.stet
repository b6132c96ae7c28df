// One core's write to some of the bytes of an aligned eight-byte word.

import ./row { Lane, lane_count }
import ./rules { address_limit, byte_of, stored_byte }

pub const word_size = 8

// The number of bytes in a load or a store.
pub type Width = Int where it is 1 | 2 | 4 | 8

// From the top down, `key` has the word's address in 48 bits, the core's lane in 8, and a mark for
// each byte that was written. `value` has those bytes in their places, and zeros elsewhere.
pub data Write { key: u64, value: u64 }

pub spec fn Write.is_valid(self) -> Bool {
  opaque

  claim if result {
    @address() % word_size == 0
      and @address() < address_limit
      and Int(@place()) == @address() * 256 + @lane()
  }

  @key & 0x7_f000 == 0
    and @key >> 16 < address_limit
    and @marks() != 0
    and every i in 0..word_size { @has_byte(i) or byte_of(@value, i) == 0 }
}

// The byte that this write gives to an address, as one lane's core sees it.
pub spec fn Write.byte(self, lane: Int, address: Int) -> u8? {
  opaque

  claim if result is not none {
    lane == @lane() and @address() <= address < @address() + word_size
  }

  if lane != @lane() or not @address() <= address < @address() + word_size { return none }
  if @has_byte(address - @address()) { byte_of(@value, address - @address()) } else { none }
}

// The address of one of the bytes that it writes.
pub spec fn Write.some_address(self) -> Int {
  opaque

  claim if @is_valid() { @byte(@lane(), result) is not none }

  @address() + @marks().trailing_zeros()
}

pub spec fn is_memory(memory: [u8]) -> Bool {
  memory.size % word_size == 0 and memory.size <= address_limit
}

// Whether a store of this width at this address is one that a core may make.
pub spec fn is_access(address: Int, width: Int, memory_size: Int) -> Bool {
  width is 1 | 2 | 4 | 8 and 0 <= address <= memory_size - width and address % width == 0
}

// The record of a store holds exactly the bytes that were stored, for its own core alone.
pub proof fn holds_its_store(lane: Lane, start: u64, width: Width, value: u64) {
  require is_access(Int(start), width, address_limit)

  spec write = Write(lane, start, width, value)
  claim write.is_valid() and write.lane() == lane and write.address() == Int(word_of(start))
  claim (write.marks() == 0xff) == (width == word_size)
  claim every other in 0..lane_count {
    every address in 0..address_limit {
      write.byte(other, address)
        == if other == lane { stored_byte(Int(start), width, value, address) } else { none }
    }
  }
}

// The address has to be a multiple of the width, which keeps the write inside one word.
pub inline fn Write.new(lane: Lane, address: u64, width: Width, value: u64) -> Write {
  // It holds and marks the bytes that it was given, and no others.
  claim if address < address_limit and address % u64(width) == 0 {
    result.lane() == lane and result.address() == Int(address) / word_size * word_size
  }

  claim if address % u64(width) == 0 {
    every i in 0..word_size {
      at = i - Int(address % 8)
      result.has_byte(i) == (0 <= at < width)
        and byte_of(result.value, i) == if 0 <= at < width { byte_of(value, at) } else { 0 }
    }
  }

  offset = Int(address & 7)
  Write {
    key: (place_of(lane, address) <<% 8) | (((u64(1) << width) - 1) << offset),
    value: low_bytes(value, width) <<% (8 * offset),
  }
}

// Identifies a core's word. Writes to the same place can be combined.
pub inline fn place_of(lane: Lane, address: u64) -> u64 { (word_of(address) <<% 8) | u64(lane) }

pub inline fn word_of(address: u64) -> u64 { address & ~u64(7) }

pub spec fn word_start(address: Int) -> Int { address - address % word_size }

pub inline fn Write.place(self) -> u64 { @key >> 8 }

pub inline fn Write.address(self) -> Size { Int(@key >> 16) }

pub inline fn Write.lane(self) -> Lane { Int((@key >> 8) & 15) }

pub fn Write.in_lane(self, lane: Lane) -> Write {
  claim if @is_valid() { result.is_valid() }
  claim every other in 0..lane_count {
    every address in 0..address_limit {
      result.byte(other, address) == if other == lane { @byte(@lane(), address) } else { none }
    }
  }

  Write { key: (@key & ~u64(0xff00)) | (u64(lane) << 8), value: @value }
}

pub inline fn Write.marks(self) -> u8 { u8.wrap(@key) }

pub fn Write.has_byte(self, i: Int) -> Bool { 0 <= i < word_size and (@marks() >> i) & 1 == 1 }

// Returns the word as it is after this write.
pub inline fn Write.over(self, word: u64) -> u64 {
  // A byte that isn't marked keeps its value, as long as `value` has zeros there.
  claim every i in 0..word_size {
    byte_of(result, i) == byte_of(@value, i) | if @has_byte(i) { 0 } else { byte_of(word, i) }
  }

  (word & unmarked_bytes[@marks()]) | @value
}

// Returns one write that does what an earlier one to the same place and then this one do.
pub inline fn Write.after(self, earlier: Write) -> Write {
  proved require @is_valid(), earlier.is_valid(), @place() == earlier.place()
  claim result.is_valid() and result.place() == @place()
  claim if earlier.marks() == 0xff { result.marks() == 0xff }
  claim every lane in 0..lane_count {
    every address in 0..address_limit {
      result.byte(lane, address) == (@byte(lane, address) else earlier.byte(lane, address))
    }
  }

  Write { key: earlier.key | @key, value: @over(earlier.value) }
}

pub inline fn Write.merge_into(self, edit memory: [u8]) {
  proved require @address() + word_size <= memory.size

  // It changes just its own word, and there `over` says which bytes.
  claim memory.load_le64(@address()) == @over((old memory).load_le64(@address()))
    and every at in 0..memory.size {
      @address() <= at < @address() + word_size or memory[at] == (old memory)[at]
    }

  claim if @is_valid() {
    every at in 0..memory.size { memory[at] == (@byte(@lane(), at) else (old memory)[at]) }
  }

  memory.store_le64(@address(), @over(memory.load_le64(@address())))
}

// Reads an unsigned number from the word that has its address.
pub inline fn number_in(word: u64, address: u64, width: Width) -> u64 {
  claim if address % u64(width) == 0 {
    every i in 0..word_size {
      byte_of(result, i) == if i < width { byte_of(word, Int(address % 8) + i) } else { 0 }
    }
  }

  low_bytes(word >> (8 * Int(address & 7)), width)
}

inline fn low_bytes(value: u64, width: Width) -> u64 {
  value & (u64.max_value() >> (64 - 8 * width))
}

const unmarked_bytes: [u64; 256] = unmarked_bytes_table()

fn unmarked_bytes_table() -> [u64; 256] {
  var table = [u64(0); 256]
  for marks, edit bytes in table {
    for i in 0..word_size {
      if (marks >> i) & 1 == 0 { bytes |= u64(0xff) << (8 * i) }
    }
  }

  table
}

// Reads an unsigned number, lowest byte first.
pub inline fn load_number(bytes: [u8], offset: Size, width: Width) -> u64 {
  require offset + width <= bytes.size
  claim every i in 0..word_size {
    byte_of(result, i) == if i < width { bytes[offset + i] } else { 0 }
  }

  match width {
    1 => u64(bytes[offset])
    2 => u64(bytes.load_le16(offset))
    4 => u64(bytes.load_le32(offset))
    else => bytes.load_le64(offset)
  }
}

// Where the search for a number starts, in a hash table of 2 to the power of `bits` slots.
pub inline fn first_slot(number: u64, bits: SlotBits) -> Size {
  claim result < 1 << bits

  Int((number *% 0x9e37_79b9_7f4a_7c15) >> (64 - bits))
}

// A search gives up after this many slots. That hardly ever happens by chance, but a program's
// addresses can crowd one part of a table, and searching on would then take quadratic time.
pub const longest_search = 32

// Whether a search from `start` passes `slot` before it gets to `end`. It may wrap around.
pub spec fn passes(start: Int, slot: Int, end: Int) -> Bool {
  if start <= end { start <= slot < end } else { start <= slot or slot < end }
}

pub type SlotBits = Int where 1 <= it <= 56

// A sparse table settles most searches at the first slot, which the host can predict. This gives
// it four to eight slots for each item.
pub inline fn slot_bits_for(items: Size) -> SlotBits {
  require items < 1 << 54
  claim result > 1 and 4 * items < 1 << result

  items.bit_width() + 2
}

pub proof fn same_bytes(a: u64, b: u64) {
  require every i in 0..word_size { byte_of(a, i) == byte_of(b, i) }
  claim a == b
}

pub proof fn word_has_bytes(memory: [u8], start: Int) {
  require 0 <= start <= memory.size - word_size
  claim every i in 0..word_size { byte_of(memory.load_le64(start), i) == memory[start + i] }
}

// A write of a whole word needn't read the word first.
pub proof fn stored_whole(write: Write, before: [u8], memory: [u8]) {
  spec start = write.address()

  require write.is_valid(), write.marks() == 0xff, start + word_size <= memory.size == before.size
  require memory.load_le64(start) == write.value
  require every at in 0..memory.size { start <= at < start + word_size or memory[at] == before[at] }

  claim every at in 0..memory.size { memory[at] == (write.byte(write.lane(), at) else before[at]) }

  word_has_bytes(memory, start)
}
