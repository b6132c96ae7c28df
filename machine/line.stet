// A core's private copy of 64 bytes of memory, with a record of which ones it has written.

pub const line_size = 64

// A line's address divided by its size.
pub type LineNumber = u32 where it < 1 << 31

// The number of bytes in a load or a store.
pub type Width = Int where it is 1 | 2 | 4 | 8

// Bit i of `written` is set once byte i has been stored to.
pub data Line { number: LineNumber, written: u64, bytes: [u8; line_size] }

pub fn Line.copy_of(memory: [u8], number: LineNumber) -> Line {
  var line = Line { number, written: 0, bytes: [0; line_size] }
  start = line.address()
  line.bytes.copy_from(memory[start..start + line_size])
  line
}

pub fn Line.address(self) -> Size { Int(@number) * line_size }

pub spec fn Line.has_written(self, address: Int) -> Bool {
  @address() <= address < @address() + line_size and has_bit(@written, address - @address())
}

spec fn has_bit(bits: u64, i: Int) -> Bool { 0 <= i < 64 and (bits >> i) & 1 == 1 }

pub inline fn Line.store(edit self, offset: Size, width: Width, value: u64) {
  require offset + width <= line_size

  // It sets and marks the bytes that it was given, and no others.
  claim every i in 0..line_size {
    @bytes[i]
      == if offset <= i < offset + width {
        u8.wrap(value >> (8 * (i - offset)))
      } else {
        (old @bytes)[i]
      }
  }

  claim every i in 0..line_size {
    has_bit(@written, i) == (offset <= i < offset + width or has_bit(old @written, i))
  }

  store_number(edit @bytes, offset, width, value)
  @written |= ((u64(1) << width) - 1) <<% offset
}

// Copies the bytes that were written into memory. The rest may be stale, and are left out.
pub fn Line.merge_into(self, edit memory: [u8]) {
  claim every address in 0..memory.size {
    memory[address]
      == if @has_written(address) { @bytes[address - @address()] } else { (old memory)[address] }
  }

  copy_marked(@bytes, @written, edit memory[@address()..@address() + line_size])
}

inline fn copy_marked(source: [u8], marks: u64, edit target: [u8]) {
  require source.size == line_size, target.size == line_size
  claim every i in 0..line_size {
    target[i] == if has_bit(marks, i) { source[i] } else { (old target)[i] }
  }

  if marks == u64.max_value() {
    target.copy_from(source)
    return
  }

  var remaining = marks
  while remaining != 0 {
    invariant remaining & ~marks == 0
    invariant every i in 0..line_size {
      target[i]
        == if has_bit(marks, i) and not has_bit(remaining, i) { source[i] } else { (old target)[i] }
    }

    (offset, word_marks, rest) = first_marked_word(remaining)
    copy_marked_word(source[offset..offset + 8], word_marks, edit target[offset..offset + 8])
    remaining = rest
  }
}

// Returns the offset of the first word that has a mark, its eight marks, and all the other marks.
inline fn first_marked_word(marks: u64) -> (Int, u8, u64) {
  require marks != 0
  claim 0 <= result.0 <= line_size - 8 and result.2 & ~marks == 0
  claim every i in 0..8 { has_bit(result.1, i) == has_bit(marks, result.0 + i) } by bits
  claim every i in 0..64 {
    has_bit(result.2, i) == (has_bit(marks, i) and not (result.0 <= i < result.0 + 8))
  } by bits

  offset = marks.trailing_zeros() / 8 * 8
  (offset, u8.wrap(marks >> offset), marks & ~(u64(0xff) <<% offset))
}

inline fn copy_marked_word(source: [u8], marks: u8, edit target: [u8]) {
  require source.size == 8, target.size == 8
  claim every i in 0..8 {
    target[i] == if has_bit(marks, i) { source[i] } else { (old target)[i] }
  }

  mask = bits_to_bytes(marks)
  target.store_le64(0, (target.load_le64(0) & ~mask) | (source.load_le64(0) & mask))
}

// Widens each bit to a whole byte, so that 0b101 becomes 0xff00ff.
fn bits_to_bytes(bits: u8) -> u64 {
  claim every i in 0..8 {
    u8.wrap(result >> (8 * i)) == if (bits >> i) & 1 == 1 { 0xff } else { 0 }
  } by bits

  // Byte i keeps just bit i. Adding 0x7f then carries into the byte's top bit if that one is set.
  isolated = (u64(bits) * 0x0101_0101_0101_0101) & 0x8040_2010_0804_0201
  (((isolated + 0x7f7f_7f7f_7f7f_7f7f) >> 7) & 0x0101_0101_0101_0101) * 0xff
}

// Reads an unsigned number, lowest byte first.
pub inline fn load_number(bytes: [u8], offset: Size, width: Width) -> u64 {
  require offset + width <= bytes.size

  match width {
    1 => u64(bytes[offset])
    2 => u64(bytes.load_le16(offset))
    4 => u64(bytes.load_le32(offset))
    else => bytes.load_le64(offset)
  }
}

// Writes the low bytes of a number, lowest first.
pub inline fn store_number(edit bytes: [u8], offset: Size, width: Width, value: u64) {
  require offset + width <= bytes.size

  match width {
    1 => bytes[offset] = u8.wrap(value)
    2 => bytes.store_le16(offset, u16.wrap(value))
    4 => bytes.store_le32(offset, u32.wrap(value))
    else => bytes.store_le64(offset, value)
  }
}
