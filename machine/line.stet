// A core's private copy of 64 bytes of memory, with a record of which ones it has written.

pub const line_size = 64

// A line's address divided by its size.
pub type LineNumber = u32 where it < 1 << 31

// The number of bytes in a load or a store.
pub type Width = Int where it is 1 | 2 | 4 | 8

// Bit i of `written` is set once byte i has been stored to.
pub data Line { number: LineNumber, written: u64, bytes: [u8; line_size] }

pub fn Line.copy_of(memory: [u8], number: LineNumber) -> Line {
  var line = Line { number, written: 0, bytes: [0; line_size] }
  start = line.address()
  line.bytes.copy_from(memory[start..start + line_size])
  line
}

pub fn Line.address(self) -> Size { Int(@number) * line_size }

pub inline fn Line.store(edit self, offset: Size, width: Width, value: u64) {
  require offset + width <= line_size

  store_number(edit @bytes, offset, width, value)
  @written |= ((u64(1) << width) - 1) <<% offset
}

// Copies the bytes that were written into memory. The rest may be stale, and are left out.
pub fn Line.merge_into(self, edit memory: [u8]) {
  edit target = memory[@address()..@address() + line_size]
  if @written == u64.max_value() {
    target.copy_from(@bytes)
    return
  }

  var remaining = @written
  while remaining != 0 {
    offset = remaining.trailing_zeros() / 8 * 8
    mask = bits_to_bytes(u8.wrap(remaining >> offset))
    target.store_le64(
      offset,
      (target.load_le64(offset) & ~mask) | (@bytes.load_le64(offset) & mask),
    )
    remaining &= ~(u64(0xff) <<% offset)
  }
}

// Widens each bit to a whole byte, so that 0b101 becomes 0xff00ff.
fn bits_to_bytes(bits: u8) -> u64 {
  // Byte i keeps just bit i. Adding 0x7f then carries into the byte's top bit if that one is set.
  isolated = (u64(bits) * 0x0101_0101_0101_0101) & 0x8040_2010_0804_0201
  (((isolated + 0x7f7f_7f7f_7f7f_7f7f) >> 7) & 0x0101_0101_0101_0101) * 0xff
}

// Reads an unsigned number, lowest byte first.
pub inline fn load_number(bytes: [u8], offset: Size, width: Width) -> u64 {
  require offset + width <= bytes.size

  match width {
    1 => u64(bytes[offset])
    2 => u64(bytes.load_le16(offset))
    4 => u64(bytes.load_le32(offset))
    else => bytes.load_le64(offset)
  }
}

// Writes the low bytes of a number, lowest first.
pub inline fn store_number(edit bytes: [u8], offset: Size, width: Width, value: u64) {
  require offset + width <= bytes.size

  match width {
    1 => bytes[offset] = u8.wrap(value)
    2 => bytes.store_le16(offset, u16.wrap(value))
    4 => bytes.store_le32(offset, u32.wrap(value))
    else => bytes.store_le64(offset, value)
  }
}
