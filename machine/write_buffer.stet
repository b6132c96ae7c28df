// Holds one core's writes until the end of the round.
//
// Shared memory doesn't change while the cores run. So the first write to a line copies it, and
// from then on the core reads that copy. Memory has to be a whole number of lines, and each access
// has to be aligned to its width, which keeps it inside one line.

import ./line { Line, LineNumber, Width, line_size, load_number }
import ./line_index { LineIndex }

pub type WriteBuffer { pub readonly lines: List<Line>, index: LineIndex }

pub fn WriteBuffer.new() -> WriteBuffer { WriteBuffer { lines: [], index: LineIndex() } }

pub inline fn WriteBuffer.load(self, memory: [u8], address: Size, width: Width) -> u64 {
  if @index.find(line_of(address)) is some(position) {
    load_number(@lines[position].bytes, address % line_size, width)
  } else {
    load_number(memory, address, width)
  }
}

pub inline fn WriteBuffer.store(edit self, memory: [u8], address: Size, width: Width, value: u64) {
  position = @index.find(line_of(address)) else @add_line(memory, line_of(address))
  @lines[position].store(address % line_size, width, value)
}

pub fn WriteBuffer.merge_into(self, edit memory: [u8]) {
  claim every address in 0..memory.size {
    memory[address] == (buffered_byte(@lines, address) else (old memory)[address])
  }

  for line in @lines { line.merge_into(edit memory) }
}

// The byte that a buffer's lines hold for an address, if it was written.
pub spec fn buffered_byte(lines: [Line], address: Int) -> u8? {
  last = try lines.last()
  if last.has_written(address) { return last.bytes[address - last.address()] }
  buffered_byte(lines[..lines.size - 1], address)
}

pub fn WriteBuffer.clear(edit self) {
  @lines.clear()
  @index.clear()
}

fn WriteBuffer.add_line(edit self, memory: [u8], number: LineNumber) -> Size {
  @index.add(number)
  @lines.push(Line.copy_of(memory, number))
  @lines.size - 1
}

fn line_of(address: Size) -> LineNumber { u32(address / line_size) }
