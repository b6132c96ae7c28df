import bytes { encode, try_decode }

import ../../tests/whole { SpanRow }

fn table_for(memory: [u8]) -> List<u8> {
  var table = List<u8>()
  put_memory(edit table, memory, 0)
  table
}

fn spans_in(table: [u8]) -> List<SpanRow> {
  try_decode<List<SpanRow>>(table) else panic("unreadable")
}

test "spans give back their memory, and have no word that's zero" (words: List<u64?>) {
  var memory = List<u8>()
  for word in words { memory.put_le64(word else 0) }
  table = table_for(memory)
  expect memory_from(table, memory.size) == memory
  expect spans_in(table).sum(span => span.bytes.size)
    == 8 * words.count(word => word is some(n) and n != 0)
}

test "neighboring words are one span" {
  var memory = List.filled(64, u8(0))
  for address in [15, 16, 40] { memory[address] = 1 }
  expect spans_in(table_for(memory)).map(span => (span.zeros, span.bytes.size))
    == [(8, 16), (16, 8)]
}

test "a byte is found anywhere in a long run of zeros" {
  var memory = List.filled(3 * block_size + word_size, u8(0))
  address = each(0..memory.size)
  memory[address] = 1
  expect spans_in(table_for(memory)).map(span => (span.zeros, span.bytes.size))
    == [(address.round_down(word_size), word_size)]
}

fn fits(first: SpanRow, second: SpanRow) -> Bool {
  memory_from(encode([first, second]), 8) is not none
}

test "spans that don't fit are refused" {
  first = SpanRow { zeros: 2, bytes: "ab" }
  expect fits(first, SpanRow { zeros: 3, bytes: "c" })
  expect not fits(first, SpanRow { zeros: 3, bytes: "cd" })
  expect not fits(first, SpanRow { zeros: each(5, Size.largest()), bytes: "" })
}
