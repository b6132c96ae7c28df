test "spans give back their memory, and have no word that's zero" (words: List<u64?>) {
  var memory = List<u8>()
  for word in words { memory.put_le64(word else 0) }
  spans = spans_of(memory)
  expect memory_from(spans, memory.size) == memory
  expect spans.sum(span => span.bytes.size) == 8 * words.count(word => word is some(n) and n != 0)
}

test "neighboring words are one span" {
  var memory = List.filled(64, u8(0))
  for address in [15, 16, 40] { memory[address] = 1 }
  expect spans_of(memory).map(span => (span.zeros, span.bytes.size)) == [(8, 16), (16, 8)]
}

test "spans that don't fit are refused" {
  first = Span { zeros: 2, bytes: "ab" }
  expect memory_from([first, Span { zeros: 3, bytes: "c" }], 8) is not none
  expect memory_from([first, Span { zeros: 3, bytes: "cd" }], 8) is none
  expect memory_from([first, Span { zeros: each(5, 1 << 56), bytes: "" }], 8) is none
}
