// Memory without its zeros, as a checkpoint has it.

import ./write { word_size }

// Some bytes, and the number of zeros between them and the span before.
pub data Span { zeros: Size, bytes: [u8] }

pub spec fn expanded(spans: [Span]) -> List<u8> {
  spans.flat_map(span => repeated_byte(0, span.zeros) + span.bytes)
}

// Whether memory is these spans, and then zeros.
pub spec fn make_up(spans: [Span], memory: [u8]) -> Bool {
  start = expanded(spans)
  start.size <= memory.size and memory == start + repeated_byte(0, memory.size - start.size)
}

// Each span is a run of words that aren't zero. The zeros after the last are left out.
pub fn spans_of(memory: [u8]) -> List<Span> {
  require memory.size % word_size == 0
  claim make_up(result, memory)

  var spans = List<Span>(), done = 0
  loop {
    invariant 0 <= done <= memory.size and done % word_size == 0
    invariant expanded(spans) == memory[..done]

    var start = done
    while start < memory.size and memory.load_le64(start) == 0 {
      invariant done <= start <= memory.size and start % word_size == 0
      invariant every at in done..start { memory[at] == 0 }

      start += word_size
    }

    if start == memory.size { return spans }

    var end = start + word_size
    while end < memory.size and memory.load_le64(end) != 0 {
      invariant start < end <= memory.size and end % word_size == 0

      end += word_size
    }

    spans.push(Span { zeros: start - done, bytes: memory[start..end] })
    done = end
  }
}

// Returns none if the spans don't fit. The host only has to find room for the pages that they
// touch.
pub fn memory_from(spans: [Span], size: Size) -> List<u8>? {
  claim if result is some(memory) { memory.size == size and make_up(spans, memory) }
  claim (result is none) == (expanded(spans).size > size)

  var memory = List.filled(size, u8(0)), done = 0
  for i, span in spans {
    invariant memory.size == size
      and done == expanded(spans[..i]).size
      and make_up(spans[..i], memory)

    start = done + span.zeros
    if span.bytes.size > size - start { return none }
    done = start + span.bytes.size
    memory[start..done].copy_from(span.bytes)
  }

  memory
}
