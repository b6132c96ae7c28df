// Memory without its zeros, as a checkpoint has it.

import ./write { word_size }

// Some bytes, and the number of zeros between them and the span before.
pub data Span { zeros: Size, bytes: [u8] }

// Each span is a run of words that aren't zero. The zeros after the last are left out.
pub fn spans_of(memory: [u8]) -> List<Span> {
  require memory.size % word_size == 0

  var spans = List<Span>(), done = 0
  loop {
    invariant 0 <= done <= memory.size and done % word_size == 0

    var start = done
    while start < memory.size and memory.load_le64(start) == 0 {
      invariant done <= start <= memory.size and start % word_size == 0

      start += word_size
    }

    if start == memory.size { return spans }

    var end = start + word_size
    while end < memory.size and memory.load_le64(end) != 0 {
      invariant start < end <= memory.size and end % word_size == 0

      end += word_size
    }

    spans.push(Span { zeros: start - done, bytes: memory[start..end] })
    done = end
  }
}

// Returns none if the spans don't fit. The host only has to find room for the pages that they
// touch.
pub fn memory_from(spans: [Span], size: Size) -> List<u8>? {
  claim if result is some(memory) { memory.size == size }

  var memory = List.filled(size, u8(0)), done = 0
  for span in spans {
    start = done + span.zeros
    if span.bytes.size > size - start { return none }
    done = start + span.bytes.size
    memory[start..done].copy_from(span.bytes)
  }

  memory
}
