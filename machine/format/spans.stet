// Memory without its zeros, as a checkpoint has it. There can be a span for every other word, so
// they're written and read one at a time.

import ../rules { address_limit }
import ./table { Row, put_table_start, read_rows, table_of, table_start_size, values_of }
import ./wire { Reader, head, head_size, names_of, put_bytes, put_head, sized }
import ../write { word_size }

// Some bytes, and the number of zeros between them and the span before.
pub data Span { zeros: Size, bytes: [u8] }

pub Span is Row {
  names = names_of(["zeros", "bytes"])

  spec fn values(self) -> List<u8> { head(:integer, @zeros) + sized(@bytes) }

  inline fn put(self, edit out: List<u8>) {
    put_head(edit out, :integer, @zeros)
    put_bytes(edit out, @bytes)
  }

  inline fn read(edit reader: Reader) -> Span? {
    Span { zeros: try reader.head(:integer), bytes: try reader.bytes() }
  }
}

// Long runs of zeros are passed over this many bytes at a time.
const block_size = 128

pub spec fn expanded(spans: [Span]) -> List<u8> {
  spans.flat_map(span => repeated_byte(0, span.zeros) + span.bytes)
}

// Whether memory is these spans, and then zeros.
pub spec fn make_up(spans: [Span], memory: [u8]) -> Bool {
  start = expanded(spans)
  start.size <= memory.size and memory == start + repeated_byte(0, memory.size - start.size)
}

fn Span.end(self) -> Int { @zeros + @bytes.size }

// A span is a run of words that aren't zero.
inline fn first_span(memory: [u8]) -> Span? {
  require memory.size % word_size == 0
  claim never panics
  claim terminates
  claim if result is some(span) {
    0 < span.end() <= memory.size
      and span.end() % word_size == 0
      and memory[..span.end()] == repeated_byte(0, span.zeros) + span.bytes
  } else {
    memory == repeated_byte(0, memory.size)
  }

  var start = 0
  while memory.size - start >= block_size and are_zeros(memory[start..start + block_size]) {
    invariant 0 <= start <= memory.size and start % word_size == 0

    start += block_size
  }

  while start < memory.size and memory.load_le64(start) == 0 {
    invariant 0 <= start <= memory.size and start % word_size == 0
    invariant every at in 0..start { memory[at] == 0 }

    start += word_size
  }

  if start == memory.size { return none }

  var end = start + word_size
  while end < memory.size and memory.load_le64(end) != 0 {
    invariant start < end <= memory.size and end % word_size == 0

    end += word_size
  }

  Span { zeros: start, bytes: memory[start..end] }
}

inline fn are_zeros(block: [u8]) -> Bool {
  require block.size == block_size
  claim if result {
    every byte in block { byte == 0 }
  }

  var bits = u64(0)
  for i in 0..block_size / word_size { bits |= block.load_le64(i * word_size) }
  bits == 0
}

// The zeros after the last span are left out.
pub spec fn spans_of(memory: [u8]) -> List<Span> {
  opaque

  decreases memory.size
  claim result.size <= min(memory.size, address_limit)
  claim if memory.size <= address_limit and memory.size % word_size == 0 { make_up(result, memory) }

  if memory.size > address_limit or memory.size % word_size != 0 { return [] }
  first = first_span(memory) else return []
  [first] + spans_of(memory[first.end()..])
}

// What a first pass finds out about memory's spans: how many there are, and the size of their rows.
// A long span is slow to find again, so `long_spans` keeps some, with where their zeros start.
data Survey { count: Size, size: Int, long_spans: List<(Size, Span)> }

// This many long spans take 32 MiB.
const most_long_spans = 1 << 20

spec fn Survey.is_of(self, memory: [u8]) -> Bool {
  @count == spans_of(memory).size
    and 0 <= @size <= 4 * memory.size
    and every entry in @long_spans { starts_at(memory, entry.0, entry.1) }
}

// A list that grows can be copied, so this first makes exact room for the table and `more` bytes.
pub simd fn put_memory(edit out: List<u8>, memory: [u8], more: Size) {
  require memory.size % word_size == 0, memory.size <= address_limit
  claim never panics
  claim out == old out + table_of(spans_of(memory))

  survey = survey_of(memory)
  out.reserve_exact(table_start_size(survey.count, Span.names) + survey.size + more)
  put_table_start(edit out, survey.count, Span.names)
  put_spans(edit out, memory, survey)
}

inline fn survey_of(memory: [u8]) -> Survey {
  require memory.size % word_size == 0, memory.size <= address_limit
  claim result.is_of(memory)

  var long_spans = List<(Size, Span)>(), count = 0, size = 0, done = 0
  while first_span(memory[done..]) is some(span) {
    invariant 0 <= size <= 4 * done
    invariant count + spans_of(memory[done..]).size == spans_of(memory).size

    if span.end() >= block_size and long_spans.size < most_long_spans {
      long_spans.push((done, span))
    }

    (count, done) = (count + 1, done + span.end())
    size += head_size(span.zeros) + head_size(span.bytes.size) + span.bytes.size
  }

  Survey { count, size, long_spans }
}

inline fn put_spans(edit out: List<u8>, memory: [u8], survey: Survey) {
  require memory.size % word_size == 0, memory.size <= address_limit
  proved require survey.is_of(memory)
  claim out == old out + values_of(spans_of(memory))

  var at = 0, next_long = 0
  for written in 0..survey.count {
    invariant 0 <= at <= memory.size and at % word_size == 0
    invariant spans_of(memory[at..]) == spans_of(memory)[written..]

    span = if survey.long_spans.get(next_long) is some((start, known)) and start == at {
      next_long += 1
      known
    } else {
      first_span(memory[at..]) else panic("a span that was counted is gone")
    }

    span.put(edit out)
    at += span.end()
  }
}

spec fn starts_at(memory: [u8], at: Size, span: Span) -> Bool {
  at <= memory.size <= address_limit
    and (memory.size - at) % word_size == 0
    and first_span(memory[at..]) == span
}

// Checks that a table of spans is next, and returns its bytes.
pub fn skip_spans(edit reader: Reader) -> [u8]? {
  claim never allocates
  claim every spans: [Span] {
    if (old reader).rest.starts_with(table_of(spans)) {
      result == table_of(spans) and reader.has_read(table_of(spans), old reader)
    }
  }

  start = reader.rest
  if not read_rows<Span>(edit reader, (_, _, _) => true) { return none }
  start[..start.size - reader.rest.size]
}

// Returns none if the spans don't fit. The host only has to find room for the pages that they
// touch.
pub fn memory_from(table: [u8], size: Size) -> List<u8>? {
  claim if result is some(memory) { memory.size == size }
  claim every spans: [Span] {
    if table == table_of(spans) {
      if result is some(memory) { make_up(spans, memory) } else { expanded(spans).size > size }
    }
  }

  var reader = Reader { rest: table }, memory = List.filled(size, u8(0)), done = 0
  fits = read_rows<Span>(edit reader, (span, index, _) => {
    invariant memory.size == size and 0 <= done <= size
    invariant every spans: [Span] {
      if table == table_of(spans) {
        done == expanded(spans[..index]).size and make_up(spans[..index], memory)
      }
    }

    start = done + span.zeros
    if span.bytes.size > size - start { return false }
    done = start + span.bytes.size
    memory[start..done].copy_from(span.bytes)
    true
  })

  if fits { memory } else { none }
}
