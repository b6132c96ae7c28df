import bytes { encode }

import ../../tests/whole { SpanRow }
import ./spans { Span }

test "a table starts as the library's does" {
  count = each(0, 1, 23, 24, 300)
  var out = List<u8>()
  put_table_start(edit out, count, Span.names)
  expect encode(List.filled(count, SpanRow { zeros: 0, bytes: [] }))
    == out + [u8(0), 64].repeat(count)

  var reader = Reader { rest: out }
  expect read_table_start(edit reader, Span.names)?.count == count and reader.rest.is_empty()
}
