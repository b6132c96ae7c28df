import bytes { encode, try_decode }

data Pair is Bytes { zeros: Size, bytes: [u8] }

const pair_names = names_of(["zeros", "bytes"])

test "a number of any length is written as the library writes it, and reads back" {
  number = (1 << each(0..56)) + each(-1, 0, 7, 8)
  var out = List<u8>()
  put_head(edit out, :integer, number)
  expect out == encode(number) and head_size(number) == out.size

  var reader = Reader { rest: out }
  expect reader.head(:integer) == number and reader.rest.is_empty()
}

test "a head is read just if the library reads it" (first: u8, after: List<u8>) {
  input = concat([[first % 40], after.first_items(8)])
  var reader = Reader { rest: input }, end = 0
  expected = try_decode_at<Size>(input, edit end)
  expect reader.head(:integer) == expected
  if expected is not none { expect reader.rest == input[end..] }
}

test "a record starts as the library's does" {
  var out = List<u8>()
  put_record_start(edit out, pair_names)
  expect try_decode<Pair>(out + [7, 64]) == Pair { zeros: 7, bytes: [] }

  var reader = Reader { rest: out }, other = Reader { rest: out }
  expect reader.record_start(pair_names) and not other.record_start(names_of(["zeros", "cores"]))
}
