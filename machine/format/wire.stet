// Writes and reads Stet's binary format (`stet doc BYTES`) a piece at a time. The library only
// handles a whole value, and so needs every item of a list in memory at once.

import bytes { Anywhere, Bytes, number_of_name, try_decode_at, written }

// Each value starts with a head, which has its kind and a number. That's the integer itself, or a
// count of bytes, items, fields or rows.
pub table Kind | first_byte: u8 {
  integer      | 0
  bytes        | 64
  list         | 96
  record       | 128
  rows         | 160
}

// A number below this is added to the first byte. A larger one follows it, in as few bytes as it
// can, and the first byte says how many.
const first_long = 24

// A number's bytes, from the lowest up to the last that isn't zero.
spec fn digits(number: Int) -> List<u8> {
  claim little_endian(result) == max(number, 0) and result.is_empty() == (number <= 0)
  claim result.last() != 0

  if number <= 0 { [] } else { [u8.wrap(number % 256)] + digits(number / 256) }
}

fn digit_count(number: Size) -> Int {
  claim 0 <= result <= 8
  claim result == digits(number).size

  var count = 0, rest = number
  while rest > 0 {
    invariant rest < 1 << (64 - 8 * count)

    (count, rest) = (count + 1, rest / 256)
  }

  count
}

pub spec fn head(kind: Kind, number: Int) -> List<u8> {
  opaque

  if number < first_long { return [u8.wrap(Int(kind.first_byte) + number)] }
  [u8.wrap(Int(kind.first_byte) + first_long - 1 + digits(number).size)] + digits(number)
}

pub inline fn head_size(number: Size) -> Size {
  if number < first_long { 1 } else { 1 + digit_count(number) }
}

pub inline fn put_head(edit out: List<u8>, kind: Kind, number: Size) {
  claim out == old out + head(kind, number)

  if number < first_long {
    out.push(kind.first_byte + u8(number))
    return
  }

  out.push(kind.first_byte + u8(first_long - 1 + digit_count(number)))
  var rest = number
  while rest > 0 {
    out.push(u8(rest % 256))
    rest /= 256
  }
}

pub spec fn sized(part: [u8]) -> List<u8> { head(:bytes, part.size) + part }

pub inline fn put_bytes(edit out: List<u8>, part: [u8]) {
  claim out == old out + sized(part)

  put_head(edit out, :bytes, part.size)
  out.extend(part)
}

// A record's fields have to be listed in order of `number_of_name`, which is that of their values.
pub fn names_of(fields: [Str]) -> List<u8> {
  var names = List<u8>()
  for field in fields { names.put_le16(number_of_name(field)) }
  names
}

// What goes before a record's values.
pub spec fn record_start(names: [u8]) -> List<u8> { head(:record, names.size / 2) + names }

pub fn put_record_start(edit out: List<u8>, names: [u8]) {
  claim out == old out + record_start(names)

  put_head(edit out, :record, names.size / 2)
  out.extend(names)
}

// Each method returns none if something else is next, and nothing more should be read after that.
pub data Reader { rest: [u8] }

// Whether it has gone past just this part, since it was `before`.
pub spec fn Reader.has_read(self, part: [u8], before: Reader) -> Bool {
  before.rest == part + @rest
}

pub inline fn Reader.head(edit self, kind: Kind) -> Size? {
  claim every number: Size {
    if (old @rest).starts_with(head(kind, number)) {
      result == number and @has_read(head(kind, number), old self)
    }
  }

  small = Int(try @rest.first()) - Int(kind.first_byte)
  if not (0 <= small < 32) { return none }
  @rest = @rest[1..]
  if small < first_long { return small }

  long = try @next(small - first_long + 1)
  var number = u64(0)
  for at, byte in reverse long {
    invariant Int(number) == little_endian(long[at..])

    number = number * 256 + u64(byte)
  }

  if number < first_long or long.last() == 0 { none } else { Size.of(number) }
}

pub inline fn Reader.next(edit self, count: Size) -> [u8]? {
  part = try @rest.slice(0, count)
  @rest = @rest[count..]
  part
}

pub inline fn Reader.bytes(edit self) -> [u8]? {
  claim every part: [u8] {
    if (old @rest).starts_with(sized(part)) { result == part and @has_read(sized(part), old self) }
  }

  @next(try @head(:bytes))
}

pub fn Reader.value<T: Bytes<Anywhere> + Equal>(edit self) -> T? {
  claim every value: T {
    if (old @rest).starts_with(written(value)) {
      result == value and @has_read(written(value), old self)
    }
  }

  var end = 0
  value = try try_decode_at<T>(@rest, edit end)
  _ = try @next(try Size.of(end))
  value
}

pub fn Reader.record_start(edit self, names: [u8]) -> Bool {
  claim @rest.size <= (old @rest).size
  claim if (old @rest).starts_with(record_start(names)) {
    result and @has_read(record_start(names), old self)
  }

  @head(:record) == names.size / 2 and @next(names.size) == names
}
