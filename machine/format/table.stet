// A list of records in Stet's binary format, which is written and read a row at a time.

import ./wire { Kind, Reader, head, head_size, put_head }

// A record that a table can hold.
pub trait Row: Equal + Copy {
  // From `names_of`.
  const names: [u8]

  // Its fields' values, in the order of `names`.
  spec values(self) -> List<u8>

  put(self, edit out: List<u8>)
    claim out == old out + @values()

  read(edit reader: Reader) -> Self?
    claim reader.rest.size <= (old reader).rest.size
    claim every row: Self {
      if (old reader).rest.starts_with(row.values()) {
        result == row and reader.has_read(row.values(), old reader)
      }
    }
}

pub spec fn values_of<T: Row>(rows: [T]) -> List<u8> { rows.flat_map(row => row.values()) }

// The bytes that a checkpoint has for these rows.
pub spec fn table_of<T: Row>(rows: [T]) -> List<u8> {
  opaque
  table_start(rows.size, T.names) + values_of(rows)
}

// What goes before a list of records. Each record is then a row of just its values.
pub spec fn table_start(count: Int, names: [u8]) -> List<u8> {
  opaque

  if count == 0 { return head(:list, 0) }
  head(:rows, count) + head(:integer, names.size / 2) + names
}

pub fn table_start_size(count: Size, names: [u8]) -> Int {
  if count == 0 { 1 } else { head_size(count) + head_size(names.size / 2) + names.size }
}

pub fn put_table_start(edit out: List<u8>, count: Size, names: [u8]) {
  claim out == old out + table_start(count, names)

  if count == 0 { return put_head(edit out, :list, 0) }
  put_head(edit out, :rows, count)
  put_head(edit out, :integer, names.size / 2)
  out.extend(names)
}

// The format also allows a plain list of whole records, each with its own names. A machine only
// writes one if it's empty.
data TableStart { count: Size, is_plain_list: Bool }

fn read_table_start(edit reader: Reader, names: [u8]) -> TableStart? {
  require names.size % 2 == 0
  claim reader.rest.size <= (old reader).rest.size
  claim every count: Size {
    if (old reader).rest.starts_with(table_start(count, names)) {
      result == TableStart { count, is_plain_list: count == 0 }
        and reader.has_read(table_start(count, names), old reader)
    }
  }

  if (try reader.rest.first()) < Kind.rows.first_byte {
    return TableStart { count: try reader.head(:list), is_plain_list: true }
  }

  count = try reader.head(:rows)
  found = try reader.next(try Size.of(2 * try reader.head(:integer)))
  if count > 0 and found != names { none } else { TableStart { count, is_plain_list: false } }
}

// Reads a table and keeps none of it. `accept` is given each row, its index and the number of rows.
// Returns false if something else is next, or as soon as `accept` does.
pub inline fn read_rows<T: Row>(edit reader: Reader, accept: fn(take T, Int, Int) -> Bool) -> Bool {
  spec start = reader.rest
  TableStart { count, is_plain_list } = read_table_start(edit reader, T.names) else return false
  for index in 0..count {
    invariant reader.rest.size <= start.size
    invariant every rows: [T] {
      if start.starts_with(table_of(rows)) {
        reader.rest == values_of(rows[index..]) + start[table_of(rows).size..]
      }
    }

    if is_plain_list and not reader.record_start(T.names) { return false }
    row = T.read(edit reader) else return false
    if not accept(row, index, count) { return false }
  }

  true
}
