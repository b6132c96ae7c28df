// Holds the writes of a gang's cores until the end of the round. Each core sees only its own.
//
// A store just appends to a log. A load looks there only if its address is inside the span that its
// core has written, and the log isn't indexed until one does. Memory has to be a whole number of
// words.

import ./row { Lane, Lanes, Row, each_lane, lane_count, lanes_where, pack, update_lanes }
import ./write {
  SlotBits, Width, Write, first_slot, load_number, number_in, place_of, slot_bits_for, word_of,
  word_size,
}

// A log that's this long combines its writes before it grows, so that it can't grow without end.
const long_log = 1 << 16

type Base = Int where it >= 1

// The log is the first `count` of `keys` and `values`. The first `indexed` of those are all to
// different places, and are in the hash table, which is the start of `slots`. A slot has a position
// in the log plus `base`. Lower numbers are vacant, so raising `base` empties the table. The
// writes before `first_partial` are all of whole words.
//
// `lowest` and `highest` have the addresses of the words at the ends of each core's span.
// `searches` counts the words that `load_lanes` has had to look up in this round, and it passes
// them to `search` in `wanted` and `found`.
pub type WriteBuffer {
  keys: List<u64> = [],
  values: List<u64> = [],
  pub readonly count: Size = 0,
  indexed: Size = 0,
  first_partial: Int = Int.max_value(),
  slots: List<Int> = [],
  slot_bits: SlotBits = 1,
  base: Base = 1,
  pub readonly searches: Int = 0,
  lowest: Row = [u64.max_value(); lane_count],
  highest: Row = [0; lane_count],
  wanted: Row = [0; lane_count],
  found: Row = [0; lane_count],
}

pub fn WriteBuffer.new() -> WriteBuffer { WriteBuffer {} }

pub inline fn WriteBuffer.store(edit self, lane: Lane, address: Size, width: Width, value: u64) {
  write = Write(lane, u64(address), width, value)

  // A core that reads what it writes would have the log indexed after each store.
  if @indexed == @count and @count > 0 and @find(write.place()).1 is some(earlier) {
    @overwrite(earlier, write)
  } else {
    @add(write)
  }
}

inline fn WriteBuffer.overwrite(edit self, position: Size, write: Write) {
  @keys[position] |= write.key
  @values[position] = write.over(@values[position])
}

pub inline fn WriteBuffer.add(edit self, write: Write) {
  if @count == @keys.size { @make_room() }
  if write.marks() != 0xff { @first_partial = min(@first_partial, @count) }
  @keys[@count] = write.key
  @values[@count] = write.value
  @count += 1
  @lowest[write.lane()] = min(@lowest[write.lane()], u64(write.address()))
  @highest[write.lane()] = max(@highest[write.lane()], u64(write.address()))
}

pub inline fn WriteBuffer.load(
  edit self,
  lane: Lane,
  memory: [u8],
  address: Size,
  width: Width,
) -> u64 {
  word = word_of(u64(address))
  if word < @lowest[lane] or word > @highest[lane] { return load_number(memory, address, width) }
  @combine()
  number_in(@own_view(place_of(lane, word), memory.load_le64(Int(word))), u64(address), width)
}

// Stores for several cores at once.
pub inline fn WriteBuffer.store_lanes(
  edit self,
  lanes: Lanes,
  addresses: Row,
  width: Width,
  value: fn(Lane) -> u64,
) {
  if @count + lane_count > @keys.size { @make_room() }
  at = @count
  if width < word_size { @first_partial = min(@first_partial, at) }
  pack(lane => Write(lane, addresses[lane], width, 0).key, lanes, edit @keys[at..at + lane_count])
  pack(
    lane => Write(lane, addresses[lane], width, value(lane)).value,
    lanes,
    edit @values[at..at + lane_count],
  )
  @count = at + lanes.count_ones()
  update_lanes(edit @lowest, lanes, (lane, low) => min(low, word_of(addresses[lane])))
  update_lanes(edit @highest, lanes, (lane, high) => max(high, word_of(addresses[lane])))
}

// Loads for several cores at once, and replaces each address with its number. The other lanes'
// addresses have to be in memory too.
pub inline fn WriteBuffer.load_lanes(
  edit self,
  lanes: Lanes,
  memory: [u8],
  edit row: Row,
  width: Width,
) {
  var starts = [u64(0); lane_count], words = [u64(0); lane_count]
  for lane in 0..lane_count { starts[lane] = word_of(row[lane]) }

  // The load's own guard refuses an address that wraps, and a second guard would prevent a gather.
  for lane in 0..lane_count { words[lane] = memory.load_le64(Int.wrap(starts[lane])) }

  in_span = lanes_where(lane => (@lowest[lane] <= starts[lane]) & (starts[lane] <= @highest[lane]))
  if in_span & lanes != 0 {
    for lane in 0..lane_count { (@wanted[lane], @found[lane]) = (row[lane], words[lane]) }
    @search(in_span & lanes)
    for lane in 0..lane_count { (row[lane], words[lane]) = (@wanted[lane], @found[lane]) }
  }

  for lane in 0..lane_count { row[lane] = number_in(words[lane], row[lane], width) }
}

// Lays the cores' own writes to the `wanted` addresses over the words that were `found` in memory.
fn WriteBuffer.search(edit self, lanes: Lanes) {
  @searches += lanes.count_ones()
  @combine()
  each_lane(lanes, lane => {
    @found[lane] = @own_view(place_of(lane, @wanted[lane]), @found[lane])
  })
}

// Returns a word of memory as one core sees it.
inline fn WriteBuffer.own_view(self, place: u64, shared_word: u64) -> u64 {
  if @find(place).1 is some(position) { @write(position).over(shared_word) } else { shared_word }
}

inline fn WriteBuffer.write(self, position: Size) -> Write {
  Write { key: @keys[position], value: @values[position] }
}

// Visits the writes, with each core's in the order that it made them.
pub inline fn WriteBuffer.each_write(self, visit: fn(Write)) {
  (keys, values) = (@keys[..@count], @values[..@count])
  for i, key in keys { visit(Write { key, value: values[i] }) }
}

// Writes the log to memory, without regard to which core is the highest.
pub fn WriteBuffer.merge_into(self, edit memory: [u8]) {
  (keys, values) = (@keys[..@count], @values[..@count])
  whole = min(@first_partial, @count)
  for i in 0..whole {
    memory.store_le64(Write { key: keys[i], value: 0 }.address(), values[i])
  }

  for i in whole..@count {
    Write { key: keys[i], value: values[i] }.merge_into(edit memory)
  }
}

// Indexes the whole log, and leaves just one write to each place.
pub inline fn WriteBuffer.combine(edit self) {
  if @indexed < @count { @index_the_rest() }
}

fn WriteBuffer.index_the_rest(edit self) {
  if slot_bits_for(@count) > @slot_bits { @empty_index(@count) }
  if @first_partial < @count { @first_partial = min(@first_partial, @indexed) }
  for position in @indexed..@count {
    write = @write(position)
    (at, found) = @find(write.place())
    if found is some(earlier) {
      @overwrite(earlier, write)
    } else {
      @keys[@indexed] = write.key
      @values[@indexed] = write.value
      @slots[at] = @base + @indexed
      @indexed += 1
    }
  }

  @count = @indexed
}

// Returns the slot that has the place and its position in the log, or else the vacant slot where it
// belongs.
inline fn WriteBuffer.find(self, place: u64) -> (Size, Size?) {
  var at = first_slot(place, @slot_bits)
  loop {
    if @slots[at] < @base { return (at, none) }
    position = @slots[at] - @base
    if @keys[position] >> 8 == place { return (at, position) }
    at = (at + 1) & ((1 << @slot_bits) - 1)
  }
}

fn WriteBuffer.empty_index(edit self, room: Size) {
  @base += @indexed
  @indexed = 0
  @slot_bits = slot_bits_for(max(room, 32))
  @slots.grow_to(1 << @slot_bits, 0)
}

fn WriteBuffer.make_room(edit self) {
  if @count >= long_log and not @fills_its_spans() { @combine() }
  size = 2 * @count + lane_count
  @keys.grow_to(size, 0)
  @values.grow_to(size, 0)
}

// Whether the log has about one write for each word of the spans, as when the cores fill arrays.
// Then combining would save little, and if it does keep growing this soon stops being true.
fn WriteBuffer.fills_its_spans(self) -> Bool {
  var words = 0
  for lane, low in @lowest {
    if low <= @highest[lane] { words += Int(@highest[lane] - low) / word_size + 1 }
  }

  words / 2 <= @count <= words
}

// What the merge relies on, in a buffer for this many cores. It holds after any loads and stores.
pub spec fn WriteBuffer.is_valid(self, cores: Size) -> Bool {
  if not (@indexed <= @count <= @keys.size == @values.size) { return false }
  if @slots.count(slot => slot >= @base) != @indexed { return false }
  every position in 0..@count {
    write = @write(position)
    write.lane() < cores
      and write.place() == place_of(write.lane(), u64(write.address()))
      and (position >= @first_partial or write.marks() == 0xff)
      and write.value & ~write.marked_bytes() == 0
      and @lowest[write.lane()] <= u64(write.address()) <= @highest[write.lane()]
      and (position >= @indexed or @find(write.place()).1 == position)
  }
}

// The last byte that was written to an address by the highest lane that wrote one.
pub spec fn WriteBuffer.winning_byte(self, address: Int) -> u8? {
  var lane = 0, byte: u8? = none
  for position in 0..@count {
    write = @write(position)
    if write.has_byte(address - write.address()) and write.lane() >= lane {
      (lane, byte) = (write.lane(), u8.wrap(write.value >> (8 * (address - write.address()))))
    }
  }

  byte
}

// The addresses of the lowest and highest words that any core wrote.
pub fn WriteBuffer.span(self) -> (u64, u64) {
  var low = u64.max_value(), high = u64(0)
  for lane in 0..lane_count {
    (low, high) = (min(low, @lowest[lane]), max(high, @highest[lane]))
  }

  (low, high)
}

// Whether no two cores' spans meet, so that none of their writes can overlap.
pub simd fn WriteBuffer.spans_are_apart(self) -> Bool {
  (lowest, highest) = (@lowest, @highest)
  var met = [u64(0); lane_count]
  for other in 0..lane_count {
    (low, high) = (@lowest[other], @highest[other])
    for lane in 0..lane_count {
      met[lane] = met[lane] + if (lowest[lane] <= high) & (low <= highest[lane]) { 1 } else { 0 }
    }
  }

  // Each span that isn't empty meets itself.
  lanes_where(lane => met[lane] > 1) == 0
}

// The next round's index starts at the size that this one needed.
pub inline fn WriteBuffer.clear(edit self) {
  if @indexed > 0 { @empty_index(@indexed) }
  (@count, @searches, @first_partial) = (0, 0, Int.max_value())
  @lowest = [u64.max_value(); lane_count]
  @highest = [0; lane_count]
}
