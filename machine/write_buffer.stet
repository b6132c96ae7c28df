// Holds the writes of a gang's cores until the end of the round. Each core sees only its own.
//
// A store just appends to a log. A load looks there only if its address is inside the span that its
// core has written, and the log isn't indexed until one does. Memory has to be a whole number of
// words.

part proofs/log, proofs/entries

import ./row {
  Lane, Lanes, Row, has_lane, lane_count, lanes_where, nth_lane, pack, pop_lane, rank, update_lanes,
}
import ./rules { Writes, address_limit, byte_of, no_writes, same_writes, stored_byte }
import ./write {
  SlotBits, Width, Write, first_slot, holds_its_store, is_access, is_memory, load_number,
  longest_search, number_in, passes, place_of, same_bytes, slot_bits_for, stored_whole,
  word_has_bytes, word_of, word_size, word_start,
}

// A log that's this long combines its writes before it grows, so that it can't grow without end.
const long_log = 1 << 16

const last_base = 1 << 62

type Base = Int where 1 <= it <= last_base

// The log is the first `count` of `keys` and `values`. The first `indexed` of those are all to
// different places, and are in the hash table, which is the start of `slots`. A slot has a position
// in the log plus `base`. Lower numbers are vacant, so raising `base` empties the table. A place
// whose search found no vacant slot has its position in `crowded_out` instead, since a program
// can't predict a Map's hash. The writes before `first_partial` are all of whole words.
//
// `lowest` and `highest` have the addresses of the words at the ends of each core's span.
// `searches` counts the words that `load_lanes` has had to look up in this round, and it passes
// them to `search` in `wanted` and `found`. For the proofs, `homes` has each indexed write's slot,
// or -1 if it was crowded out.
pub type WriteBuffer {
  keys: List<u64> = [],
  values: List<u64> = [],
  pub readonly count: Size = 0,
  indexed: Size = 0,
  first_partial: Int = Int.max_value(),
  slots: List<Int> = [],
  slot_bits: SlotBits = 1,
  base: Base = 1,
  crowded_out: Map<u64, Size> = Map(),
  pub readonly searches: Int = 0,
  lowest: Row = [u64.max_value(); lane_count],
  highest: Row = [0; lane_count],
  wanted: Row = [0; lane_count],
  found: Row = [0; lane_count],
  homes: ProofOnly<List<Int>> = proof_only([]),
}
  claim @homes.size == @indexed <= @count <= @keys.size == @values.size
  claim is_log(@keys, @values, @count, @first_partial, @lowest, @highest)
  claim is_index(@keys, @slots, @slot_bits, @base, @crowded_out, @homes)

// What one lane's core has stored in this round.
pub spec fn WriteBuffer.writes(self, lane: Int) -> Writes { logged(@keys, @values, @count, lane) }

pub spec fn WriteBuffer.has_writes_of(self, other: WriteBuffer) -> Bool {
  every lane in 0..lane_count { @writes(lane) == other.writes(lane) }
}

pub spec fn WriteBuffer.has_others_of(self, other: WriteBuffer, lane: Int) -> Bool {
  every each in 0..lane_count { each == lane or @writes(each) == other.writes(each) }
}

pub spec fn WriteBuffer.is_clear(self) -> Bool {
  every lane in 0..lane_count { @writes(lane) == no_writes() }
}

// Whether only the first `cores` lanes have written, and only inside memory.
pub spec fn WriteBuffer.fits(self, cores: Int, memory_size: Int) -> Bool {
  every lane in 0..lane_count {
    @writes(lane).fit(if lane < cores { memory_size } else { 0 })
  }
}

pub fn WriteBuffer.new() -> WriteBuffer {
  claim result.is_clear()

  buffer = WriteBuffer {}
  buffer
}

pub inline fn WriteBuffer.store(edit self, lane: Lane, address: Size, width: Width, value: u64) {
  proved require is_access(address, width, address_limit)

  // It sets this core's bytes, and leaves its other bytes and all the other cores' alone.
  claim every other in 0..lane_count {
    before = (old self).writes(other)
    @writes(other) == if other == lane { before.after_store(address, width, value) } else { before }
  } by {
    before = (old self).writes(other)
    if other == lane {
      same_writes(@writes(other), before.after_store(address, width, value))
    } else {
      same_writes(@writes(other), before)
    }
  }

  write = Write(lane, u64(address), width, value)
  proof holds_its_store(lane, u64(address), width, value)

  // A core that reads what it writes would have the log indexed after each store.
  if @indexed == @count and @count > 0 and @find(write.place()).1 is some(earlier) {
    @overwrite(earlier, write)
  } else {
    @add(write)
  }
}

inline fn WriteBuffer.overwrite(edit self, position: Size, write: Write) {
  proved require write.is_valid(), position < @indexed, place_at(@keys, position) == write.place()
  claim identical(self, WriteBuffer { ..old self, keys: @keys, values: @values })
  claim every i in @indexed..@count { entry(@keys, @values, i) == entry(old @keys, old @values, i) }
  claim every lane in 0..lane_count {
    every address in 0..address_limit {
      latest(@keys, @values, @indexed, lane, address)
        == (write.byte(lane, address) else latest(old @keys, old @values, @indexed, lane, address))
    }
  }

  Write { key, value } = write.after(@write(position))
  (@keys[position], @values[position]) = (key, value)
  proof overwritten(old @keys, old @values, @keys, @values, @indexed, position, write)
}

// Gives a lane that has no writes those of a lane in another buffer.
pub fn WriteBuffer.adopt(edit self, lane: Lane, from: WriteBuffer, from_lane: Lane) {
  proved require @writes(lane) == no_writes()
  claim @writes(lane) == from.writes(from_lane) and @has_others_of(old self, lane)

  from.each_write((position, write) => {
    invariant every other in 0..lane_count {
      every address in 0..address_limit {
        @writes(other).at(address)
          == if other == lane {
            latest(from.keys, from.values, position, from_lane, address)
          } else {
            (old self).writes(other).at(address)
          }
      }
    }

    if write.lane() == from_lane { @add(write.in_lane(lane)) }
  })

  prove every other in 0..lane_count { other == lane or @writes(other) == (old self).writes(other) }
}

inline fn WriteBuffer.add(edit self, write: Write) {
  proved require write.is_valid()
  claim every lane in 0..lane_count {
    every address in 0..address_limit {
      @writes(lane).at(address)
        == (write.byte(lane, address) else (old self).writes(lane).at(address))
    }
  }

  if @count == @keys.size { @make_room() }
  spec before = self
  if write.marks() != 0xff { @first_partial = min(@first_partial, @count) }
  @keys[@count] = write.key
  @values[@count] = write.value
  @count += 1
  @lowest[write.lane()] = min(@lowest[write.lane()], u64(write.address()))
  @highest[write.lane()] = max(@highest[write.lane()], u64(write.address()))
  proof same_start(before.keys, before.values, @keys, @values, before.count)
}

pub inline fn WriteBuffer.load(
  edit self,
  lane: Lane,
  memory: [u8],
  address: Size,
  width: Width,
) -> u64 {
  proved require is_memory(memory), is_access(address, width, memory.size)

  // A core sees its own writes, and nobody else's.
  claim result == (old self).writes(lane).load(memory, address, width)
  claim @has_writes_of(old self)

  word = word_of(u64(address))
  proof outside_span(self, lane, word)
  if word < @lowest[lane] or word > @highest[lane] {
    number = load_number(memory, address, width)
    proof same_bytes(number, @writes(lane).load(memory, address, width))
    return number
  }

  @combine()
  view = @own_view(lane, word, memory.load_le64(Int(word)))
  proof number_in_view(view, @writes(lane), memory, u64(address), width)
  number_in(view, u64(address), width)
}

// Stores for several cores at once.
pub inline fn WriteBuffer.store_lanes(
  edit self,
  lanes: Lanes,
  addresses: Row,
  width: Width,
  numbers: [u64],
) {
  require numbers.size == lane_count
  proved require every lane in 0..lane_count {
    is_access(Int(addresses[lane]), width, address_limit)
  }

  claim every lane in 0..lane_count {
    before = (old self).writes(lane)
    @writes(lane)
      == if has_lane(lanes, lane) {
        before.after_store(Int(addresses[lane]), width, numbers[lane])
      } else {
        before
      }
  }

  if @count + lane_count > @keys.size { @make_room() }
  spec before = self
  spec writes = row_writes(addresses, width, numbers)
  at = @count
  if width < word_size { @first_partial = min(@first_partial, at) }
  pack(lane => Write(lane, addresses[lane], width, 0).key, lanes, edit @keys[at..at + lane_count])
  pack(
    lane => Write(lane, addresses[lane], width, numbers[lane]).value,
    lanes,
    edit @values[at..at + lane_count],
  )
  @count = at + lanes.count_ones()
  update_lanes(edit @lowest, lanes, (lane, low) => min(low, word_of(addresses[lane])))
  update_lanes(edit @highest, lanes, (lane, high) => max(high, word_of(addresses[lane])))

  proof packed(@keys, @values, at, lanes, writes)
  proof same_start(before.keys, before.values, @keys, @values, at)
  prove is_log(@keys, @values, @count, @first_partial, @lowest, @highest)

  prove every lane in 0..lane_count {
    if has_lane(lanes, lane) {
      @writes(lane) == before.writes(lane).after_store(Int(addresses[lane]), width, numbers[lane])
    }
  } by {
    same_writes(
      @writes(lane),
      before.writes(lane).after_store(Int(addresses[lane]), width, numbers[lane]),
    )
  }

  prove every lane in 0..lane_count {
    if not has_lane(lanes, lane) { @writes(lane) == before.writes(lane) }
  } by {
    same_writes(@writes(lane), before.writes(lane))
  }
}

// Loads for several cores at once, and replaces each address with its number. The other lanes'
// addresses have to be in memory too.
pub inline fn WriteBuffer.load_lanes(
  edit self,
  lanes: Lanes,
  memory: [u8],
  edit row: Row,
  width: Width,
) {
  proved require is_memory(memory)
  proved require every lane in 0..lane_count { is_access(Int(row[lane]), width, memory.size) }
  claim @has_writes_of(old self)
  claim every lane in 0..lane_count {
    if has_lane(lanes, lane) {
      row[lane] == (old self).writes(lane).load(memory, Int((old row)[lane]), width)
    }
  }

  var starts = [u64(0); lane_count], words = [u64(0); lane_count]
  for lane in 0..lane_count { starts[lane] = word_of(row[lane]) }

  // The load's own guard refuses an address that wraps, and a second guard would prevent a gather.
  for lane in 0..lane_count { words[lane] = memory.load_le64(Int.wrap(starts[lane])) }

  in_span = lanes_where(lane => (@lowest[lane] <= starts[lane]) & (starts[lane] <= @highest[lane]))
  if in_span & lanes != 0 {
    for lane in 0..lane_count { (@wanted[lane], @found[lane]) = (row[lane], words[lane]) }
    @search(in_span & lanes)
    for lane in 0..lane_count { (row[lane], words[lane]) = (@wanted[lane], @found[lane]) }
  }

  prove every lane in 0..lane_count {
    if has_lane(lanes, lane) {
      number_in(words[lane], row[lane], width) == @writes(lane).load(memory, Int(row[lane]), width)
    }
  } by {
    outside_span(old self, lane, word_of(row[lane]))
    number_in_view(words[lane], @writes(lane), memory, row[lane], width)
  }

  for lane in 0..lane_count { row[lane] = number_in(words[lane], row[lane], width) }
}

// Lays the cores' own writes to the `wanted` addresses over the words that were `found` in memory.
fn WriteBuffer.search(edit self, lanes: Lanes) {
  proved require @count > 0, every lane in 0..lane_count { @wanted[lane] < address_limit }
  claim @has_writes_of(old self) and @wanted == old @wanted
  claim every lane in 0..lane_count {
    if has_lane(lanes, lane) {
      is_view(@found[lane], @writes(lane), Int(word_of(@wanted[lane])), (old @found)[lane])
    } else {
      @found[lane] == (old @found)[lane]
    }
  }

  @searches +%= lanes.count_ones()
  @combine()
  spec before = self
  var remaining = lanes
  while remaining != 0 {
    invariant every lane in 0..lane_count {
      if has_lane(lanes, lane) and not has_lane(remaining, lane) {
        is_view(@found[lane], before.writes(lane), Int(word_of(@wanted[lane])), before.found[lane])
      } else {
        @found[lane] == before.found[lane] and has_lane(remaining, lane) == has_lane(lanes, lane)
      }
    }

    lane = pop_lane(edit remaining)
    @found[lane] = @own_view(lane, @wanted[lane], @found[lane])
  }
}

// Returns the word that has an address, as one core sees it.
inline fn WriteBuffer.own_view(self, lane: Lane, address: u64, shared_word: u64) -> u64 {
  proved require 0 < @indexed == @count, address < address_limit
  claim is_view(result, @writes(lane), Int(word_of(address)), shared_word)

  position = @find(place_of(lane, address)).1 else {
    proof no_write(@keys, @values, @count, lane, Int(word_of(address)))
    return shared_word
  }

  proof only_write(@keys, @values, @count, position)
  prove @write(position).lane() == lane and @write(position).address() == Int(word_of(address))
  prove every i in 0..word_size {
    at = Int(word_of(address)) + i
    @writes(lane).at(at) == @write(position).byte(lane, at)
  }

  @write(position).over(shared_word)
}

pub inline fn WriteBuffer.write(self, position: Size) -> Write {
  proved require position < @count

  Write { key: @keys[position], value: @values[position] }
}

// Visits the writes and their positions, with each core's in the order that it made them.
pub inline fn WriteBuffer.each_write(self, visit: fn(Int, Write)) {
  // The type's claim says so too, but the guards below aren't proved without this.
  prove @count <= @keys.size == @values.size
  (keys, values) = (@keys[..@count], @values[..@count])
  for i, key in keys { visit(i, Write { key, value: values[i] }) }
}

// Writes the log to memory, without regard to which core is the highest.
pub fn WriteBuffer.merge_into(self, edit memory: [u8]) {
  proved require is_memory(memory), @fits(lane_count, memory.size)

  // A byte that was written gets the last value from one of its writers, and no other changes.
  claim every at in 0..memory.size {
    memory[at] == (@writes(@last_writer(at)).at(at) else (old memory)[at])
  }

  proof entries_fit(self, lane_count, memory.size)
  (keys, values) = (@keys[..@count], @values[..@count])
  whole = min(@first_partial, @count)
  for i in 0..whole {
    invariant is_replayed(@keys, @values, i, old memory, memory)

    spec before = memory
    memory.store_le64(Write { key: keys[i], value: 0 }.address(), values[i])
    proof stored_whole(@entry(i), before, memory)
  }

  for i in whole..@count {
    invariant is_replayed(@keys, @values, i, old memory, memory)

    Write { key: keys[i], value: values[i] }.merge_into(edit memory)
  }
}

// Indexes the whole log, and leaves just one write to each place.
pub inline fn WriteBuffer.combine(edit self) {
  claim @has_writes_of(old self) and @is_combined()
  claim @count <= old @count and (@count > 0) == (old @count > 0)

  if @indexed < @count { @index_the_rest() }
}

fn WriteBuffer.index_the_rest(edit self) {
  proved require @indexed < @count
  claim @has_writes_of(old self) and @indexed == @count and 0 < @count <= old @count

  if slot_bits_for(@count) > @slot_bits { @empty_index(@count) }
  if @first_partial < @count { @first_partial = min(@first_partial, @indexed) }
  for position in @indexed..@count {
    invariant @indexed <= position and (position == 0 or @indexed > 0)
    invariant every i in position..@count {
      entry(@keys, @values, i) == entry(old @keys, old @values, i)
    }

    invariant every lane in 0..lane_count {
      every address in 0..address_limit {
        latest(@keys, @values, @indexed, lane, address)
          == latest(old @keys, old @values, position, lane, address)
      }
    }

    write = @write(position)
    (at, found) = @find(write.place())
    if found is some(earlier) { @overwrite(earlier, write) } else { @index(position, write, at) }
  }

  @count = @indexed
}

// Moves a write up to follow the indexed ones, and gives it the vacant slot `at` if there is one.
inline fn WriteBuffer.index(edit self, position: Size, write: Write, at: Size?) {
  proved require @indexed <= position < @count < 1 << @slot_bits, @slot_bits > 1
  proved require write == entry(@keys, @values, position), @has_room_at(write.place(), at)
  proved require @first_partial <= @indexed or @first_partial >= @count
  claim @indexed == old @indexed + 1
  claim every i in @indexed..@count { entry(@keys, @values, i) == entry(old @keys, old @values, i) }
  claim every lane in 0..lane_count {
    every address in 0..address_limit {
      latest(@keys, @values, @indexed, lane, address)
        == (write.byte(lane, address)
          else latest(old @keys, old @values, old @indexed, lane, address))
    }
  }

  @keys[@indexed] = write.key
  @values[@indexed] = write.value
  if at is some(slot) {
    @slots[slot] = @base + @indexed
  } else {
    @crowded_out[write.place()] = @indexed
  }

  @homes = proof_only(@homes + [at else -1])
  @indexed += 1
}

// Returns the place's position in the log. If it isn't indexed, the first result is the vacant slot
// where it belongs, or none if it belongs in `crowded_out`.
inline fn WriteBuffer.find(self, place: u64) -> (Size?, Size?) {
  proved require @slot_bits > 1
  claim if result.1 is some(position) {
    position < @indexed and place_at(@keys, position) == place
  } else {
    @has_room_at(place, result.0)
  }

  var at = first_slot(place, @slot_bits)
  spec start = at
  spec size = 1 << @slot_bits
  for searched in 0..longest_search {
    invariant at == slot_after(start, searched, size) and is_full(@slots, @base, start, at, size)
    invariant every i in 0..@indexed {
      place_at(@keys, i) != place or not passes(start, @homes[i], at) or @homes[i] < 0
    }

    if @slots[at] < @base { return (at, none) }
    position = @slots[at] - @base
    if @keys[position] >> 8 == place { return (none, position) }
    prove (at + 1) & (size - 1) == if at + 1 == size { 0 } else { at + 1 }
    at = (at + 1) & ((1 << @slot_bits) - 1)
  }

  (none, @crowded_out.get(place))
}

fn WriteBuffer.empty_index(edit self, room: Size) {
  proved require room <= @count
  claim @indexed == 0 and room < 1 << @slot_bits and @slot_bits > 1

  if @base + @indexed <= last_base {
    @base += @indexed
  } else {
    @slots.fill(0)
    @base = 1
  }

  @crowded_out.clear()
  (@indexed, @homes) = (0, proof_only([]))
  @slot_bits = slot_bits_for(max(room, 32))
  @slots.grow_to(1 << @slot_bits, 0)
}

fn WriteBuffer.make_room(edit self) {
  claim @has_writes_of(old self) and @count + lane_count <= @keys.size

  if @count >= long_log and not @fills_its_spans() { @combine() }
  spec before = self
  size = 2 * @count + lane_count
  @keys.grow_to(size, 0)
  @values.grow_to(size, 0)
  prove every i in 0..@count { place_at(@keys, i) == place_at(before.keys, i) }
  proof same_start(before.keys, before.values, @keys, @values, @count)
}

// Whether the log has about one write for each word of the spans, as when the cores fill arrays.
// Then combining would save little, and if it does keep growing this soon stops being true.
fn WriteBuffer.fills_its_spans(self) -> Bool {
  var words = 0
  for lane, low in @lowest {
    if low <= @highest[lane] { words += Int(@highest[lane] - low) / word_size + 1 }
  }

  words / 2 <= @count <= words
}

// The addresses of the lowest and highest words that any core wrote.
pub fn WriteBuffer.span(self) -> (u64, u64) {
  claim result.1 < address_limit
  claim every lane in 0..lane_count {
    every address in 0..address_limit {
      @writes(lane).at(address) is none or Int(result.0) <= address < Int(result.1) + word_size
    }
  }

  claim @count == 0 or result.0 <= result.1

  proof inside_spans(self)

  var low = u64.max_value(), high = u64(0)
  for lane in 0..lane_count {
    (low, high) = (min(low, @lowest[lane]), max(high, @highest[lane]))
  }

  (low, high)
}

// Whether no two cores' spans meet, so that none of their writes can overlap.
pub simd fn WriteBuffer.spans_are_apart(self) -> Bool {
  claim if result { @has_no_race() }

  (lowest, highest) = (@lowest, @highest)
  var met = [u64(0); lane_count]
  for other in 0..lane_count {
    invariant every lane in 0..lane_count { Int(met[lane]) == @spans_met(lane, other) }

    (low, high) = (@lowest[other], @highest[other])
    for lane in 0..lane_count {
      met[lane] = met[lane] + if (lowest[lane] <= high) & (low <= highest[lane]) { 1 } else { 0 }
    }
  }

  // Each span that isn't empty meets itself.
  is_apart = lanes_where(lane => met[lane] > 1) == 0
  proof if is_apart { no_spans_meet(self) }
  is_apart
}

// The next round's index starts at the size that this one needed.
pub inline fn WriteBuffer.clear(edit self) {
  claim @is_clear()

  if @indexed > 0 { @empty_index(@indexed) }
  (@count, @searches, @first_partial) = (0, 0, Int.max_value())
  @lowest = [u64.max_value(); lane_count]
  @highest = [0; lane_count]
}
