// What a WriteBuffer's log and its index mean, and the lemmas that their proofs use.

part of write_buffer

spec fn entry(keys: [u64], values: [u64], position: Int) -> Write {
  Write { key: keys.get(position) else 0, value: values.get(position) else 0 }
}

// The last byte that a lane's core gave to an address, in the first `count` writes of a log.
spec fn latest(keys: [u64], values: [u64], count: Int, lane: Int, address: Int) -> u8? {
  decreases count

  if count <= 0 { return none }
  entry(keys, values, count - 1).byte(lane, address)
    else latest(keys, values, count - 1, lane, address)
}

// Where in the log that byte is, or -1.
spec fn source(keys: [u64], values: [u64], count: Int, lane: Int, address: Int) -> Int {
  opaque

  decreases count
  claim -1 <= result < max(count, 0)
  claim if result >= 0 { entry(keys, values, result).byte(lane, address) is not none }
  claim latest(keys, values, count, lane, address)
    == if result >= 0 { entry(keys, values, result).byte(lane, address) } else { none }
  claim every i in result + 1..count { entry(keys, values, i).byte(lane, address) is none }

  if count <= 0 { return -1 }
  if entry(keys, values, count - 1).byte(lane, address) is not none { return count - 1 }
  source(keys, values, count - 1, lane, address)
}

spec fn logged(keys: [u64], values: [u64], count: Int, lane: Int) -> Writes {
  opaque

  claim result.bytes.size == address_limit
  claim every address in 0..address_limit {
    result.at(address) == latest(keys, values, count, lane, address)
  }

  Writes {
    bytes: range_list(0, address_limit).map(address => latest(keys, values, count, lane, address)),
  }
}

spec fn is_log(
  keys: [u64],
  values: [u64],
  count: Int,
  first_partial: Int,
  lowest: Row,
  highest: Row,
) -> Bool {
  opaque
  first_partial >= 0
    and (every lane in 0..lane_count { highest[lane] < address_limit })
    and (every lane in 0..lane_count { count > 0 or lowest[lane] > highest[lane] })
    and every i in 0..count {
      write = entry(keys, values, i)
      write.is_valid()
        and (i >= first_partial or write.marks() == 0xff)
        and Int(lowest[write.lane()]) <= write.address() <= Int(highest[write.lane()])
    }
}

spec fn place_at(keys: [u64], position: Int) -> u64 { (keys.get(position) else 0) >> 8 }

// `homes` has the slot of each indexed write, or -1 for one that's in `crowded_out`.
spec fn is_index(
  keys: [u64],
  slots: [Int],
  bits: SlotBits,
  base: Int,
  crowded_out: Map<u64, Size>,
  homes: [Int],
) -> Bool {
  opaque
  (if bits == 1 { homes.is_empty() } else { homes.size < 1 << bits <= slots.size })
    and (bits == 1 or longest_search < 1 << bits)
    and are_homes(slots, 1 << bits, base, homes)
    and are_apart(keys, homes.size)
    and are_crowded_out(keys, crowded_out, homes)
    and every i in 0..homes.size {
      reaches(slots, base, first_slot(place_at(keys, i), bits), homes[i], 1 << bits)
    }
}

spec fn are_homes(slots: [Int], size: Int, base: Int, homes: [Int]) -> Bool {
  (every i in 0..homes.size {
    homes[i] == -1 or (0 <= homes[i] < size and slots.get(homes[i]) == base + i)
  }) and every at in 0..slots.size { slots[at] < base or homes.get(slots[at] - base) == at }
}

// The Map has each write that has no slot, and only true positions.
spec fn are_crowded_out(keys: [u64], crowded_out: Map<u64, Size>, homes: [Int]) -> Bool {
  (every i in 0..homes.size { homes[i] >= 0 or crowded_out.get(place_at(keys, i)) == i })
    and every place: u64 {
      if crowded_out.get(place) is some(i) { i < homes.size and place_at(keys, i) == place }
    }
}

// A search from `start` gets to `home` before it meets a vacant slot or gives up. If `home` is -1,
// it meets no vacant slot at all.
spec fn reaches(slots: [Int], base: Int, start: Int, home: Int, size: Int) -> Bool {
  end = slot_after(start, longest_search, size)
  if home < 0 {
    is_full(slots, base, start, end, size)
  } else {
    passes(start, home, end) and is_full(slots, base, start, home, size)
  }
}

spec fn slot_after(start: Int, steps: Int, size: Int) -> Int {
  if start + steps < size { start + steps } else { start + steps - size }
}

// No two of the first `count` writes are to the same place.
spec fn are_apart(keys: [u64], count: Int) -> Bool {
  every j in 0..count {
    every i in 0..j { place_at(keys, i) != place_at(keys, j) }
  }
}

spec fn is_full(slots: [Int], base: Int, start: Int, end: Int, size: Int) -> Bool {
  every at in 0..min(size, slots.size) { not passes(start, at, end) or slots[at] >= base }
}

// The index doesn't have this place, and a search for it would end at this vacant slot, or else
// give up.
spec fn WriteBuffer.has_room_at(self, place: u64, at: Size?) -> Bool {
  (if at is some(slot) {
    slot < 1 << @slot_bits <= @slots.size and @slots[slot] < @base
  })
    and reaches(@slots, @base, first_slot(place, @slot_bits), at else -1, 1 << @slot_bits)
    and every i in 0..@indexed { place_at(@keys, i) != place }
}

proof fn same_start(keys: [u64], values: [u64], new_keys: [u64], new_values: [u64], count: Int) {
  require every i in 0..count { entry(new_keys, new_values, i) == entry(keys, values, i) }
  claim every lane in 0..lane_count {
    every address in 0..address_limit {
      latest(new_keys, new_values, count, lane, address)
        == latest(keys, values, count, lane, address)
    }
  }

  if count > 0 { same_start(keys, values, new_keys, new_values, count - 1) }
}

// Where no two writes are to one place, a write is all that its core has done to its word.
proof fn only_write(keys: [u64], values: [u64], count: Int, position: Int) {
  require 0 <= position < count, are_apart(keys, count)
  require every i in 0..count { entry(keys, values, i).is_valid() }

  spec write = entry(keys, values, position)
  claim every address in write.address()..write.address() + word_size {
    latest(keys, values, count, write.lane(), address) == write.byte(write.lane(), address)
  }
}

proof fn no_write(keys: [u64], values: [u64], count: Int, lane: Int, word: Int) {
  require word % word_size == 0
  require every i in 0..count {
    write = entry(keys, values, i)
    write.is_valid() and (write.lane() != lane or write.address() != word)
  }

  claim every address in word..word + word_size {
    latest(keys, values, count, lane, address) is none
  }
}

// Laying a write over the only one to its place is the same as adding it at the end.
proof fn overwritten(
  keys: [u64],
  values: [u64],
  new_keys: [u64],
  new_values: [u64],
  count: Int,
  position: Int,
  write: Write,
) {
  require 0 <= position < count, are_apart(keys, count), write.is_valid()
  require every i in 0..count { entry(keys, values, i).is_valid() }
  require place_at(keys, position) == write.place()
  require entry(new_keys, new_values, position) == write.after(entry(keys, values, position))
  require every i in 0..count {
    i == position or entry(new_keys, new_values, i) == entry(keys, values, i)
  }

  claim every lane in 0..lane_count {
    every address in 0..address_limit {
      latest(new_keys, new_values, count, lane, address)
        == (write.byte(lane, address) else latest(keys, values, count, lane, address))
    }
  }

  if position < count - 1 {
    overwritten(keys, values, new_keys, new_values, count - 1, position, write)
  }
}

// The lane whose write to an address is the last in the log, or lane 0.
spec fn last_lane(keys: [u64], values: [u64], count: Int, address: Int) -> Int {
  decreases count
  claim 0 <= result < lane_count
  claim if latest(keys, values, count, result, address) is none {
    every lane in 0..lane_count { latest(keys, values, count, lane, address) is none }
  }

  if count <= 0 { return 0 }
  write = entry(keys, values, count - 1)
  if write.byte(write.lane(), address) is not none { return write.lane() }
  last_lane(keys, values, count - 1, address)
}

// What a word would be for a lane's core, if memory had `shared_word` there.
spec fn is_view(view: u64, writes: Writes, word: Int, shared_word: u64) -> Bool {
  every i in 0..word_size {
    byte_of(view, i) == (writes.at(word + i) else byte_of(shared_word, i))
  }
}

proof fn number_in_view(view: u64, writes: Writes, memory: [u8], address: u64, width: Width) {
  spec word = Int(word_of(address))

  require is_access(Int(address), width, memory.size), memory.size % word_size == 0
  require word + word_size <= memory.size, is_view(view, writes, word, memory.load_le64(word))

  claim number_in(view, address, width) == writes.load(memory, Int(address), width)

  word_has_bytes(memory, word)
  same_bytes(number_in(view, address, width), writes.load(memory, Int(address), width))
}

// A core has written nothing outside its span.
proof fn outside_span(buffer: WriteBuffer, lane: Lane, word: u64) {
  require word % 8 == 0, word < address_limit
  claim if word < buffer.lowest[lane] or word > buffer.highest[lane] {
    every i in 0..word_size { buffer.writes(lane).at(Int(word) + i) is none }
  }
}

// The first `done` of the lanes have each had a write added to the log.
proof fn added_lanes(
  keys: [u64],
  values: [u64],
  count: Int,
  lanes: Lanes,
  done: Int,
  lane: Lane,
  address: Int,
) {
  require count >= 0, 0 <= done <= lanes.count_ones()
  require every i in 0..done { entry(keys, values, count + i).lane() == nth_lane(lanes, i) }

  spec own = entry(keys, values, count + rank(lanes, lane))
  claim latest(keys, values, count + done, lane, address)
    == if has_lane(lanes, lane) and rank(lanes, lane) < done {
      own.byte(lane, address) else latest(keys, values, count, lane, address)
    } else {
      latest(keys, values, count, lane, address)
    }

  if done > 0 {
    added_lanes(keys, values, count, lanes, done - 1, lane, address)
  }
}

proof fn packed(keys: [u64], values: [u64], count: Int, lanes: Lanes, writes: [Write]) {
  require count >= 0, writes.size == lane_count
  require every lane in 0..lane_count {
    writes[lane].lane() == lane
      and (not has_lane(lanes, lane)
        or entry(keys, values, count + rank(lanes, lane)) == writes[lane])
  }

  spec end = count + lanes.count_ones()
  claim every i in count..end {
    write = entry(keys, values, i)
    has_lane(lanes, write.lane()) and write == writes[write.lane()]
  }

  claim every lane in 0..lane_count {
    every address in 0..address_limit {
      added = if has_lane(lanes, lane) { writes[lane].byte(lane, address) } else { none }
      latest(keys, values, end, lane, address)
        == (added else latest(keys, values, count, lane, address))
    }
  } by {
    added_lanes(keys, values, count, lanes, lanes.count_ones(), lane, address)
  }

  prove every i in 0..lanes.count_ones() {
    entry(keys, values, count + i) == writes[nth_lane(lanes, i)]
  }
}

// The record of each lane's store.
spec fn row_writes(addresses: Row, width: Width, numbers: [u64]) -> List<Write> {
  opaque

  require numbers.size == lane_count
  require every lane in 0..lane_count { is_access(Int(addresses[lane]), width, address_limit) }
  claim result.size == lane_count
  claim every lane in 0..lane_count {
    write = result[lane]
    write.key == Write(lane, addresses[lane], width, 0).key
      and write.value == Write(lane, addresses[lane], width, numbers[lane]).value
      and write.is_valid()
      and write.lane() == lane
      and write.address() == Int(word_of(addresses[lane]))
      and (write.marks() == 0xff) == (width == word_size)
      and every address in 0..address_limit {
        write.byte(lane, address)
          == stored_byte(Int(addresses[lane]), width, numbers[lane], address)
      }
  } by {
    holds_its_store(lane, addresses[lane], width, numbers[lane])
  }

  range_list(0, lane_count).map(lane => Write(lane, addresses[lane], width, numbers[lane]))
}
