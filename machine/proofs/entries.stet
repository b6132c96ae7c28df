// How the entries of a WriteBuffer's log relate to its cores' writes, for the code that visits
// them.

part of write_buffer

pub spec fn WriteBuffer.entry(self, position: Int) -> Write { entry(@keys, @values, position) }

// The position of the entry that has a core's last byte for an address, or -1.
pub spec fn WriteBuffer.source(self, lane: Int, address: Int) -> Int {
  source(@keys, @values, @count, lane, address)
}

pub spec fn WriteBuffer.last_writer(self, address: Int) -> Int {
  opaque

  claim 0 <= result < lane_count
  claim if 0 <= address < address_limit and @writes(result).at(address) is none {
    every lane in 0..lane_count { @writes(lane).at(address) is none }
  }

  last_lane(@keys, @values, @count, address)
}

// Whether there's just one entry for each word of each core.
pub spec fn WriteBuffer.is_combined(self) -> Bool { @indexed == @count }

pub proof fn has_sources(buffer: WriteBuffer) {
  claim every lane in 0..lane_count {
    every address in 0..address_limit {
      position = buffer.source(lane, address)
      write = buffer.entry(position)
      buffer.writes(lane).at(address) is none
        or (0 <= position < buffer.count
          and write.lane() == lane
          and write.address() == word_start(address))
    }
  }
}

pub proof fn entries_fit(buffer: WriteBuffer, cores: Int, memory_size: Int) {
  require buffer.fits(cores, memory_size)
  claim every i in 0..buffer.count {
    write = buffer.entry(i)
    write.is_valid() and write.lane() < cores and write.address() < memory_size
  } by {
    write = buffer.entry(i)
    prove write.is_valid()
    prove buffer.source(write.lane(), write.some_address()) >= i
    prove buffer.writes(write.lane()).at(write.some_address()) is not none
  }
}

pub proof fn entries_are_whole(buffer: WriteBuffer) {
  require buffer.is_combined()
  claim every j in 0..buffer.count {
    every i in 0..j {
      (a, b) = (buffer.entry(i), buffer.entry(j))
      a.lane() != b.lane() or a.address() != b.address()
    }
  }

  claim every i in 0..buffer.count {
    write = buffer.entry(i)
    every address in write.address()..write.address() + word_size {
      buffer.writes(write.lane()).at(address) == write.byte(write.lane(), address)
    }
  } by {
    only_write(buffer.keys, buffer.values, buffer.count, i)
  }
}

spec fn is_replayed(keys: [u64], values: [u64], count: Int, start: [u8], memory: [u8]) -> Bool {
  memory.size == start.size and every at in 0..memory.size {
    memory[at]
      == (latest(keys, values, count, last_lane(keys, values, count, at), at) else start[at])
  }
}

proof fn inside_spans(buffer: WriteBuffer) {
  claim every lane in 0..lane_count {
    every address in 0..address_limit {
      buffer.writes(lane).at(address) is none
        or Int(buffer.lowest[lane]) <= word_start(address) <= Int(buffer.highest[lane])
    }
  }

  claim every lane in 0..lane_count { buffer.highest[lane] < address_limit }
  claim buffer.count == 0 or buffer.spans_meet(buffer.entry(0).lane(), buffer.entry(0).lane())
}

// Whether no byte has been written by two cores.
pub spec fn WriteBuffer.has_no_race(self) -> Bool {
  every address in 0..address_limit {
    every b in 0..lane_count {
      every a in 0..b {
        @writes(a).at(address) is none or @writes(b).at(address) is none
      }
    }
  }
}

spec fn WriteBuffer.spans_meet(self, a: Lane, b: Lane) -> Bool {
  @lowest[a] <= @highest[b] and @lowest[b] <= @highest[a]
}

// How many of the first `count` spans meet this lane's.
spec fn WriteBuffer.spans_met(self, lane: Lane, count: Int) -> Int {
  require 0 <= count <= lane_count
  decreases count
  claim 0 <= result <= count
  claim every a in 0..count { result > 0 or not @spans_meet(lane, a) }
  claim every b in 0..count {
    every a in 0..b {
      result > 1 or not (@spans_meet(lane, a) and @spans_meet(lane, b))
    }
  }

  if count == 0 {
    0
  } else {
    @spans_met(lane, count - 1) + Int(@spans_meet(lane, count - 1))
  }
}

proof fn no_spans_meet(buffer: WriteBuffer) {
  require every lane in 0..lane_count { buffer.spans_met(lane, lane_count) <= 1 }
  claim buffer.has_no_race()

  inside_spans(buffer)
}

pub proof fn empty_log(buffer: WriteBuffer) {
  claim (buffer.count == 0) == buffer.is_clear()

  if buffer.is_clear() { entries_fit(buffer, 0, 0) }
}
