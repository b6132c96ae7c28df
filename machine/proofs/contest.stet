// Why the merge finds every word that needs to be put right.

part of merge

// The cores before `end` have had their logs written to memory. That's right wherever there's no
// race.
spec fn is_drafted(writes: [Writes], end: Int, start: [u8], memory: [u8]) -> Bool {
  memory.size == start.size and every at in 0..memory.size {
    runner_up(writes, at) >= 0
      or memory[at]
        == if winner_of(writes, at) < end {
          winning_byte(writes, at) else start[at]
        } else {
          start[at]
        }
  }
}

proof fn drafted_one(gangs: [Gang], index: Int, start: [u8], before: [u8], memory: [u8]) {
  require are_in_order(gangs), 0 <= index < gangs.size, writes_fit(gangs, memory.size)

  spec writes = writes_by_core(gangs)
  spec gang = gangs[index]

  require is_drafted(writes, cores_before(gangs, index), start, before)
  require memory.size == before.size <= address_limit
  require every at in 0..memory.size {
    memory[at] == (gang.buffer.writes(gang.buffer.last_writer(at)).at(at) else before[at])
  }

  claim is_drafted(writes, cores_before(gangs, index + 1), start, memory)

  own_lanes(gang, memory.size)
  prove every at in 0..memory.size {
    runner_up(writes, at) >= 0
      or memory[at]
        == if gang.first_core <= winner_of(writes, at) < gang.end() {
          winning_byte(writes, at) else before[at]
        } else {
          before[at]
        }
  }
}

proof fn own_lanes(gang: Gang, memory_size: Int) {
  require gang.buffer.fits(gang.size, memory_size)
  claim every lane in 0..lane_count {
    every at in 0..address_limit {
      gang.buffer.writes(lane).at(at) is none or (lane < gang.size and at < memory_size)
    }
  }
}

proof fn nothing_written(gangs: [Gang]) {
  require are_in_order(gangs), every gang in gangs { gang.buffer.count == 0 }
  claim every at in 0..address_limit { winner_of(writes_by_core(gangs), at) < 0 }
}

// No byte has been written by two cores of the first `count` gangs.
spec fn are_apart(gangs: [Gang], count: Int) -> Bool {
  require 0 <= count <= gangs.size

  (every i in 0..count { gangs[i].buffer.has_no_race() }) and every j in 0..count {
    every i in 0..j {
      every at in 0..address_limit {
        not (has_written(gangs[i], at) and has_written(gangs[j], at))
      }
    }
  }
}

spec fn has_written(gang: Gang, at: Int) -> Bool {
  gang.buffer.writes(gang.buffer.last_writer(at)).at(at) is not none
}

proof fn no_race(gangs: [Gang]) {
  require are_in_order(gangs), are_apart(gangs, gangs.size)

  spec writes = writes_by_core(gangs)
  claim every at in 0..address_limit { runner_up(writes, at) < 0 } by {
    (i, j) = (gang_of(gangs, runner_up(writes, at)), gang_of(gangs, winner_of(writes, at)))
    (a, b) =
      (runner_up(writes, at) - gangs[i].first_core, winner_of(writes, at) - gangs[j].first_core)
    prove gangs[i].buffer.writes(a).at(at) is not none
      and gangs[j].buffer.writes(b).at(at) is not none
  }
}

// What a slot of `writers` holds for a core's write to a word.
spec fn tag(index: Int, lane: Int, word: Int) -> Int {
  (index + 1) * (1 << gang_shift) + word * 256 + lane
}

spec fn word_in(writer: Int) -> Int { writer % (1 << gang_shift) / 256 }

// A search for the writer's word ends at this slot.
spec fn ends_at(slots: [u64], bits: SlotBits, word: Int, end: Int) -> Bool {
  0 <= word < address_limit and 0 <= end < slots.size and every at in 0..slots.size {
    not passes(first_slot(u64(word), bits), at, end)
      or (slots[at] != 0 and word_in(Int(slots[at])) != word)
  }
}

// The table has this writer as the last for its word, or else that word is known to be contested.
spec fn is_noted(slots: [u64], bits: SlotBits, contested: [Size], writer: Int) -> Bool {
  opaque
  contested.has(word_in(writer)) or any at in 0..slots.size {
    Int(slots[at]) == writer and writer != 0 and ends_at(slots, bits, word_in(writer), at)
  }
}

spec fn keeps_notes(
  slots: [u64],
  contested: [Size],
  bits: SlotBits,
  new_slots: [u64],
  new_contested: [Size],
) -> Bool {
  every writer in 0..1 << 64 {
    not is_noted(slots, bits, contested, writer) or is_noted(new_slots, bits, new_contested, writer)
  }
}

proof fn noted_one(
  slots: [u64],
  contested: [Size],
  bits: SlotBits,
  at: Int,
  writer: u64,
  new_contested: [Size],
) {
  spec word = word_in(Int(writer))

  require ends_at(slots, bits, word, at), writer != 0
  require every known in contested { new_contested.has(known) }
  require slots[at] == 0
    or slots[at] == writer
    or (word_in(Int(slots[at])) == word and new_contested.has(word))

  spec new_slots = slots.with_item_at(at, writer)
  claim is_noted(new_slots, bits, new_contested, Int(writer))

  claim every other in 0..1 << 64 {
    not is_noted(slots, bits, contested, other) or is_noted(new_slots, bits, new_contested, other)
  }
}

// Two searches for one word end at the same slot, so it can't have two writers.
proof fn both_noted(slots: [u64], bits: SlotBits, contested: [Size], a: Int, b: Int) {
  require is_noted(slots, bits, contested, a), is_noted(slots, bits, contested, b)
  require a != b, word_in(a) == word_in(b)
  claim contested.has(word_in(a))
}

// Each word that the gang's cores wrote is noted. A gang that has no tag contests them all.
spec fn has_noted(
  slots: [u64],
  bits: SlotBits,
  contested: [Size],
  index: Int,
  buffer: WriteBuffer,
) -> Bool {
  every i in 0..buffer.count {
    write = buffer.entry(i)
    is_noted(slots, bits, contested, tag(index, write.lane(), write.address()))
  }
}

spec fn has_contested(contested: [Size], buffer: WriteBuffer) -> Bool {
  every i in 0..buffer.count { contested.has(buffer.entry(i).address()) }
}

spec fn has_races(contested: [Size], writes: [Writes]) -> Bool {
  every at in 0..address_limit { runner_up(writes, at) < 0 or contested.has(word_start(at)) }
}

proof fn races_are_noted(
  gangs: [Gang],
  slots: [u64],
  bits: SlotBits,
  contested: [Size],
  most: Int,
) {
  require are_in_order(gangs)
  require every i in 0..gangs.size {
    if i < most {
      has_noted(slots, bits, contested, i, gangs[i].buffer)
    } else {
      has_contested(contested, gangs[i].buffer)
    }
  }

  spec writes = writes_by_core(gangs)
  claim every at in 0..address_limit {
    runner_up(writes, at) < 0 or contested.has(word_start(at))
  } by {
    (i, j) = (gang_of(gangs, runner_up(writes, at)), gang_of(gangs, winner_of(writes, at)))
    (a, b) =
      (runner_up(writes, at) - gangs[i].first_core, winner_of(writes, at) - gangs[j].first_core)
    prove gangs[i].buffer.writes(a).at(at) is not none
      and gangs[j].buffer.writes(b).at(at) is not none
    has_sources(gangs[j].buffer)
    (x, y) = (gangs[i].buffer.source(a, at), gangs[j].buffer.source(b, at))
    prove 0 <= x < gangs[i].buffer.count and gangs[i].buffer.entry(x).address() == word_start(at)
    prove 0 <= y < gangs[j].buffer.count and gangs[j].buffer.entry(y).address() == word_start(at)
    both_noted(slots, bits, contested, tag(i, a, word_start(at)), tag(j, b, word_start(at)))
  }
}

spec fn is_blank(gang: Gang) -> Bool {
  gang.buffer.has_no_race() and every at in 0..address_limit { not has_written(gang, at) }
}
