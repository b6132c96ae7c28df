// Merges the write buffers into memory, and reports the writes that lose.
//
// Order matters only in a word that several cores wrote, and those are rare. So every write goes to
// memory as it comes, and the contested words are then found and put right.

part proofs/contest

import ./crew { Crew, skips_only_idle }
import ./gang { Gang }
import ./overlap {
  Overlap, Rival, are_all_losses, are_rivals, as_losses, has_racers, has_rival, is_racer, no_losses,
  settle,
}
import ./proofs/layout { are_in_order, cores_before, follows, gang_of, writes_by_core, writes_fit }
import ./row { lane_count }
import ./rules {
  Writes, address_limit, losses_in, merged, no_writes, runner_up, winner_of, winning_byte, written,
  wrote,
}
import ./write {
  SlotBits, first_slot, is_memory, longest_search, passes, slot_bits_for, word_size, word_start,
}
import ./write_buffer { WriteBuffer, empty_log, entries_are_whole, entries_fit, has_sources }

// The logs of this many writes would take over 500 TB of the host's memory.
const most_writes = (1 << 45) - 1

// Scratch space, which is kept from round to round. `most_gangs` is always `most_tags`, except in a
// test, which lowers it to try gangs that have no tag without making half a million.
pub type Merger {
  writers: List<u64> = [],
  contested: List<Size> = [],
  most_gangs: Int where it <= most_tags = most_tags,
}

pub fn Merger.new() -> Merger { Merger {} }

pub fn Merger.merge(
  edit self,
  edit crew: Crew,
  edit memory: [u8],
  round: Int,
  edit overlaps: List<Overlap>,
) {
  spec writes = writes_by_core(old crew.gangs)
  proved require writes_fit(crew.gangs, memory.size), is_memory(memory)

  // Each byte comes from the highest core that wrote it, or else stays as it was.
  claim memory == merged(writes, old memory)

  // It adds every write that loses to another core's to the overlaps, and no other.
  claim (old overlaps).is_prefix_of(overlaps)
  claim are_all_losses(overlaps[(old overlaps).size..], writes, round)
  claim as_losses(overlaps) == as_losses(old overlaps) + losses_in(writes, round)

  // The gangs stay as they were.
  claim crew.is_like(old crew)

  count = count_writes(crew)
  if count == 0 {
    proof nothing_written(crew.gangs)
    return
  }

  draft(crew, edit memory)
  if spans_are_apart(crew) {
    proof no_race(crew.gangs)
    return
  }

  @find_contested(crew, count)
  if @contested.is_empty() {
    proof no_losses(writes, round)
    return
  }

  rivals = rivals_for(@contested, edit crew, proof_only(memory.size))
  overlaps.append(settle(rivals, edit memory, round, proof_only(writes)))
}

pub inline fn count_writes(crew: Crew) -> Size {
  claim result == crew.active.sum(index => crew.gangs.get(index)?.buffer.count else 0)
    and result <= most_writes
  claim if result == 0 {
    every gang in crew.gangs { gang.buffer.count == 0 }
  }

  // A loop takes longer to set up than the usual case does.
  if crew.active is [only] and crew.gangs[only].buffer.count <= most_writes {
    return crew.gangs[only].buffer.count
  }

  var count: Size = 0
  for index in crew.active {
    gang = crew.gangs[index]
    if gang.buffer.count > most_writes - count { panic("more writes than a host could hold") }
    count += gang.buffer.count
  }

  count
}

// Writes every log to memory.
inline fn draft(crew: Crew, edit memory: [u8]) {
  proved require writes_fit(crew.gangs, memory.size), is_memory(memory)
  spec writes = writes_by_core(crew.gangs)
  claim every at in 0..memory.size {
    runner_up(writes, at) >= 0 or memory[at] == (winning_byte(writes, at) else (old memory)[at])
  }

  for done, index in crew.active {
    // Where only one core wrote a byte, the order of the logs can't matter.
    invariant is_drafted(writes, crew.cores_passed(done), old memory, memory)

    // The gangs that were skipped had nothing to write.
    proof skips_only_idle(crew, done)
    spec before = memory
    crew.gangs[index].buffer.merge_into(edit memory)
    proof drafted_one(crew.gangs, index, old memory, before, memory)
  }

  proof skips_only_idle(crew, crew.active.size)
}

// A quick test, which passes when each core has kept to a part of memory of its own.
fn spans_are_apart(crew: Crew) -> Bool {
  proved require writes_fit(crew.gangs, address_limit)
  claim if result { are_apart(crew.gangs, crew.gangs.size) }

  prove every i in 0..crew.gangs.size { crew.active.has(i) or is_blank(crew.gangs[i]) }

  // This is only for speed in the shortest rounds. A lone gang has no other to keep apart from, so
  // its whole span needn't be found, and a lone core has none to race with.
  if crew.active is [only] {
    return crew.gangs[only].size == 1 or crew.gangs[only].buffer.spans_are_apart()
  }

  var free = u64(0)
  for done, index in crew.active {
    invariant are_apart(crew.gangs, crew.gangs_passed(done))
    invariant every i in 0..crew.gangs_passed(done) {
      every at in 0..address_limit { at < Int(free) or not has_written(crew.gangs[i], at) }
    }

    proof skips_only_idle(crew, done)
    gang = crew.gangs[index]
    if gang.buffer.count == 0 { continue }
    (low, high) = gang.buffer.span()
    if low < free or not gang.buffer.spans_are_apart() { return false }
    free = high + word_size
  }

  true
}

// A slot of `writers` has the place of a word's last write, and from this bit up its gang's index
// plus 1. Gangs past `most_gangs` don't fit, and are taken to contest every word that they write.
const gang_shift = 45
const most_tags = (1 << (64 - gang_shift)) - 1
const word_bits: u64 = (1 << gang_shift) - 256

// Lists the address of each word that several cores wrote, maybe more than once, and of any for
// which `writers` is too crowded.
fn Merger.find_contested(edit self, crew: Crew, writes: Size) {
  require writes <= most_writes
  claim has_races(@contested, writes_by_core(crew.gangs))

  @contested.clear()
  bits = slot_bits_for(writes)
  @writers.grow_to(1 << bits, 0)
  edit slots = @writers[..1 << bits]
  slots.fill(0)
  for done, index in crew.active {
    invariant every i in 0..crew.gangs_passed(done) {
      if i < @most_gangs {
        has_noted(slots, bits, @contested, i, crew.gangs[i].buffer)
      } else {
        has_contested(@contested, crew.gangs[i].buffer)
      }
    }

    if index < @most_gangs {
      add_writers(crew.gangs[index].buffer, index, edit slots, bits, edit @contested)
    } else {
      contest_all(crew.gangs[index].buffer, edit @contested)
    }
  }

  proof skips_only_idle(crew, crew.active.size)
  proof races_are_noted(crew.gangs, slots, bits, @contested, @most_gangs)
}

fn contest_all(buffer: WriteBuffer, edit contested: List<Size>) {
  claim has_contested(contested, buffer)
  claim every word in old contested { contested.has(word) }

  buffer.each_write((position, write) => {
    invariant every i in 0..position { contested.has(buffer.entry(i).address()) }

    contested.push(write.address())
  })
}

simd fn add_writers(
  buffer: WriteBuffer,
  index: Size,
  edit slots: [u64],
  bits: SlotBits,
  edit contested: List<Size>,
) {
  require index < most_tags, slots.size == 1 << bits
  claim has_noted(slots, bits, contested, index, buffer)
  claim keeps_notes(old slots, old contested, bits, slots, contested)

  gang = u64(index + 1) << gang_shift
  buffer.each_write((position, write) => {
    // A writer is only pushed out of its slot once its word is known to be contested.
    invariant keeps_notes(old slots, old contested, bits, slots, contested)
    invariant every i in 0..position {
      is_noted(
        slots,
        bits,
        contested,
        tag(index, buffer.entry(i).lane(), buffer.entry(i).address()),
      )
    }

    prove write == buffer.entry(position) and write.is_valid()
    add_writer(gang | write.place(), write.address(), edit slots, bits, edit contested)
  })
}

inline fn add_writer(
  writer: u64,
  word: Size,
  edit slots: [u64],
  bits: SlotBits,
  edit contested: List<Size>,
) {
  require slots.size == 1 << bits
  proved require writer != 0, word_in(Int(writer)) == word
  claim is_noted(slots, bits, contested, Int(writer))
  claim keeps_notes(old slots, old contested, bits, slots, contested)

  var at = first_slot(u64(word), bits), searched = 0

  // It's one branch, because the host can't predict which of these it will be.
  while min(slots[at], slots[at] ^ writer) != 0 {
    invariant ends_at(slots, bits, word, at) and contested == old contested
    decreases longest_search - searched

    prove ((slots[at] ^ writer) & word_bits == 0) == (word_in(Int(slots[at])) == word)
    if (slots[at] ^ writer) & word_bits == 0 {
      contested.push(word)
      break
    }

    // It does no harm to settle a word that only one core wrote.
    searched += 1
    if searched >= longest_search {
      contested.push(word)
      return
    }

    prove (at + 1) & (slots.size - 1) == if at + 1 == slots.size { 0 } else { at + 1 }
    at = (at + 1) & (slots.size - 1)
  }

  proof noted_one(slots, old contested, bits, at, writer, contested)
  slots[at] = writer
}

// Returns each core's combined write to each of the words. A few other writes come with them, and
// do no harm.
fn rivals_for(words: [Size], edit crew: Crew, memory_size: ProofOnly<Int>) -> List<Rival> {
  spec writes = writes_by_core(old crew.gangs)
  proved require writes_fit(crew.gangs, memory_size), has_races(words, writes)
  claim are_rivals(result, writes, memory_size)
  claim has_racers(result, writes, writes.size)
  claim crew.is_like(old crew)

  bits = slot_bits_for(words.size * 8)
  var is_wanted = List.filled(1 << bits, false), rivals = List<Rival>()
  for done, word in words {
    invariant every i in 0..done { is_wanted[first_slot(u64(words[i]), bits)] }

    is_wanted[first_slot(u64(word), bits)] = true
  }

  for done in 0..crew.active.size {
    invariant are_rivals(rivals, writes, memory_size)
    invariant has_racers(rivals, writes, (old crew).cores_passed(done))
    invariant every rival in rivals { rival.core < (old crew).cores_passed(done) }

    invariant crew.is_like(old crew)

    index = crew.active[done]
    proof skips_only_idle(old crew, done)
    proof follows(old crew.gangs, index)
    crew.combine_writes(index)
    add_rivals(crew.gangs[index], is_wanted, bits, edit rivals, proof_only(writes), memory_size)
  }

  proof skips_only_idle(old crew, crew.active.size)
  rivals
}

inline fn add_rivals(
  gang: Gang,
  is_wanted: [Bool],
  bits: SlotBits,
  edit rivals: List<Rival>,
  writes: ProofOnly<List<Writes>>,
  memory_size: ProofOnly<Int>,
) {
  proved require is_wanted.size == 1 << bits, gang.end() <= writes.size
  proved require gang.buffer.is_combined(), gang.buffer.fits(gang.size, memory_size)
  proved require every lane in 0..gang.size {
    writes[gang.first_core + lane] == gang.buffer.writes(lane)
  }

  proved require every at in 0..address_limit {
    runner_up(writes, at) < 0 or is_wanted[first_slot(u64(word_start(at)), bits)]
  }

  proved require are_rivals(rivals, writes, memory_size),
    has_racers(rivals, writes, gang.first_core)
  proved require every rival in rivals { rival.core < gang.first_core }
  claim are_rivals(rivals, writes, memory_size), has_racers(rivals, writes, gang.end())
  claim every rival in rivals { rival.core < gang.end() }

  spec buffer = gang.buffer
  proof entries_fit(buffer, gang.size, memory_size)
  proof entries_are_whole(buffer)
  for position in 0..gang.buffer.count {
    invariant are_rivals(rivals, writes, memory_size), has_racers(rivals, writes, gang.first_core)
    invariant every i in position..buffer.count {
      not has_rival(rivals, gang.first_core + buffer.entry(i).lane(), buffer.entry(i).address())
    }

    invariant every i in 0..position {
      not is_wanted[first_slot(u64(buffer.entry(i).address()), bits)]
        or has_rival(rivals, gang.first_core + buffer.entry(i).lane(), buffer.entry(i).address())
    }

    write = gang.buffer.write(position)
    if is_wanted[first_slot(u64(write.address()), bits)] {
      rival = Rival { core: gang.first_core + write.lane(), write }
      rivals.push(rival)
    }
  }

  proof has_sources(buffer)
  prove every core in gang.first_core..gang.end() {
    every at in 0..address_limit {
      not is_racer(writes, core, at) or has_rival(rivals, core, word_start(at))
    }
  }
}
