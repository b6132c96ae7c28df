// A gang is up to sixteen neighboring cores, which one host thread runs. A running gang can only
// read shared memory, so any number of them can run at once, in any order, with the same results.

part alone, together, proofs/lanes, proofs/exits, proofs/queue

import cpu/simd
import cpu/simd512

import ../instruction { Instruction }
import ./convoy { Convoy, Route, break_even, can_go_to_end, less_left }
import ./format/saved_core { SavedCore }
import ./row {
  Lane, Lanes, Row, count_below, first_lane, has_lane, highest, is_subset, lane_count, lanes_where,
  one_more_lane, only, pop_lane, update_lanes,
}
import ./rules {
  Core, Effect, Queue, Time, World, Writes, address_limit, bad_access, is_finished, new_core,
  no_writes, nothing_waits, takes_a_step, turns, updated, with_result, with_word, word_at,
}
import ./status { Cause, Fault, Status }
import ./step {
  Register, Registers, Step, are_steps_for, chains_to_result, column, column_after, columns_after,
  copy_column, has_row, read_row, set_column, step_is_instruction, write_row,
}
import ./timing { Times }
import ./write { Width, is_access, is_memory, same_bytes, word_has_bytes, word_size }
import ./write_buffer { WriteBuffer, empty_log }

// What all cores read during a round. `memory` is padded past `memory_size` to a whole word.
// `instructions` are what the program was made from.
pub data Shared {
  program: [Step],
  memory: [u8],
  memory_size: Size,
  core_count: Size,
  clock: u64,
  instructions: ProofOnly<List<Instruction>> = proof_only([]),
} where memory_size <= memory.size <= address_limit and memory.size % word_size == 0

pub type GangSize = Int where 1 <= it <= lane_count

// `used` counts each core's instructions in this round, apart from a synchronizing one, and
// `longest` is the most of those. `used_alone` counts all that were run one core at a time. A core
// in `synchronizing` has just passed such an instruction, and is waiting for the merge. One in
// `paused` was last stopped by its allowance. Each core's number has to be a Size.
pub type Gang {
  pub readonly first_core: Size,
  pub readonly size: GangSize,
  pub readonly running: Lanes,
  pub readonly synchronizing: Lanes = 0,
  paused: Lanes = 0,
  pub readonly next: Row = [0; lane_count],
  used: Row = [0; lane_count],
  pub readonly longest: Size = 0,
  used_alone: Int = 0,
  pub times: Times = Times {},
  pub buffer: WriteBuffer = WriteBuffer(),
  pub readonly statuses: [Status; lane_count] = [:running; lane_count],
  registers: Box<Registers>,
} where first_core + size <= Size.largest()

pub fn Gang.new(first_core: Size, size: GangSize) -> Gang {
  require first_core + size <= Size.largest()
  claim result.is_valid() and result.first_core == first_core and result.size == size
  claim every lane in 0..lane_count {
    result.core(lane) == new_core() and result.time(lane) == Time {}
  }

  Gang { first_core, size, running: u16((1 << size) - 1), registers: Box.of([0; 256 * lane_count]) }
}

// The core after its last.
pub spec fn Gang.end(self) -> Int { @first_core + @size }

// Whether it differs from `before` only in how its buffer keeps the same writes.
pub spec fn Gang.is_like(self, before: Gang) -> Bool {
  identical(self, Gang { ..before, buffer: @buffer }) and @buffer.has_writes_of(before.buffer)
}

// Takes over a core from another gang.
pub fn Gang.adopt(edit self, lane: Lane, from: Gang, from_lane: Lane) {
  proved require @is_valid(), lane < @size, @core(lane) == new_core()
  proved require from.is_valid(), from_lane < from.size
  claim @is_valid() and (@first_core, @size) == (old @first_core, old @size)
  claim @core(lane) == from.core(from_lane) and @time(lane) == from.time(from_lane)
  claim every other in 0..lane_count {
    other == lane
      or (@core(other) == (old self).core(other) and @time(other) == (old self).time(other))
  }

  copy_column(edit @registers, lane, from.registers, from_lane)
  @buffer.adopt(lane, from.buffer, from_lane)
  @next[lane] = from.next[from_lane]
  @used[lane] = from.used[from_lane]
  @longest = max(@longest, Int(@used[lane]))
  @times.set(lane, from.times.of(from_lane))
  if has_lane(from.synchronizing, from_lane) { @synchronizing |= only(lane) }
  if has_lane(from.paused, from_lane) { @paused |= only(lane) }
  if from.statuses[from_lane] is not :running { @stop(lane, from.statuses[from_lane]) }
}

// Makes one of its new cores the one that was saved.
pub fn Gang.restore(edit self, lane: Lane, saved: SavedCore) {
  proved require @is_valid(), lane < @size, @core(lane) == new_core()
  claim @is_valid() and (@first_core, @size, @times) == (old @first_core, old @size, old @times)
  claim @core(lane) == saved.core()
  claim every other in 0..lane_count { other == lane or @core(other) == (old self).core(other) }

  set_column(edit @registers, lane, saved.all_registers())
  @next[lane] = saved.next
  if saved.status is not :running { @stop(lane, saved.status) }
}

// Runs each core until it has used `allowance` in this round, reaches a synchronizing instruction,
// or stops. Another call with a larger allowance carries on.
pub simd fn Gang.run(edit self, shared: Shared, allowance: Size) {
  spec world = shared.world()
  proved require shared.is_valid(), @is_valid(), @longest <= allowance
  claim @is_valid() and @has_run_from(old self, world, allowance)

  simd512.enable()

  // Cores that the allowance stopped may be anywhere in one loop, so they're run as one group. The
  // others are grouped by the instruction that they synchronized at.
  var ungrouped = @ready()
  while ungrouped.count_ones() >= break_even {
    invariant @goes_on_from(old self, (old self).ready() & ~ungrouped, world, allowance)
    invariant is_subset(ungrouped, (old self).ready())
    decreases ungrouped

    next = @next[first_lane(ungrouped)]
    alike = if ungrouped & @paused != 0 {
      @paused
    } else {
      lanes_where(lane => @next[lane] == next)
    }

    group = alike & ungrouped
    prove group != 0

    prove every lane in 0..lane_count {
      not has_lane(ungrouped, lane) or @core(lane) == (old self).core(lane)
    }

    if group.count_ones() >= break_even { @run_together(group, shared, allowance) }
    ungrouped &= ~group
  }

  var unfinished = @ready() & lanes_where(lane => @used[lane] < u64(allowance))
  while unfinished != 0 {
    invariant @goes_on_from(old self, (old self).ready(), world, allowance)
    invariant every lane in 0..lane_count {
      has_lane(unfinished, lane) == (has_lane(@ready(), lane) and Int(@used[lane]) < allowance)
    }

    decreases unfinished

    @run_alone(pop_lane(edit unfinished), shared, allowance)
  }

  prove every lane in 0..@size {
    @core(lane) == (old self).core(lane).run(@first_core + lane, world, allowance)
  } by {
    is_finished(@core(lane), @first_core + lane, world, allowance)
  }

  @paused = @ready()
  @longest = Int(highest(@used))
}

// Roughly what this round has cost the host, in instructions on one core at a time. A write counts
// against it, since it's slower to merge when another thread has made it.
pub inline fn Gang.effort_by_core(self) -> Int {
  @used_alone +% 4 *% (@buffer.searches -% @buffer.count)
}

pub inline fn Gang.effort_by_gang(self) -> Int { break_even * @longest + 4 * @size }

pub inline fn Gang.register(self, lane: Lane, register: Register) -> u64 {
  @registers[Int(register) + lane]
}

// The cores that would go on in this round if their allowance let them.
pub fn Gang.ready(self) -> Lanes { @running & ~@synchronizing }

// Whether its cores have all stopped, and have left nothing for this round to merge or count.
pub fn Gang.is_idle(self) -> Bool { @running == 0 and @longest == 0 and @buffer.count == 0 }

fn Gang.stop(edit self, lane: Lane, status: Status) {
  @statuses[lane] = status
  @running &= ~only(lane)
}

// Performs the synchronizing instructions in order, on memory that has been merged, and counts the
// round's ticks. `longest` and `all_turns` are those of the whole machine.
pub simd fn Gang.end_round(
  edit self,
  program: [Step],
  edit memory: [u8],
  longest: Size,
  all_turns: Size,
  queue: ProofOnly<Queue>,
  memory_size: ProofOnly<Int>,
) {
  proved require @is_valid(),
    @is_in(queue, program, memory_size),
    memory == queue.memory_for(@first_core)
  proved require every lane in 0..@size {
    @time(lane).after(@core(lane), longest, all_turns).fits()
  }

  proved require @longest <= longest
  claim @is_valid() and (@first_core, @size) == (old @first_core, old @size)
  claim memory == queue.memory_for(@end())
  claim every lane in 0..@size {
    @core(lane) == queue.core_after(@first_core + lane)
      and @time(lane) == (old self).time(lane).after((old self).core(lane), longest, all_turns)
  }

  var waiting = @synchronizing
  spec var done = 0
  while waiting != 0 {
    invariant 0 <= done <= @size and memory == queue.memory_for(@first_core + done)
    invariant every lane in 0..lane_count {
      has_lane(waiting, lane) == (lane >= done and has_lane(@synchronizing, lane))
    }

    invariant every lane in 0..@size {
      column(@registers, lane)
        == if lane < done and has_lane(@synchronizing, lane) {
          queue.core_after(@first_core + lane).registers
        } else {
          column(old @registers, lane)
        }
    }

    lane = pop_lane(edit waiting)

    proof nothing_waits(queue, @first_core + done, @first_core + lane)
    proof took_its_turn(queue, @first_core + lane, program, memory_size, @registers, lane)
    synchronize(program[Int(@next[lane]) - 1], edit @registers, lane, edit memory)
    spec done = lane + 1
  }

  proof nothing_waits(queue, @first_core + done, @end())
  @times.add_round(@used, @running, @synchronizing, longest, all_turns)
  (@used, @longest, @used_alone, @synchronizing) = ([0; lane_count], 0, 0, 0)
  proof empty_log(@buffer)
  if @buffer.count > 0 { @buffer.clear() }
}

// It works on memory itself, so the next core to synchronize sees its result.
inline fn synchronize(step: Step, edit r: Registers, lane: Lane, edit memory: [u8]) {
  spec word = old r[Int(step.b) + lane] +% step.n
  spec seen = word_at(old memory, word)
  proved require step.operation is :fence or Int(word) + word_size <= memory.size <= address_limit

  // It returns the word that was in memory, stores what its operation says, and changes no other.
  claim if step.operation is :fence {
    memory == old memory and r == old r
  } else {
    (a, c) = ((old r)[Int(step.a) + lane], (old r)[Int(step.c) + lane])
    memory == with_word(old memory, word, updated(step.operation, seen, a, c))
      and every other in 0..lane_count {
        column(r, other) == with_result(
          column(old r, other),
          Int(step.a) / lane_count,
          if other == lane { seen } else { none },
        )
      }
  }

  if step.operation is :fence { return }
  (a, b, c) = (Int(step.a) + lane, Int(step.b) + lane, Int(step.c) + lane)
  address = Int(r[b] +% step.n)
  found = memory.load_le64(address)
  proof same_bytes(found, seen)
  stored = match step.operation {
    :swap => r[c]
    :fetch_add => found +% r[c]
    else => if found == r[a] { r[c] } else { found }
  }

  memory.store_le64(address, stored)
  proof word_has_bytes(memory, address)
  r[a] = found
}
