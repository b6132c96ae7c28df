// A slow and obvious version of the machine, to test the real one against. It shares the types of a
// report and none of the code: it reads the program's bytes as it goes, and buffers single bytes.

import lockstep {
  Cause, Config, CoreFault, CoreTime, Fault, Outcome, Overlap, Progress, Refusal, Report, Status,
}

pub data PlainCore {
  registers: [u64; 256] = [0; 256],
  next: u64 = 0,
  status: Status = :running,
  writes: Map<Int, u8> = Map(),
  synchronizing: Fields? = none,
}

pub data PlainMachine {
  config: Config,
  program: List<u8>,
  memory: List<u8>,
  cores: List<PlainCore>,
  rounds_run: Int = 0,
  round_lengths: List<Int> = [],
  past: List<PlainWrite> = [],
  points: List<Point>? = none,
}

pub data PlainWrite { round: Int, address: Int, bytes: List<u8> }

// Where a machine has got to. One that records keeps every point that it passes through.
pub data Point { round: Int, past: List<PlainWrite> }

pub data PlainSegment { config: Config, program: List<u8>, points: List<Point> }

pub data Fields { code: u8, a: u8, b: u8, c: u8, n: u64 }

pub fn PlainMachine.new(program: [u8], config: Config) -> PlainMachine {
  memory = List.filled(config.memory_size, u8(0))
  PlainMachine { config, program, memory, cores: List.filled(config.cores, PlainCore {}) }
}

// Returns false, and writes nothing, unless all the bytes have a place in memory.
pub fn PlainMachine.write(edit self, address: Int, bytes: [u8]) -> Bool {
  if address < 0 or address + bytes.size > @memory.size { return false }
  for i, byte in bytes { @memory[address + i] = byte }
  @past.push(PlainWrite { round: @rounds_run, address, bytes })
  @note_point()
  true
}

fn PlainMachine.point(self) -> Point { Point { round: @rounds_run, past: @past } }

fn PlainMachine.note_point(edit self) {
  point = @point()
  if edit @points is some(points) { points.push(point) }
}

pub fn PlainMachine.start_recording(edit self) {
  if @points is none { @points = [@point()] }
}

pub fn PlainMachine.take_segment(edit self) -> PlainSegment? {
  points = try @points.take()
  @start_recording()
  PlainSegment { config: @config, program: @program, points }
}

pub fn PlainMachine.follow(
  edit self,
  segment: PlainSegment,
  max_rounds: Size,
  max_overlaps: Size,
) -> Progress fails Refusal {
  (start, end) = (segment.points[0], segment.points[segment.points.size - 1])
  if (segment.config, segment.program) != (@config, @program) or not segment.points.has(@point()) {
    if start.round > @rounds_run { fail :early }
    fail if end.round < @rounds_run { :stale } else { :mismatch }
  }

  report = @run(min(max_rounds, end.round - @rounds_run), max_overlaps, end.past[@past.size..])
  Progress { report, is_caught_up: @point() == end }
}

fn PlainMachine.make_due(edit self, writes: [PlainWrite]) {
  for write in writes {
    if write.round == @rounds_run { _ = @write(write.address, write.bytes) }
  }
}

pub fn PlainMachine.run(
  edit self,
  max_rounds: Size,
  max_overlaps: Size = 1_000_000,
  writes: [PlainWrite] = [],
) -> Report {
  @make_due(writes)
  var rounds = 0, ticks = 0, overlaps = List<Overlap>(), faults = List<CoreFault>()
  var times = List.filled(@cores.size, CoreTime {})
  while rounds < max_rounds and @cores.any(core => core.status is :running) {
    (clock, ticks_before) = (@round_lengths.sum(), ticks)

    // The cores take one step each in turn, where the real ones each run to the end.
    var steps = List.filled(@cores.size, 0)
    for _ in 0..@config.allowance {
      for id, edit core in @cores {
        if core.status is not :running or core.synchronizing is not none { continue }
        core.next = core.step(id, @config.cores, clock, @program, @memory) catch cause {
          fault = Fault { instruction: core.next, cause }
          core.status = :faulted(fault)
          faults.push(CoreFault { core: id, fault })
          continue
        }

        if core.synchronizing is none { steps[id] += 1 }
      }
    }

    for tick in 0..(steps.max() else 0) {
      ticks += 1
      for id, core in @cores {
        if tick < steps[id] {
          times[id].working += 1
        } else if core.status is :running {
          times[id].waiting_for_merge += 1
        }
      }
    }

    overlaps.append(@overlaps(@rounds_run))
    for edit core in @cores {
      for address, byte in core.writes { @memory[address] = byte }
      core.writes = Map()
    }

    for turn in 0..@cores.size {
      fields = @cores[turn].synchronizing.take() else continue
      @cores[turn].synchronize(fields, edit @memory)
      ticks += 1
      times[turn].working += 1
      for id, core in @cores {
        if id != turn and core.status is :running { times[id].waiting_for_turns += 1 }
      }
    }

    rounds += 1
    @rounds_run += 1
    @round_lengths.push(ticks - ticks_before)
    @note_point()
    @make_due(writes)
    if overlaps.size >= max_overlaps { break }
  }

  var outcome: Outcome = if @cores.all(core => core.status is :halted) {
    :halted
  } else if rounds < max_rounds {
    :report_full
  } else {
    :out_of_rounds
  }

  if @cores.all(core => core.status is not :running) {
    for id, core in reverse @cores {
      if core.status is :faulted(fault) { outcome = :faulted(id, fault) }
    }
  }

  faults.sort_by(listed => listed.core)
  if faults is [first, ..] { outcome = :faulted(first.core, first.fault) }
  Report { outcome, rounds, ticks, times, overlaps, faults }
}

fn PlainMachine.overlaps(self, round: Int) -> List<Overlap> {
  var found = List<Overlap>()
  for loser, core in reverse @cores {
    for address in core.writes.keys().sorted() {
      winner = @cores.find_last_where(other => other.writes.has(address)) else panic("no writer")
      if winner == loser { continue }
      if edit found.last() is some(last)
          and (last.loser, last.winner, last.address + last.size) == (loser, winner, address) {
        last.size += 1
      } else {
        found.push(Overlap { round, address, size: 1, loser, winner })
      }
    }
  }

  found
}

// Runs one instruction, and returns the index of the next.
fn PlainCore.step(edit self, id: Size, cores: Size, clock: Int, program: [u8], memory: [u8]) -> u64
    fails Cause {
  if @next >= u64(program.size / 8) { fail :outside_program }
  at = Int(@next) * 8
  (code, a, b, c) = (program[at], program[at + 1], program[at + 2], program[at + 3])
  n = u64.wrap(Int(i32.wrap(program.load_le32(at + 4))))
  (x, y) = (@registers[a], @registers[b])
  match code {
    0x00 => @status = :halted
    0x01 => @registers[a] = n
    0x02 => @registers[a] = n *% 0x1_0000_0000 + x % 0x1_0000_0000
    0x03 => @registers[a] = u64(id)
    0x04 => @registers[a] = u64(cores)
    0x05 => @registers[a] = u64(clock)
    0x10..=0x1f => @registers[a] = calculate(code - 0x10, y, @registers[c])
    0x20..=0x2f => @registers[a] = calculate(code - 0x20, y, n)
    0x30..=0x33 => {
      var value = u64(0)
      for address in reverse addresses(y +% n, 1 << Int(code - 0x30), memory) {
        value = value * 256 + u64(@writes.get(address) else memory[address])
      }

      @registers[a] = value
    }
    0x38..=0x3b => {
      for i, address in addresses(y +% n, 1 << Int(code - 0x38), memory) {
        @writes[address] = x.le_bytes()[i]
      }
    }
    0x40 => return n
    0x41 => {
      @registers[a] = @next + 1
      return n
    }
    0x42 => return x
    0x48..=0x4d => {
      conditions = [x == y, Int.wrap(x) < Int.wrap(y), x < y]
      if conditions[Int(code - 0x48) / 2] == (code % 2 == 0) { return n }
    }
    0x50..=0x53 => {
      if code != 0x50 { _ = addresses(y +% n, 8, memory) }
      @synchronizing = Fields { code, a, b, c, n }
    }
    else => panic("the plain machine has no operation {code}")
  }

  @next + 1
}

fn PlainCore.synchronize(edit self, fields: Fields, edit memory: [u8]) {
  Fields { code, a, b, c, n } = fields
  if code == 0x50 { return }
  address = Int(@registers[b] +% n)
  found = memory.load_le64(address)
  if code == 0x51 or (code == 0x53 and found == @registers[a]) {
    memory.store_le64(address, @registers[c])
  }

  if code == 0x52 { memory.store_le64(address, found +% @registers[c]) }
  @registers[a] = found
}

fn calculate(kind: u8, x: u64, y: u64) -> u64 fails Cause {
  power = u64(1) << Int(y % 64)
  match kind {
    0 => x +% y
    1 => x -% y
    2 => x *% y
    3 | 4 if y == 0 => fail :division_by_zero
    3 => x / y
    4 => x % y
    5 => x & y
    6 => x | y
    7 => x ^ y
    8 => x *% power
    9 => x / power
    10 => if Int.wrap(x) < 0 { ~((~x) / power) } else { x / power }
    else => panic("the plain machine has no calculation {kind}")
  }
}

fn addresses(start: u64, width: Int, memory: [u8]) -> List<Int> fails Cause {
  if start % u64(width) != 0 { fail :misaligned(start) }
  if i128(start) + i128(width) > i128(memory.size) { fail :outside_memory(start) }
  List.filled_by(width, i => Int(start) + i)
}
