// A multiprocessor on which even a racy program gives the same answer every time.
//
// The machine runs in rounds. In each one:
//
//   1. Every core runs a fixed allowance of instructions. It reads memory as the round found it,
//      and keeps its own writes in a private buffer. A synchronizing instruction ends its round.
//   2. The buffers are merged into memory byte by byte, from core 0 upward.
//   3. The synchronizing instructions are performed one at a time, in the same order.
//
// That's what a program sees, and machine/rules.stet says it exactly. The rest of machine/ takes
// whatever shortcuts leave it unchanged.

pub module

must only panic explicitly

part catching_up, checkpoint, digest, segment

import bytes { Bytes, encode, try_decode }
import sha256 { Sha256 }

import ./instruction { decode }
import ./machine/crew { Crew, marks_faults }
import ./machine/format/frame { body_of, framed }
import ./machine/format/outline { Outline, read_checkpoint, write_checkpoint }
import ./machine/format/saved_core { SavedCore }
import ./machine/format/spans { Span, make_up, memory_from, spans_of }
import ./machine/format/table { table_of }
import ./machine/input { History, Input, Recording }
import ./machine/merge { count_writes }
import ./machine/overlap { as_losses }
import ./machine/program { Decoded, Program }
import ./machine/round { Round, Runner, Tally, have_reached }
import ./machine/rules {
  Run, State, Time, World, address_limit, faults_between, first_faulted, new_core, due_by,
  keeps_time, pausing_changes_nothing, replays_on,
}
import ./machine/status as stopping
import ./machine/timing { add_ticks, as_time }
import ./machine/write { is_memory, word_size }

pub type InvalidProgram = instruction.InvalidProgram
pub type InvalidBytes = frame.InvalidBytes
pub type Status = stopping.Status
pub type Fault = stopping.Fault
pub type CoreFault = stopping.CoreFault
pub type Cause = stopping.Cause
pub type Overlap = overlap.Overlap
pub type CoreTime = timing.CoreTime

pub type Count = Size where it >= 1

// The limit of 128 GiB is what the merge can address.
pub type MemorySize = Size where it <= address_limit

// Replicas need the same Config, since each field can change a program's results.
// `allowance` is the most instructions that a core runs in one round.
pub data Config is Bytes { cores: Count, memory_size: MemorySize, allowance: Count = 10_000 }

// A machine keeps its memory as a whole number of words.
fn Config.padded_size(self) -> Size {
  claim result % word_size == 0 and @memory_size <= result < @memory_size + word_size

  @memory_size.round_up(word_size)
}

// `faulted` names the first of the report's faults, even if other cores are still running. If it
// has none and every core has stopped, it names the lowest core that has ever faulted.
pub type Outcome = halted | out_of_rounds | report_full | faulted(Size, Fault)

// What happened during one call of `run`. An instruction takes one tick, and `times` has an item
// for each core. `overlaps` is in order of round, then of loser from the highest, then of address.
// `faults` is in order of core, and has none that an earlier run listed.
pub data Report {
  outcome: Outcome,
  rounds: Int,
  ticks: Int,
  times: List<CoreTime>,
  overlaps: List<Overlap>,
  faults: List<CoreFault>,
}

// The ticks that all the cores together lost to waiting.
pub fn Report.waiting(self) -> Int {
  claim result == @times.sum(time => time.waiting_for_merge + time.waiting_for_turns)

  var total = 0
  for time in @times { total = add_ticks(total, time.waiting()) }
  total
}

pub fn Report.instructions(self) -> Int {
  claim result == @times.sum(time => time.working)

  var total = 0
  for time in @times { total = add_ticks(total, time.working) }
  total
}

pub data OutsideMemory { address: Int, size: Size }

OutsideMemory is Shown {
  fn text(self) -> Text {
    "memory has no room for {@size.with_noun("byte", "bytes")} at address {@address}"
  }
}

// A copy of a Machine carries on exactly as the original does.
//
// A gang interleaves its cores' registers. So each run ends by copying them to `core_registers`,
// for callers to borrow. Only those that the program names can have changed. `is_fault_listed` says
// for each core whether a report has listed its fault. `history` is kept even while the machine
// isn't recording, since it shows which segments the machine can follow.
//
// `clock` is the ticks of all the rounds so far. It stays at 0 if the program can't read it, since
// such a machine may come from a checkpoint that doesn't say.
pub type Machine {
  pub readonly config: Config,
  pub readonly rounds_run: Int,
  internal readonly clock: Int,
  program: Program,
  padded_memory: List<u8>,
  crew: Crew,
  runner: Runner = Runner(),
  core_registers: List<[u64; 256]>,
  is_fault_listed: List<Bool>,
  history: History,
  recording: Recording? = none,
} where core_registers.size == config.cores and padded_memory.size >= config.memory_size
  claim @rounds_run >= 0 and is_memory(@padded_memory)
  claim @clock >= 0 and (@program.uses_clock or @clock == 0)
  claim @padded_memory.size == @config.padded_size()
  claim if @recording is some(kept) {
    kept.is_sound(@rounds_run, @config.memory_size)
      and kept.history.with_all(kept.inputs) == @history
  }
  claim @crew.cores == @config.cores
  claim @crew.times() == @crew.states().map(_ => Time {})
  claim marks_faults(@is_fault_listed, @crew.states())
  claim every core in @crew.states() { core.is_between_rounds(@program.instructions) }
  claim every id, core in @crew.states() {
    @core_registers.get(id) is some(copied) and copied == core.registers
  }

// The machine as machine/rules.stet has it. How its cores are shared out isn't part of that.
spec fn Machine.state(self) -> State {
  Config { cores: core_count, memory_size, allowance } = @config
  State {
    world: World {
      program: @program.instructions,
      memory: @padded_memory,
      memory_size,
      core_count,
      clock: @clock,
    },
    allowance,
    cores: @crew.states(),
    rounds_run: @rounds_run,
  }
}

// Whether two machines will give the same answers from here on. It's for claims.
pub spec fn Machine.is_replica_of(self, other: Machine) -> Bool { @state() == other.state() }

// Every core starts at the program's first instruction. Registers and memory start as zeros.
pub fn Machine.new(program: [u8], config: Config) -> Machine fails InvalidProgram {
  claim never panics
  claim terminates
  claim fails == (decode(program) fails)
  claim if succeeds {
    result.config == config
      and result.state() == State {
        world: World {
          program: decode(program),
          memory: repeated_byte(0, config.padded_size()),
          memory_size: config.memory_size,
          core_count: config.cores,
          clock: 0,
        },
        allowance: config.allowance,
        cores: range_list(0, config.cores).map(_ => new_core()),
        rounds_run: 0,
      }
      and result.recording is none
  }

  decoded = Decoded(program)
  Machine {
    config,
    rounds_run: 0,
    clock: 0,
    program: Program(decoded),
    padded_memory: List.filled(config.padded_size(), u8(0)),
    crew: Crew(config.cores),
    core_registers: List.filled(config.cores, [0; 256]),
    is_fault_listed: List.filled(config.cores, false),
    history: History(),
  }
}

pub fn Machine.memory(self) -> [u8] {
  claim result == @state().world.memory[..@config.memory_size]

  @padded_memory[..@config.memory_size]
}

// Puts input into memory, before or between runs. Replicas have to make the same writes at the same
// value of `rounds_run`.
pub fn Machine.write(edit self, address: Int, bytes: [u8]) fails OutsideMemory {
  spec before = (old self).state()
  claim never panics
  claim fails == (address < 0 or address + bytes.size > @config.memory_size)
  claim @config == old @config
  claim @state() == State { ..before, world: World { ..before.world, memory: @padded_memory } }
  claim @padded_memory
    == if fails {
      before.world.memory
    } else {
      before.world.memory[..address] + bytes + before.world.memory[address + bytes.size..]
    }

  // A write is remembered, and kept by a machine that records, just if it's accepted.
  claim if fails { identical(self, old self) }
  claim if succeeds {
    input = Input { round: @rounds_run, address, bytes }
    @history == (old @history).with_input(input) and @has_recorded(old self, [input])
  }

  // A standby that could catch up still can.
  claim every standby: Machine {
    if standby.is_behind(old self) { standby.is_behind(self) }
  } by {
    if succeeds {
      input = Input { round: @rounds_run, address, bytes }
      unfold before.replayed([input], @rounds_run) 2
      stays_behind(standby, old self, self, [input])
    }
  }

  if address < 0 or address > @config.memory_size - bytes.size {
    fail OutsideMemory { address, size: bytes.size }
  }

  @padded_memory[address..address + bytes.size].copy_from(bytes)
  @history = @history.after(@rounds_run, address, bytes)
  if edit @recording is some(recording) {
    recording.inputs.push(Input { round: @rounds_run, address, bytes })
  }
}

pub fn Machine.registers(self, core: Size) -> [u64] {
  require core < @config.cores
  claim result == @state().cores[core].registers

  @core_registers[core]
}

pub fn Machine.status(self, core: Size) -> Status {
  require core < @config.cores
  claim result == @state().cores[core].status

  @crew.status(core)
}

pub fn Machine.is_running(self) -> Bool {
  claim result == @state().is_running()

  @crew.is_running()
}

// Runs until every core has stopped, or for `max_rounds`. Another call carries on from there.
// It uses at most `max_threads` host threads, or all that are free. That changes only its speed.
//
// A racy program could fill the host's memory with overlaps. So a run also ends, as `report_full`,
// after the round that brings them to `max_overlaps` or more. None is dropped.
pub fn Machine.run(
  edit self,
  max_rounds: Size,
  max_threads: Count? = none,
  max_overlaps: Count = 1_000_000,
) -> Report {
  spec expected = (old self).state().run(max_rounds, max_overlaps)

  // No program can hang the host or make it panic, unless a count of ticks or writes is too large.
  claim terminates
  claim never panics except [add_ticks, count_writes]
  claim result.rounds <= max_rounds and @rounds_run == old @rounds_run + result.rounds
  claim result.rounds == max_rounds or result.overlaps.size >= max_overlaps or not @is_running()

  // The state and the whole report are those that the rules give, whatever `max_threads` is.
  claim @state() == expected.state and @config == old @config
  claim result.tells_of((old self).state(), expected, max_rounds)

  // The clock moves by just the ticks that the report has.
  claim if @program.uses_clock { @clock == old @clock + result.ticks } by {
    keeps_time((old self).state().start(), [], max_rounds, max_overlaps)
  }

  // A core is listed once if it faulted in this run, and otherwise not at all.
  claim every core in 0..@config.cores {
    result.faults.count(listed => listed.core == core)
      == Int((old self).status(core) is :running and @status(core) is :faulted(_))
  }

  // A machine with a fault never passes for one that finished cleanly.
  claim if result.outcome is :halted {
    every core in 0..@config.cores { @status(core) is :halted }
  }

  // Every tick of a core that's still running is reported as work or as waiting.
  claim result.times.size == @config.cores and every core, time in result.times {
    total = time.working + time.waiting_for_merge + time.waiting_for_turns
    min(time.working, min(time.waiting_for_merge, time.waiting_for_turns)) >= 0
      and if @status(core) is :running { total == result.ticks } else { total <= result.ticks }
  }

  // A standby that could catch up still can.
  claim every standby: Machine {
    if standby.is_behind(old self) { standby.is_behind(self) }
  } by {
    pausing_changes_nothing((old self).state().start(), [], max_rounds, max_overlaps, @rounds_run)
    stays_behind(standby, old self, self, [])
  }

  @run_with([], max_rounds, max_threads, max_overlaps)
}

// A run that also puts each input into memory, as soon as its round is reached. It leaves the
// history and the recording to its caller. It's inline so that `run` doesn't look for input.
inline fn Machine.run_with(
  edit self,
  inputs: [Input],
  max_rounds: Size,
  max_threads: Count?,
  max_overlaps: Count,
) -> Report {
  spec expected = (old self).state().start().followed(inputs, max_rounds, max_overlaps)
  proved require every input in inputs { input.address + input.bytes.size <= @config.memory_size }
  claim terminates
  claim never panics except [add_ticks, count_writes]
  claim result.rounds <= max_rounds and @rounds_run == old @rounds_run + result.rounds
  claim result.rounds == max_rounds or result.overlaps.size >= max_overlaps or not @is_running()
  claim @state() == expected.state and @config == old @config
  claim result.tells_of((old self).state(), expected, max_rounds) and expected.is_accounted_for()

  Config { memory_size, allowance, .. } = @config
  var tally = Tally {}, written = 0
  spec start = @state()
  spec var run = start.start()
  loop {
    invariant have_reached(run, @crew, @padded_memory, tally) and is_memory(@padded_memory)

    // The first `written` inputs are in memory, and the rest of the run has the others.
    invariant 0 <= written <= inputs.size and run.state.allowance == allowance
    invariant run.followed(inputs[written..], max_rounds, max_overlaps) == expected
    invariant run.state.world == World { ..start.world, memory: @padded_memory, clock: @clock }
    invariant @clock >= 0 and (@program.uses_clock or @clock == 0)
    invariant 0 <= tally.rounds <= max_rounds
    invariant run.state.rounds_run == @rounds_run == old @rounds_run + tally.rounds
    decreases (inputs.size - written, max_rounds - tally.rounds)

    if inputs.get(written) is some(input) and input.round <= @rounds_run {
      @padded_memory[input.address..input.address + input.bytes.size].copy_from(input.bytes)
      spec run = Run { ..run, state: run.state.with_input(input) }
      written += 1
      continue
    }

    if tally.rounds >= max_rounds or tally.overlaps.size >= max_overlaps or not @crew.is_running() {
      break
    }

    program = @program.steps
    round = Round { number: @rounds_run, clock: u64(@clock), program, memory_size, allowance }
    length = @runner.run_round(
      round,
      edit @crew,
      edit @padded_memory,
      edit tally,
      max_threads,
      proof_only(run),
    )

    spec run = run.after_round()
    if @program.uses_clock { @clock = add_ticks(@clock, length) }
    @rounds_run = add_ticks(@rounds_run, 1)
  }

  prove run == expected
  times = @crew.take_times()
  @crew.copy_registers(@program.named_registers, edit @core_registers)
  prove every id in 0..@config.cores { @core_registers[id] == run.state.cores[id].registers } by {
    unfold run.state.cores[id].keeps_to(@program.instructions)
    prove (old @core_registers)[id] == start.cores[id].registers
  }

  faults = @crew.list_faults(edit @is_fault_listed, proof_only(start.cores))
  Tally { rounds, ticks, overlaps } = take tally
  outcome = outcome_of(@crew, faults, has_used_rounds: rounds == max_rounds)
  Report { outcome, rounds, ticks, times, overlaps, faults }
}

// `faults` are those of the run that has just ended.
inline fn outcome_of(crew: Crew, faults: [CoreFault], has_used_rounds: Bool) -> Outcome {
  if faults.first() is some(first) { return :faulted(first.core, first.fault) }
  if crew.is_running() {
    return if has_used_rounds { :out_of_rounds } else { :report_full }
  }

  if crew.first_fault() is some((core, fault)) { :faulted(core, fault) } else { :halted }
}

// Whether this is the report of a run by the rules, which began at `start`.
spec fn Report.tells_of(self, start: State, run: Run, max_rounds: Int) -> Bool {
  (@rounds, @ticks) == (run.rounds, run.ticks)
    and @times.map(time => as_time(time)) == run.times
    and as_losses(@overlaps) == run.losses
    and @faults == faults_between(start.cores, run.state.cores, start.world.core_count)
    and if @faults.first() is some(first) {
      @outcome == :faulted(first.core, first.fault)
    } else if run.state.is_running() {
      @outcome == if run.rounds == max_rounds { :out_of_rounds } else { :report_full }
    } else if first_faulted(run.state.cores) is some(id) {
      @outcome is :faulted(core, fault)
        and core == id
        and run.state.cores[id].status == :faulted(fault)
    } else {
      @outcome is :halted
    }
}
