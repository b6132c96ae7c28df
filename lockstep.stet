// A multiprocessor on which even a racy program gives the same answer every time.
//
// The machine runs in rounds. In each one:
//
//   1. Every core runs a fixed allowance of instructions. It reads memory as the round found it,
//      and keeps its own writes in a private buffer. A synchronizing instruction ends its round.
//   2. The buffers are merged into memory byte by byte, from core 0 upward.
//   3. The synchronizing instructions are performed one at a time, in the same order.
//
// That's what a program sees. machine/ takes whatever shortcuts leave it unchanged.

pub module

import ./instruction { decode }
import ./machine/crew { Crew }
import ./machine/gang { Shared }
import ./machine/merge { Merger }
import ./machine/overlap
import ./machine/rules { Queue }
import ./machine/status as stopping
import ./machine/step { Step, register, steps_for }
import ./machine/timing
import ./machine/write { word_size }

pub type InvalidProgram = instruction.InvalidProgram
pub type Status = stopping.Status
pub type Fault = stopping.Fault
pub type Cause = stopping.Cause
pub type Overlap = overlap.Overlap
pub type CoreTime = timing.CoreTime

pub type Count = Size where it >= 1

// The limit of 128 GiB is what the merge can address.
pub type MemorySize = Size where it <= 1 << 37

// Replicas need the same Config, since each field can change a program's results.
// `allowance` is the most instructions that a core runs in one round.
pub data Config { cores: Count, memory_size: MemorySize, allowance: Count = 10_000 }

// `faulted` names the lowest core that has ever faulted, even if others are still running.
pub type Outcome = halted | out_of_rounds | report_full | faulted(Size, Fault)

// What happened during one call of `run`. An instruction takes one tick, and `times` has an item
// for each core. `overlaps` is in order of round, then of loser from the highest, then of address.
pub data Report {
  outcome: Outcome,
  rounds: Int,
  ticks: Int,
  times: List<CoreTime>,
  overlaps: List<Overlap>,
}

// The ticks that all the cores together lost to waiting.
pub fn Report.waiting(self) -> Int { @times.sum(time => time.waiting()) }

pub fn Report.instructions(self) -> Int { @times.sum(time => time.working) }

pub data OutsideMemory { address: Int, size: Size }

OutsideMemory is Shown {
  fn text(self) -> Text {
    "memory has no room for {@size.with_noun("byte", "bytes")} at address {@address}"
  }
}

// A copy of a Machine is a checkpoint, which carries on exactly as the original does.
//
// A gang interleaves its cores' registers. So each run ends by copying them to `core_registers`,
// for callers to borrow. Only `named_registers` can have changed.
pub type Machine {
  pub readonly config: Config,
  pub readonly rounds_run: Int,
  program: List<Step>,
  padded_memory: List<u8>,
  crew: Crew,
  merger: Merger = Merger(),
  named_registers: List<u8>,
  core_registers: List<[u64; 256]>,
} where core_registers.size == config.cores and padded_memory.size >= config.memory_size

// Every core starts at the program's first instruction. Registers and memory start as zeros.
pub fn Machine.new(program: [u8], config: Config) -> Machine fails InvalidProgram {
  instructions = decode(program)
  var is_named = [false; 256]
  for named in instructions { is_named[named.a] = true }
  Machine {
    config,
    rounds_run: 0,
    program: steps_for(instructions),
    padded_memory: List.filled(config.memory_size.round_up(word_size), u8(0)),
    crew: Crew(config.cores),
    named_registers: List.filled_by(256, i => u8(i)).filter(number => is_named[number]),
    core_registers: List.filled(config.cores, [0; 256]),
  }
}

pub fn Machine.memory(self) -> [u8] { @padded_memory[..@config.memory_size] }

// Puts input into memory, before or between runs. Replicas have to make the same writes at the same
// value of `rounds_run`.
pub fn Machine.write(edit self, address: Int, bytes: [u8]) fails OutsideMemory {
  if address < 0 or address > @config.memory_size - bytes.size {
    fail OutsideMemory { address, size: bytes.size }
  }

  @padded_memory[address..address + bytes.size].copy_from(bytes)
}

pub fn Machine.registers(self, core: Size) -> [u64] {
  require core < @config.cores

  @core_registers[core]
}

pub fn Machine.status(self, core: Size) -> Status {
  require core < @config.cores

  @crew.status(core)
}

pub fn Machine.is_running(self) -> Bool { @crew.is_running() }

// Runs until every core has stopped, or for `max_rounds`. Another call carries on from there.
// It uses at most `max_threads` host threads, or all that are free. That changes only its speed.
//
// A racy program could fill the host's memory with overlaps. So a run also ends, as `report_full`,
// after the round that brings them to `max_overlaps` or more. None is dropped.
pub fn Machine.run(
  edit self,
  max_rounds: Size,
  max_threads: Count? = none,
  max_overlaps: Count = 1_000_000,
) -> Report {
  claim result.rounds <= max_rounds and @rounds_run == old @rounds_run + result.rounds
  claim result.rounds == max_rounds or result.overlaps.size >= max_overlaps or not @is_running()

  Config { cores: core_count, memory_size, allowance } = @config
  var rounds = 0, ticks = 0, overlaps = List<Overlap>()
  while rounds < max_rounds and overlaps.size < max_overlaps and @is_running() {
    shared = Shared { program: @program, memory: @padded_memory, memory_size, core_count }
    @crew.run(shared, allowance, max_threads)
    @merger.merge(edit @crew.gangs, edit @padded_memory, @rounds_run, edit overlaps)
    ticks += @crew.end_round(
      @program,
      edit @padded_memory,
      proof_only(Queue { cores: [], program: [], memory: [] }),
      proof_only(memory_size),
    )
    @rounds_run += 1
    rounds += 1
  }

  var times = List<CoreTime>()
  times.reserve_exact(core_count)
  for edit gang in @crew.gangs {
    for lane in 0..gang.size {
      times.push(gang.times.of(lane))
      edit registers = @core_registers[gang.first_core + lane]
      for number in @named_registers { registers[number] = gang.register(lane, register(number)) }
    }

    gang.times = timing.Times {}
  }

  outcome = @outcome(if rounds == max_rounds { :out_of_rounds } else { :report_full })
  Report { outcome, rounds, ticks, times, overlaps }
}

fn Machine.outcome(self, if_running: Outcome) -> Outcome {
  for gang in @crew.gangs {
    for lane, ending in gang.statuses {
      if ending is :faulted(fault) { return :faulted(gang.first_core + lane, fault) }
    }
  }

  if @is_running() { if_running } else { :halted }
}
