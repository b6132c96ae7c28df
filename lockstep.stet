// A multiprocessor on which even a racy program gives the same answer every time.
//
// The machine runs in rounds. In each one:
//
//   1. Every core runs a fixed allowance of instructions. It reads memory as the round found it,
//      and keeps its own writes in a private buffer. A synchronizing instruction ends its round.
//   2. The buffers are merged into memory byte by byte, from core 0 upward.
//   3. The synchronizing instructions are performed one at a time, in the same order.

pub module

import ./instruction { Instruction, decode }
import ./machine/core as processor { Core, Shared }
import ./machine/line { line_size }
import ./machine/overlap { OverlapFinder }
import ./machine/timing { Activity }
import ./machine/write_buffer { buffered_byte }

pub type InvalidProgram = instruction.InvalidProgram
pub type Status = processor.Status
pub type Fault = processor.Fault
pub type Cause = processor.Cause
pub type Overlap = overlap.Overlap
pub type CoreTime = timing.CoreTime

// This many instructions take about as long as handing work to another thread.
const short_round = 256

pub type Count = Size where it >= 1

// The limit of 128 GiB is what a write buffer can address.
pub type MemorySize = Size where it <= 1 << 37

// Replicas need the same Config, since each field can change a program's results.
// `allowance` is the most instructions that a core runs in one round.
pub data Config { cores: Count, memory_size: MemorySize, allowance: Count = 10_000 }

// `faulted` names the lowest core that has ever faulted, even if others are still running.
pub type Outcome = halted | out_of_rounds | report_full | faulted(Size, Fault)

// What happened during one call of `run`. An instruction takes one tick, and `times` has an item
// for each core. `overlaps` is in order of round, then of loser from the highest, then of address.
pub data Report {
  outcome: Outcome,
  rounds: Int,
  ticks: Int,
  times: List<CoreTime>,
  overlaps: List<Overlap>,
}

// The ticks that all the cores together lost to waiting.
pub fn Report.waiting(self) -> Int { @times.sum(time => time.waiting()) }

pub fn Report.instructions(self) -> Int { @times.sum(time => time.working) }

pub data OutsideMemory { address: Int, size: Size }

OutsideMemory is Shown {
  fn text(self) -> Text {
    "memory has no room for {@size.with_noun("byte", "bytes")} at address {@address}"
  }
}

// A copy of a Machine is a checkpoint, which carries on exactly as the original does.
pub type Machine {
  pub readonly config: Config,
  pub readonly rounds_run: Int,
  program: List<Instruction>,
  padded_memory: List<u8>,
  cores: List<Core>,
} where cores.size == config.cores and padded_memory.size >= config.memory_size

// Every core starts at the program's first instruction. Registers and memory start as zeros.
pub fn Machine.new(program: [u8], config: Config) -> Machine fails InvalidProgram {
  Machine {
    config,
    rounds_run: 0,
    program: decode(program),
    padded_memory: List.filled(config.memory_size.round_up(line_size), u8(0)),
    cores: List.filled_by(config.cores, id => Core(id)),
  }
}

pub fn Machine.memory(self) -> [u8] { @padded_memory[..@config.memory_size] }

// Puts input into memory, before or between runs. Replicas have to make the same writes at the same
// value of `rounds_run`.
pub fn Machine.write(edit self, address: Int, bytes: [u8]) fails OutsideMemory {
  if address < 0 or address > @config.memory_size - bytes.size {
    fail OutsideMemory { address, size: bytes.size }
  }

  @padded_memory[address..address + bytes.size].copy_from(bytes)
}

pub fn Machine.registers(self, core: Size) -> [u64] {
  require core < @config.cores

  @cores[core].registers
}

pub fn Machine.status(self, core: Size) -> Status {
  require core < @config.cores

  @cores[core].status
}

pub fn Machine.is_running(self) -> Bool { @cores.any(core => core.status is :running) }

// Runs until every core has stopped, or for `max_rounds`. Another call carries on from there.
// It uses at most `max_threads` host threads, or all that are free. That changes only its speed.
//
// A racy program could fill the host's memory with overlaps. So a run also ends, as `report_full`,
// after the round that brings them to `max_overlaps` or more. None is dropped.
pub fn Machine.run(
  edit self,
  max_rounds: Size,
  max_threads: Count? = none,
  max_overlaps: Count = 1_000_000,
) -> Report {
  claim result.rounds <= max_rounds and @rounds_run == old @rounds_run + result.rounds
  claim result.rounds == max_rounds or result.overlaps.size >= max_overlaps or not @is_running()

  var rounds = 0, ticks = 0, times = List.filled(@config.cores, CoreTime {})
  var finder = OverlapFinder(), overlaps = List<Overlap>()
  var activities = List.filled(@config.cores, Activity { instructions: 0, ending: :stopped })
  while rounds < max_rounds and overlaps.size < max_overlaps and @is_running() {
    @run_cores(max_threads else @config.cores)
    @find_overlaps(edit finder, edit overlaps)
    merge(@cores, edit @padded_memory)
    for edit core in @cores { core.synchronize(edit @padded_memory) }
    for id, core in @cores { activities[id] = core.activity }
    ticks += timing.count_round(activities, edit times)
    @rounds_run += 1
    rounds += 1
  }

  outcome = @outcome(if rounds == max_rounds { :out_of_rounds } else { :report_full })
  Report { outcome, rounds, ticks, times, overlaps }
}

fn Machine.run_cores(edit self, threads: Count) {
  shared = Shared {
    program: @program,
    memory: @padded_memory,
    memory_size: @config.memory_size,
    core_count: @config.cores,
  }

  allowance = @config.allowance

  // Cores that contend for a lock have rounds too short to be worth other threads. So after a short
  // round, the cores start on this thread, which goes on until one of them turns out to be long.
  var started = 0
  if @cores.all(core => core.activity.instructions < short_round) {
    for edit core in @cores {
      core.start_round()
      core.run(shared, min(allowance, short_round))
      started += 1
      if core.activity.instructions == short_round { break }
      if started == shared.core_count { return }
    }
  }

  @cores.parallel_chunks(@cores.size.ceil_div(threads), (first, edit group) => {
    for i, edit core in group {
      if first + i >= started { core.start_round() }
      core.run(shared, allowance)
    }
  })
}

fn Machine.find_overlaps(self, edit finder: OverlapFinder, edit overlaps: List<Overlap>) {
  finder.start_round()
  for id, core in reverse @cores {
    if core.buffer.lines.is_empty() { continue }
    overlaps.append(finder.add_core(@rounds_run, id, core.buffer.lines))
  }
}

fn merge(cores: [Core], edit memory: [u8]) {
  // Each byte comes from the highest core that wrote it, or else stays as it was.
  claim every address in 0..memory.size {
    memory[address] == (winning_byte(cores, address) else (old memory)[address])
  }

  for core in cores { core.buffer.merge_into(edit memory) }
}

spec fn winning_byte(cores: [Core], address: Int) -> u8? {
  // A write is never lost unless another core wrote that very byte, and none is made up.
  claim every id in 0..cores.size {
    if every other in 0..cores.size {
      other == id or buffered_byte(cores[other].buffer.lines, address) is none
    } {
      result == buffered_byte(cores[id].buffer.lines, address)
    }
  }

  highest = try cores.last()
  buffered_byte(highest.buffer.lines, address) else winning_byte(cores[..cores.size - 1], address)
}

fn Machine.outcome(self, if_running: Outcome) -> Outcome {
  for id, core in @cores {
    if core.status is :faulted(fault) { return :faulted(id, fault) }
  }

  if @is_running() { if_running } else { :halted }
}
