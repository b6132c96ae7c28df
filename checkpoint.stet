// Saves a machine as bytes, which another process can restore.

part of lockstep

// No machine runs this many rounds, which would take over a century at a nanosecond each. A forged
// checkpoint with more could make the count overflow in the next run.
internal const most_rounds = 1 << 62

// The same goes for the clock, since the host runs an instruction for each tick.
internal const most_ticks = 1 << 62

// The body of a checkpoint. Later releases have to read it, and saved/ has its layout.
data Checkpoint is Bytes {
  config: Config,
  program: [u8],
  rounds_run: Int,
  history: History,
  cores: List<SavedCore>,
  memory: List<Span>,
}

// The body of version 2, which is only for a program that uses the clock. Any other is still saved
// as version 1, so its bytes are the same in every release.
data ClockedCheckpoint is Bytes { checkpoint: Checkpoint, clock: Int }

// The checkpoint is sound, but its configuration isn't the one that was expected.
pub data OtherConfig { saved: Config }

OtherConfig is Shown {
  fn text(self) -> Text {
    "the checkpoint is of another configuration, with {@saved.cores.with_noun("core", "cores")}, "
      + "{@saved.memory_size.with_noun("byte", "bytes")} of memory "
      + "and an allowance of {@saved.allowance}"
  }
}

// Returns a checkpoint of the machine, with its program. Memory that's zero takes next to no room.
pub fn Machine.save(self) -> List<u8> {
  claim @checkpoint().is_in(result, @clock)

  checkpoint = @checkpoint()
  clock = @clock else return framed(:checkpoint, encode(checkpoint))
  framed(:clocked_checkpoint, encode(ClockedCheckpoint { checkpoint, clock }))
}

fn Machine.checkpoint(self) -> Checkpoint {
  claim result.is_of(self)

  Checkpoint {
    config: @config,
    program: @program_bytes,
    rounds_run: @rounds_run,
    history: @history,
    cores: List.filled_by(@config.cores, core => {
      SavedCore(@core_registers[core], @crew.next_instruction(core), @crew.status(core))
    }),
    memory: spans_of(@padded_memory),
  }
}

spec fn Checkpoint.is_of(self, machine: Machine) -> Bool {
  (@config, @rounds_run, @history) == (machine.config, machine.rounds_run, machine.history)
    and @program == machine.program_bytes
    and @cores.map(core => core.core()) == machine.crew.states()
    and make_up(@memory, machine.padded_memory)
}

spec fn Checkpoint.is_in(self, saved: [u8], clock: Int?) -> Bool {
  if clock is some(ticks) {
    frame.is_whole(:clocked_checkpoint, saved)
      and bytes.spells(saved[frame.header_size..], ClockedCheckpoint {
        checkpoint: self,
        clock: ticks,
      })
  } else {
    frame.is_whole(:checkpoint, saved) and bytes.spells(saved[frame.header_size..], self)
  }
}

// Makes a machine from what `save` returned. `config` is the one that this host expects, so a
// checkpoint can't choose how much memory the machine takes. The machine doesn't record.
pub fn Machine.restore(saved: [u8], config: Config) -> Machine fails InvalidBytes | OtherConfig {
  // No bytes can hang the host or make it panic. Like any Machine, the result is safe to run, and
  // its counts of rounds and ticks are far from overflowing.
  claim never panics
  claim terminates
  claim if succeeds { result.config == config and result.rounds_run <= most_rounds }
  claim if succeeds {
    result.clock_reading() <= most_ticks and result.recording is none
  }

  (checkpoint, clock) = read_checkpoint(saved)
  if checkpoint.config != config { fail OtherConfig { saved: checkpoint.config } }
  machine_from(checkpoint, clock)
}

// Returns the clock too, if the version has one.
fn read_checkpoint(saved: [u8]) -> (Checkpoint, Int?) fails InvalidBytes {
  claim every checkpoint: Checkpoint, clock: Int? {
    if checkpoint.is_in(saved, clock) { succeeds and result.0 == checkpoint and result.1 == clock }
  }

  if has_version_of(:clocked_checkpoint, saved) {
    body = try_decode<ClockedCheckpoint>(body_of(:clocked_checkpoint, saved)) else fail :damaged
    ClockedCheckpoint { checkpoint, clock } = take body
    return (checkpoint, clock)
  }

  (try_decode<Checkpoint>(body_of(:checkpoint, saved)) else fail :damaged, none)
}

// Anyone can make the checksums right, so all that a run relies on is tested here.
fn machine_from(checkpoint: Checkpoint, clock: Int?) -> Machine fails InvalidBytes {
  claim if succeeds {
    checkpoint.is_of(result) and result.rounds_run <= most_rounds and result.recording is none
  }

  claim if succeeds {
    result.clock == clock and result.clock_reading() <= most_ticks
  }

  claim every original: Machine {
    if checkpoint.is_of(original)
        and original.clock == clock
        and original.rounds_run <= most_rounds
        and original.clock_reading() <= most_ticks {
      succeeds
    }
  }

  Checkpoint { config, program, rounds_run, cores, .. } = checkpoint
  instructions = decode(program) catch _ { fail :damaged }
  named = named_registers(instructions)
  if not (0 <= rounds_run <= most_rounds) { fail :damaged }
  if (clock is not none) != uses_clock(instructions) { fail :damaged }
  if clock is some(ticks) and not (0 <= ticks <= most_ticks) { fail :damaged }
  if cores.size != config.cores or not cores.all(core => core.uses_only(named)) { fail :damaged }

  padded_size = config.memory_size.round_up(word_size)
  Machine {
    config,
    rounds_run,
    clock,
    program: steps_for(instructions),
    program_bytes: program,
    program_hash: sha256(program),
    padded_memory: memory_from(checkpoint.memory, padded_size) else fail :damaged,
    crew: Crew.restore(cores),
    named_registers: named,
    core_registers: cores.map(core => core.all_registers()),
    is_fault_listed: cores.map(core => core.status is :faulted(_)),
    history: checkpoint.history,
    instructions: proof_only(instructions),
  }
}

// What `save` returns is accepted, and gives the same state, program and past input.
internal proof fn restores_what_was_saved(machine: Machine) {
  require machine.rounds_run <= most_rounds, machine.clock_reading() <= most_ticks

  spec restored = Machine.restore(machine.save(), machine.config)
  claim Machine.restore(machine.save(), machine.config) succeeds
  claim restored.is_replica_of(machine)
  claim restored.history == machine.history and restored.program_hash == machine.program_hash
}
