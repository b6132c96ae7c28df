// Saves a machine as bytes, which another process can restore.

part of lockstep

// No machine runs this many rounds, which would take over a century at a nanosecond each. A forged
// checkpoint with more could make the count overflow in the next run.
const most_rounds = 1 << 62

// The body of a checkpoint. Later releases have to read it, and saved/ has its layout.
data Checkpoint is Bytes {
  config: Config,
  program: [u8],
  rounds_run: Int,
  history: History,
  cores: List<SavedCore>,
  memory: List<Span>,
}

// The checkpoint is sound, but its configuration isn't the one that was expected.
pub data OtherConfig { saved: Config }

OtherConfig is Shown {
  fn text(self) -> Text {
    "the checkpoint is of another configuration, with {@saved.cores.with_noun("core", "cores")}, "
      + "{@saved.memory_size.with_noun("byte", "bytes")} of memory "
      + "and an allowance of {@saved.allowance}"
  }
}

// Returns a checkpoint of the machine, with its program. Memory that's zero takes next to no room.
pub fn Machine.save(self) -> List<u8> {
  checkpoint = Checkpoint {
    config: @config,
    program: @program_bytes,
    rounds_run: @rounds_run,
    history: @history,
    cores: List.filled_by(@config.cores, core => {
      SavedCore(@core_registers[core], @crew.next_instruction(core), @crew.status(core))
    }),
    memory: spans_of(@padded_memory),
  }

  framed(:checkpoint, encode(checkpoint))
}

// Makes a machine from what `save` returned. `config` is the one that this host expects, so a
// checkpoint can't choose how much memory the machine takes. The machine doesn't record.
pub fn Machine.restore(saved: [u8], config: Config) -> Machine fails InvalidBytes | OtherConfig {
  // No bytes can hang the host or make it panic. Like any Machine, the result is safe to run, and
  // its count of rounds is far from overflowing.
  claim never panics
  claim terminates
  claim if succeeds { result.config == config and result.rounds_run <= most_rounds }
  claim if succeeds { result.recording is none }

  checkpoint = try_decode<Checkpoint>(body_of(:checkpoint, saved)) else fail InvalidBytes.damaged
  if checkpoint.config != config { fail OtherConfig { saved: checkpoint.config } }

  // Anyone can make the checksums right, so all that a run relies on is tested here.
  Checkpoint { program, rounds_run, cores, .. } = checkpoint
  instructions = decode(program) catch _ { fail InvalidBytes.damaged }
  named = named_registers(instructions)
  if not (0 <= rounds_run <= most_rounds) { fail InvalidBytes.damaged }
  if cores.size != config.cores or not cores.all(core => core.uses_only(named)) {
    fail InvalidBytes.damaged
  }

  padded_size = config.memory_size.round_up(word_size)
  Machine {
    config,
    rounds_run,
    program: steps_for(instructions),
    program_bytes: program,
    program_hash: sha256(program),
    padded_memory: memory_from(checkpoint.memory, padded_size) else fail InvalidBytes.damaged,
    crew: Crew.restore(cores),
    named_registers: named,
    core_registers: cores.map(core => core.all_registers()),
    is_fault_listed: cores.map(core => core.status is :faulted(_)),
    history: checkpoint.history,
    instructions: proof_only(instructions),
  }
}
