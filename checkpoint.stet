// Saves a machine as bytes, which another process can restore. machine/format/outline.stet has
// their layout.

part of lockstep

// No machine runs this many rounds, which would take over a century at a nanosecond each. A forged
// checkpoint with more could make the count overflow in the next run.
internal const most_rounds = 1 << 62

// The same goes for the clock, since the host runs an instruction for each tick.
internal const most_ticks = 1 << 62

// The checkpoint is sound, but its configuration isn't the one that was expected.
pub data OtherConfig { saved: Config }

OtherConfig is Shown {
  fn text(self) -> Text {
    "the checkpoint is of another configuration, with {@saved.cores.with_noun("core", "cores")}, "
      + "{@saved.memory_size.with_noun("byte", "bytes")} of memory "
      + "and an allowance of {@saved.allowance}"
  }
}

// Returns a checkpoint of the machine, with its program. Memory that's zero takes next to no room.
pub fn Machine.save(self) -> List<u8> {
  claim @outline().is_in(result, spans_of(@padded_memory))

  write_checkpoint(@outline(), @padded_memory)
}

fn Machine.outline(self) -> Outline {
  claim @has_outline(result)

  Outline {
    config: @config,
    program: @program.bytes,
    rounds_run: @rounds_run,
    history: @history,
    cores: List.filled_by(@config.cores, core => {
      SavedCore(@core_registers[core], @crew.next_instruction(core), @crew.status(core))
    }),
    clock: if @program.uses_clock { @clock } else { none },
  }
}

spec fn Machine.has_outline(self, outline: Outline) -> Bool {
  (outline.config, outline.rounds_run, outline.history) == (@config, @rounds_run, @history)
    and outline.clock == (if @program.uses_clock { some(@clock) } else { none })
    and outline.program == @program.bytes
    and outline.cores.map(core => core.core()) == @crew.states()
}

// Makes a machine from what `save` returned. `config` is the one that this host expects, so a
// checkpoint can't choose how much memory the machine takes. The machine doesn't record.
pub fn Machine.restore(saved: [u8], config: Config) -> Machine fails InvalidBytes | OtherConfig {
  // No bytes can hang the host or make it panic. Like any Machine, the result is safe to run, and
  // its counts of rounds and ticks are far from overflowing.
  claim never panics
  claim terminates
  claim if succeeds { result.config == config and result.rounds_run <= most_rounds }
  claim if succeeds { result.clock <= most_ticks and result.recording is none }

  (outline, memory_table) = read_checkpoint(saved, config.cores)
  if outline.config != config { fail OtherConfig { saved: outline.config } }
  machine_from(outline, memory_table)
}

// Anyone can make the checksums right, so all that a run relies on is tested here.
fn machine_from(outline: Outline, memory_table: [u8]) -> Machine fails InvalidBytes {
  claim if succeeds {
    result.has_outline(outline) and result.rounds_run <= most_rounds and result.recording is none
  }

  claim if succeeds { result.clock <= most_ticks }
  claim every memory: [Span] {
    if succeeds and memory_table == table_of(memory) { make_up(memory, result.padded_memory) }
  }

  claim every original: Machine, memory: [Span] {
    if original.has_outline(outline)
        and memory_table == table_of(memory)
        and make_up(memory, original.padded_memory)
        and original.rounds_run <= most_rounds
        and original.clock <= most_ticks {
      succeeds
    }
  }

  Outline { config, program, rounds_run, history, cores, clock } = outline
  if not (0 <= rounds_run <= most_rounds) or cores.size != config.cores { fail :damaged }
  ticks = clock else 0
  if not (0 <= ticks <= most_ticks) { fail :damaged }
  padded_memory = memory_from(memory_table, config.padded_size()) else fail :damaged

  // The program comes last, since the host hasn't said how large a one it expects.
  decoded = Decoded(program) catch _ { fail :damaged }

  // The cores of a machine with this program use only the registers that it names.
  prove every original: Machine {
    if original.has_outline(outline) {
      every id in 0..cores.size { cores[id].core().keeps_to(decoded.instructions) }
    }
  } by {
    prove original.program.instructions == decoded.instructions
  }

  if (clock is not none) != decoded.uses_clock { fail :damaged }
  if not cores.all(core => core.uses_only(decoded.named_registers)) { fail :damaged }

  Machine {
    config,
    rounds_run,
    clock: ticks,
    program: Program(decoded),
    padded_memory,
    crew: Crew.restore(cores),
    core_registers: cores.map(core => core.all_registers()),
    is_fault_listed: cores.map(core => core.status is :faulted(_)),
    history,
  }
}

// What `save` returns is accepted, and gives the same state, program and past input.
internal proof fn restores_what_was_saved(machine: Machine) {
  require machine.rounds_run <= most_rounds, machine.clock <= most_ticks

  spec restored = Machine.restore(machine.save(), machine.config)
  claim Machine.restore(machine.save(), machine.config) succeeds
  claim restored.is_replica_of(machine)
  claim restored.history == machine.history and restored.program.hash == machine.program.hash

  memory = spans_of(machine.padded_memory)
  prove make_up(memory, machine.padded_memory)
}
