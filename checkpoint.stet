// Saves a machine as bytes, which another process can restore.

part of lockstep

// No machine runs this many rounds, which would take over a century at a nanosecond each. A forged
// checkpoint with more could make the count overflow in the next run.
internal const most_rounds = 1 << 62

// The same goes for the clock, since the host runs an instruction for each tick.
internal const most_ticks = 1 << 62

// What a checkpoint holds besides memory, which is written and read where it lies.
data Outline {
  config: Config,
  program: [u8],
  rounds_run: Int,
  history: History,
  cores: List<SavedCore>,
  clock: Int?,
}

// The body of version 1 is a record with these fields, and later releases have to read it.
const names = names_of(["rounds_run", "config", "program", "memory", "cores", "history"])

// Version 2 wraps that record, and is only for a program that uses the clock. Any other is still
// saved as version 1, so its bytes are the same in every release.
const clocked_names = names_of(["clock", "checkpoint"])

// The checkpoint is sound, but its configuration isn't the one that was expected.
pub data OtherConfig { saved: Config }

OtherConfig is Shown {
  fn text(self) -> Text {
    "the checkpoint is of another configuration, with {@saved.cores.with_noun("core", "cores")}, "
      + "{@saved.memory_size.with_noun("byte", "bytes")} of memory "
      + "and an allowance of {@saved.allowance}"
  }
}

// Returns a checkpoint of the machine, with its program. Memory that's zero takes next to no room.
pub fn Machine.save(self) -> List<u8> {
  claim @outline().is_in(result, spans_of(@padded_memory))

  outline = @outline()
  var saved = List.filled(frame.header_size, u8(0)), ending = List<u8>()
  if outline.clock is some(clock) {
    put_record_start(edit saved, clocked_names)
    encode_to(clock, edit saved)
  }

  put_record_start(edit saved, names)
  encode_to(outline.rounds_run, edit saved)
  encode_to(outline.config, edit saved)
  put_bytes(edit saved, outline.program)
  put_cores(edit ending, outline.cores)
  encode_to(outline.history, edit ending)
  put_memory(edit saved, @padded_memory, ending.size)
  saved.extend(ending)
  write_header(outline.kind(), edit saved)
  saved
}

fn Machine.outline(self) -> Outline {
  claim result.is_of(self)

  Outline {
    config: @config,
    program: @program_bytes,
    rounds_run: @rounds_run,
    history: @history,
    cores: List.filled_by(@config.cores, core => {
      SavedCore(@core_registers[core], @crew.next_instruction(core), @crew.status(core))
    }),
    clock: @clock,
  }
}

fn Outline.kind(self) -> frame.Kind {
  if @clock is none { :checkpoint } else { :clocked_checkpoint }
}

spec fn Outline.is_of(self, machine: Machine) -> Bool {
  (@config, @rounds_run, @history) == (machine.config, machine.rounds_run, machine.history)
    and @clock == machine.clock
    and @program == machine.program_bytes
    and @cores.map(core => core.core()) == machine.crew.states()
}

spec fn Outline.is_in(self, saved: [u8], memory: [Span]) -> Bool {
  opaque
  frame.is_whole(@kind(), saved) and saved[frame.header_size..] == @body(memory)
}

spec fn Outline.body(self, memory: [Span]) -> List<u8> {
  opaque

  clock = @clock else return @fields(memory)
  record_start(clocked_names) + bytes.written(clock) + @fields(memory)
}

spec fn Outline.fields(self, memory: [Span]) -> List<u8> {
  record_start(names)
    + bytes.written(@rounds_run)
    + bytes.written(@config)
    + wire.sized(@program)
    + table_of(memory)
    + table_of(@cores)
    + bytes.written(@history)
}

// Makes a machine from what `save` returned. `config` is the one that this host expects, so a
// checkpoint can't choose how much memory the machine takes. The machine doesn't record.
pub fn Machine.restore(saved: [u8], config: Config) -> Machine fails InvalidBytes | OtherConfig {
  // No bytes can hang the host or make it panic. Like any Machine, the result is safe to run, and
  // its counts of rounds and ticks are far from overflowing.
  claim never panics
  claim terminates
  claim if succeeds { result.config == config and result.rounds_run <= most_rounds }
  claim if succeeds {
    result.clock_reading() <= most_ticks and result.recording is none
  }

  (outline, memory_table) = read_checkpoint(saved, config.cores)
  if outline.config != config { fail OtherConfig { saved: outline.config } }
  machine_from(outline, memory_table)
}

// It checks every byte, in little memory. So the spans are left in their table, and the outline has
// no cores unless there are `core_count` of them.
fn read_checkpoint(saved: [u8], core_count: Count) -> (Outline, [u8]) fails InvalidBytes {
  claim every outline: Outline, memory: [Span] {
    if outline.is_in(saved, memory) and outline.cores.size == core_count {
      succeeds and result.0 == outline and result.1 == table_of(memory)
    }
  }

  has_clock = has_version_of(:clocked_checkpoint, saved)
  body = body_of(if has_clock { :clocked_checkpoint } else { :checkpoint }, saved)
  read_body(body, has_clock, core_count) else fail :damaged
}

fn read_body(body: [u8], has_clock: Bool, core_count: Count) -> (Outline, [u8])? {
  claim every outline: Outline, memory: [Span] {
    if body == outline.body(memory)
        and has_clock == (outline.clock is not none)
        and outline.cores.size == core_count {
      result is some(found) and found.0 == outline and found.1 == table_of(memory)
    }
  }

  var reader = Reader { rest: body }
  if not has_clock { return read_fields(edit reader, none, core_count) }
  if not reader.record_start(clocked_names) { return none }
  clock = try reader.value<Int>()
  read_fields(edit reader, clock, core_count)
}

fn read_fields(edit reader: Reader, clock: Int?, core_count: Count) -> (Outline, [u8])? {
  claim every outline: Outline, memory: [Span] {
    if (old reader).rest == outline.fields(memory)
        and clock == outline.clock
        and outline.cores.size == core_count {
      result is some(found) and found.0 == outline and found.1 == table_of(memory)
    }
  }

  if not reader.record_start(names) { return none }
  rounds_run = try reader.value<Int>()
  config = try reader.value<Config>()
  program = try reader.bytes()
  memory_table = try read_table(edit reader)
  cores = try read_cores(edit reader, core_count)
  history = try reader.value<History>()
  if not reader.rest.is_empty() { return none }
  (Outline { config, program, rounds_run, history, cores, clock }, memory_table)
}

// Anyone can make the checksums right, so all that a run relies on is tested here.
fn machine_from(outline: Outline, memory_table: [u8]) -> Machine fails InvalidBytes {
  claim if succeeds {
    outline.is_of(result) and result.rounds_run <= most_rounds and result.recording is none
  }

  claim if succeeds { result.clock_reading() <= most_ticks }
  claim every memory: [Span] {
    if succeeds and memory_table == table_of(memory) { make_up(memory, result.padded_memory) }
  }

  claim every original: Machine, memory: [Span] {
    if outline.is_of(original)
        and memory_table == table_of(memory)
        and make_up(memory, original.padded_memory)
        and original.rounds_run <= most_rounds
        and original.clock_reading() <= most_ticks {
      succeeds
    }
  }

  Outline { config, program, rounds_run, history, cores, clock } = outline
  if not (0 <= rounds_run <= most_rounds) or cores.size != config.cores { fail :damaged }
  if clock is some(ticks) and not (0 <= ticks <= most_ticks) { fail :damaged }
  padded_size = config.memory_size.round_up(word_size)
  padded_memory = memory_from(memory_table, padded_size) else fail :damaged

  // The program comes last, since the host hasn't said how large a one it expects.
  instructions = decode(program) catch _ { fail :damaged }
  named = named_registers(instructions)
  if (clock is not none) != uses_clock(instructions) { fail :damaged }
  if not cores.all(core => core.uses_only(named)) { fail :damaged }

  Machine {
    config,
    rounds_run,
    clock,
    program: steps_for(instructions),
    program_bytes: program,
    program_hash: sha256(program),
    padded_memory,
    crew: Crew.restore(cores),
    named_registers: named,
    core_registers: cores.map(core => core.all_registers()),
    is_fault_listed: cores.map(core => core.status is :faulted(_)),
    history,
    instructions: proof_only(instructions),
  }
}

// What `save` returns is accepted, and gives the same state, program and past input.
internal proof fn restores_what_was_saved(machine: Machine) {
  require machine.rounds_run <= most_rounds, machine.clock_reading() <= most_ticks

  spec restored = Machine.restore(machine.save(), machine.config)
  claim Machine.restore(machine.save(), machine.config) succeeds
  claim restored.is_replica_of(machine)
  claim restored.history == machine.history and restored.program_hash == machine.program_hash

  memory = spans_of(machine.padded_memory)
  prove make_up(memory, machine.padded_memory)
}
