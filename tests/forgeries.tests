// Checkpoints and segments whose checksums are right, but which no machine made.

import bytes { encode, try_decode }
import lockstep { Config, Fault, InvalidBytes, Machine, OtherConfig, Segment }

import ../machine/format/frame { Kind, body_of, framed }
import ./samples { column, config_for, machine_for, two_faults, usual, word }
import ./whole {
  Checkpoint, ClockedCheckpoint, CoreRow, SpanRow, WholeSegment, checkpoint_in, segment_in,
}

const small = config_for(2)

// The limits that README.md gives for a checkpoint.
const most_rounds = 1 << 62
const most_ticks = 1 << 62

// This starts from a valid checkpoint.
fn forged(change: fn(edit Checkpoint)) -> List<u8> {
  saved = machine_for("core r1 / xadd r2, r1, [r0] / jmp 1", small).save()
  var checkpoint = checkpoint_in(saved)
  change(edit checkpoint)
  framed(:checkpoint, encode(checkpoint))
}

test "a forged checkpoint that no machine could have saved is refused" {
  saved = each(
    forged((edit it) => { it.rounds_run = -1 }),
    forged((edit it) => { it.rounds_run = most_rounds + 1 }),
    forged((edit it) => { it.rounds_run = Int.max_value() }),
    forged((edit it) => { it.program = "cut" }),
    forged((edit it) => { it.cores = [] }),
    forged((edit it) => { it.cores.push(it.cores[0]) }),
    forged((edit it) => { it.cores[1].registers = [0, 0, 0, 7] }),
    forged((edit it) => { it.memory = [SpanRow { zeros: 16, bytes: "a" }] }),
    framed(:checkpoint, "nonsense"),
  )

  expect Machine.restore(saved, small) fails InvalidBytes.damaged
}

test "a forged checkpoint that's accepted runs like any other machine" {
  saved = forged((edit it) => {
    it.rounds_run = most_rounds
    it.cores[0].next = u64.max_value()
  })

  var machine = Machine.restore(saved, small)
  report = machine.run(3)
  expect report.rounds == 3 and machine.rounds_run == most_rounds + 3 and word(machine, 0) == 3
  expect report.outcome
    == :faulted(0, Fault { instruction: u64.max_value(), cause: :outside_program })
}

// The checksums are right, and it's of version 1 if it has no clock.
fn with_clock(source: Str, clock: Int?) -> List<u8> {
  saved = machine_for(source, small).save()
  checkpoint = checkpoint_in(saved)
  ticks = clock else return framed(:checkpoint, encode(checkpoint))
  framed(:clocked_checkpoint, encode(ClockedCheckpoint { checkpoint, clock: ticks }))
}

test "a forged clock that no machine could have saved is refused" {
  saved = each(
    with_clock("clock r1", -1),
    with_clock("clock r1", most_ticks + 1),
    with_clock("clock r1", Int.max_value()),
    with_clock("clock r1", none),
    with_clock("core r1", 0),
    framed(:clocked_checkpoint, body_of(:checkpoint, with_clock("clock r1", none))),
    framed(:checkpoint, body_of(:clocked_checkpoint, with_clock("clock r1", 0))),
  )

  expect Machine.restore(saved, small) fails InvalidBytes.damaged
}

test "the latest clock that's accepted goes on, and is read in full" {
  var machine = Machine.restore(with_clock("clock r1 / jmp 0", most_ticks), small)
  expect machine.run(3).ticks == 300
  expect column(machine, 1) == List.filled(2, u64(most_ticks + 200))
}

// This starts from a segment of rounds 0 to 3, which has writes at rounds 1 and 2.
fn forged_segment(change: fn(edit WholeSegment)) -> List<u8> {
  var machine = machine_for("fence / fence / fence / halt", small)
  machine.start_recording()
  for byte in [u8(1), 2] {
    _ = machine.run(1)
    machine.write(0, [byte])
  }

  _ = machine.run(1)
  var saved = segment_in(machine.take_segment())
  change(edit saved)
  framed(:segment, encode(saved))
}

test "a forged segment that no machine could have recorded is refused" {
  taken = each(
    forged_segment((edit it) => { it.recording.round = -1 }),
    forged_segment((edit it) => { it.recording.round = 2 }),
    forged_segment((edit it) => { it.recording.inputs.reverse() }),
    forged_segment((edit it) => { it.recording.inputs[1].address = 16 }),
    forged_segment((edit it) => { it.end_round = 1 }),
    framed(:segment, "nonsense"),
  )

  expect Segment(taken) fails :damaged
}

test "a forged segment runs no more rounds than it's allowed, and can't be followed for ever" {
  segment = Segment(forged_segment((edit it) => { it.end_round = Int.max_value() }))
  var standby = machine_for("fence / fence / fence / halt", small)
  first = standby.follow(segment, 2)
  expect first.report.rounds == 2 and not first.is_caught_up
  second = standby.follow(segment, Size.largest())
  expect second.report.rounds == 2 and second.report.outcome == :halted and not second.is_caught_up
  expect standby.follow(segment, 1) fails :mismatch
}

// Each edit replaces, inserts or removes a byte of the body, and the checksums are then made right.
fn tampered(kind: Kind, saved: [u8], edits: [(u16, u8, u8)]) -> List<u8> {
  var body = copy body_of(kind, saved)
  for (place, byte, way) in edits.first_items(3) {
    at = Int(place) % body.size
    match way % 8 {
      0 => body.insert(at, byte)
      1 => _ = body.remove(at)
      else => body[at] = byte
    }
  }

  framed(kind, body)
}

test "tampered bytes are refused, or else keep to their rounds" (edits: List<(u16, u8, u8)>) {
  config = Config { ..usual, cores: 3 }
  var primary = machine_for(two_faults, config)
  primary.start_recording()
  primary.write(8, [1, 2])
  _ = primary.run(1)
  saved = primary.save()
  primary.write(31, [3])
  _ = primary.run(2)
  taken = primary.take_segment()

  (is_checkpoint_forged, is_segment_forged) = each((true, false), (false, true))
  checkpoint = if is_checkpoint_forged { tampered(:checkpoint, saved, edits) } else { saved }
  var standby = Machine.restore(checkpoint, config) catch _ { return }
  segment = Segment(
    if is_segment_forged { tampered(:segment, taken, edits) } else { taken }
  ) catch _ {
    return
  }

  (before, round) = (standby.save(), standby.rounds_run)
  _ = standby.follow(segment, 4) catch _ { expect standby.save() == before }
  expect standby.rounds_run <= round + 4 and standby.run(2).rounds <= 2
}

// Why the bytes are refused, or else the checkpoint of the machine that they make.
fn verdict(saved: [u8], config: Config) -> List<u8> {
  machine = Machine.restore(saved, config) catch reason { return "{reason}".into_bytes() }
  machine.save()
}

// A body is damaged if the library can't read it, and otherwise counts as the value that it reads.
fn is_read_as_a_whole(body: [u8]) -> Bool {
  [small, Config { ..small, cores: 1 }].all(config => {
    found = verdict(framed(:checkpoint, body), config)
    whole = try_decode<Checkpoint>(body) else return found == "{InvalidBytes.damaged}".bytes
    if whole.config != config {
      return found == "{OtherConfig { saved: whole.config }}".bytes
    }

    found == verdict(framed(:checkpoint, encode(whole)), config)
  })
}

// It has two spans, and a core that has faulted.
fn varied_checkpoint() -> List<u8> {
  forged((edit it) => {
    it.memory = [SpanRow { zeros: 1, bytes: "ab" }, SpanRow { zeros: 8, bytes: "c" }]
    fault = Fault { instruction: 6, cause: :outside_memory(16) }
    it.cores[1] = CoreRow { registers: [0, 300], next: 30, status: :faulted(fault) }
  })
}

test "a tampered checkpoint is read as the library reads it" (edits: List<(u16, u8, u8)>) {
  expect is_read_as_a_whole(body_of(:checkpoint, tampered(:checkpoint, varied_checkpoint(), edits)))
}

test "the format's other ways to write a list are read as the library reads them" {
  saved = varied_checkpoint()
  (body, whole) = (body_of(:checkpoint, saved), checkpoint_in(saved))
  (memory, cores) = (whole.memory, whole.cores)

  // A tuple is written as a plain list. The last is a table of no rows, with another name.
  (written, other) = each(
    (encode(memory), encode((memory[0], memory[1]))),
    (encode(cores), encode((cores[0], cores[1]))),
    (encode(memory), concat([[0xa0, 1], "??"])),
  )

  reworded = body.replace(written, other)
  expect reworded != body and is_read_as_a_whole(reworded)
  expect Machine.restore(framed(:checkpoint, reworded), small) succeeds
}
