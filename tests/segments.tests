import bytes { encode }
import lockstep { Config, InvalidBytes, Machine, NotRecording, OutsideMemory, Segment }

import ../machine/format/frame { framed }
import ../machine/input { History, Input, Recording }
import ./opening { opening }
import ./samples { config_for, largest_memory, machine_for, usual }
import ./whole { WholeSegment, segment_in }

test "new and restored machines don't record" {
  var new = machine_for(), restored = Machine.restore(opening().checkpoint, usual)
  expect new.take_segment() fails NotRecording {}
  expect restored.take_segment() fails NotRecording {}
  expect restored.take_segment() fails NotRecording {}
  expect "{NotRecording {}}" == "the machine isn't recording"
}

test "a segment takes room for its writes, and none for its rounds" {
  var primary = opening().primary
  expect opening().segment.size <= 355
  _ = primary.run(1000)
  expect primary.take_segment().size <= 256
}

test "recording changes neither a checkpoint nor a digest" {
  var machine = machine_for()
  machine.write(0, [5])
  _ = machine.run(1)
  expect machine.save() == opening().checkpoint
  digest = machine.digest()
  machine.start_recording()
  expect machine.digest() == digest
}

test "a segment that's cut short, extended or changed is refused" {
  taken = opening().segment
  expect Segment(taken) succeeds
  expect Segment(taken + [0]) fails :extended
  for at in 0..taken.size {
    expect Segment(taken[..at]) fails :cut_short
    for change in 1..256 {
      var changed = copy taken
      changed[at] ^= u8(change)
      expect Segment(changed) fails (:damaged | :wrong_kind)
    }
  }
}

test "a segment isn't a checkpoint, nor a checkpoint a segment" {
  expect Machine.restore(opening().segment, usual) fails InvalidBytes.wrong_kind
  expect Segment(opening().checkpoint) fails :wrong_kind
}

fn take_inputs(edit machine: Machine) -> (Int, List<Input>, Int) {
  saved = segment_in(machine.take_segment())
  (saved.recording.round, saved.recording.inputs, saved.end_round)
}

test "a segment has just the writes that were accepted since the last, with their rounds" {
  var machine = machine_for("jmp 0", config_for(2))
  machine.write(0, [1])
  _ = machine.run(2)
  machine.start_recording()
  machine.write(3, [2, 3])
  _ = machine.run(1)
  machine.start_recording()
  expect machine.write(16, [4]) fails OutsideMemory { .. }
  machine.write(16, [])
  _ = machine.run(4)
  inputs = [
    Input { round: 2, address: 3, bytes: [2, 3] },
    Input { round: 3, address: 16, bytes: [] },
  ]
  expect take_inputs(edit machine) == (2, inputs, 7)
  expect take_inputs(edit machine) == (7, [], 7)
}

test "a segment is small even if all its numbers are as large as they can be" {
  (size, count) = (each(0, 1, 24, 70_000), each(0, 1, 30))
  (round, hash) = (Int.max_value(), [u8(255); 32])
  input = Input { round, address: largest_memory, bytes: List.filled(size, u8(255)) }
  saved = WholeSegment {
    config: Config {
      cores: Size.largest(),
      memory_size: largest_memory,
      allowance: Size.largest(),
    },
    program_hash: hash,
    recording: Recording {
      round,
      history: History { count: u64.max_value(), hash },
      inputs: List.filled(count, input),
    },
    end_round: round,
  }

  expect framed(:segment, encode(saved)).size <= 256 + count * (size + 32)
}
