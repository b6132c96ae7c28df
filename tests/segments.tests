import lockstep { InvalidBytes, Machine, NotRecording, Segment }

import ./opening { opening }
import ./samples { machine_for, usual }

test "new and restored machines don't record" {
  var new = machine_for(), restored = Machine.restore(opening().checkpoint, usual)
  expect new.take_segment() fails NotRecording {}
  expect restored.take_segment() fails NotRecording {}
  expect restored.take_segment() fails NotRecording {}
  expect "{NotRecording {}}" == "the machine isn't recording"
}

test "a segment takes room for its writes, and none for its rounds" {
  var primary = opening().primary
  expect opening().segment.size <= 355
  _ = primary.run(1000)
  expect primary.take_segment().size <= 256
}

test "recording changes neither a checkpoint nor a digest" {
  var machine = machine_for()
  machine.write(0, [5])
  _ = machine.run(1)
  expect machine.save() == opening().checkpoint
  digest = machine.digest()
  machine.start_recording()
  expect machine.digest() == digest
}

test "a segment that's cut short, extended or changed is refused" {
  taken = opening().segment
  expect Segment(taken) succeeds
  expect Segment(taken + [0]) fails :extended
  for at in 0..taken.size {
    expect Segment(taken[..at]) fails :cut_short
    for change in 1..256 {
      var changed = copy taken
      changed[at] ^= u8(change)
      expect Segment(changed) fails (:damaged | :wrong_kind)
    }
  }
}

test "a segment isn't a checkpoint, nor a checkpoint a segment" {
  expect Machine.restore(opening().segment, usual) fails InvalidBytes.wrong_kind
  expect Segment(opening().checkpoint) fails :wrong_kind
}
