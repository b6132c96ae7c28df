// The start of a primary's work, which the tests of segments and of following share.

import lockstep { Machine, OutsideMemory }

import ./samples { machine_for }

// A primary that has just taken its first segment, and a checkpoint from after its first round.
pub data Opening { primary: Machine, checkpoint: List<u8>, segment: List<u8> }

pub fn opening() -> Opening {
  var primary = machine_for()
  primary.start_recording()
  primary.write(0, [5])
  _ = primary.run(1)
  checkpoint = primary.save()
  _ = primary.run(1)
  primary.write(0, [7])
  _ = primary.run(1)
  expect primary.write(32, [8]) fails OutsideMemory { .. }
  primary.write(24, [9])
  segment = primary.take_segment()
  Opening { primary, checkpoint, segment }
}
