// Checkpoints and segments as whole values, which the `bytes` library writes and reads by itself.
// They check the package's own writers and readers, so they have to stay apart from those.

import bytes { Bytes, try_decode }
import lockstep { Config, Segment, Status }

import ../machine/format/frame { body_of, has_version_of, header_size }
import ../machine/input { History, Recording }

// The body of version 1, and then that of version 2.
pub data Checkpoint is Bytes {
  config: Config,
  program: [u8],
  rounds_run: Int,
  history: History,
  cores: List<CoreRow>,
  memory: List<SpanRow>,
}

pub data ClockedCheckpoint is Bytes { checkpoint: Checkpoint, clock: Int }
pub data SpanRow is Bytes { zeros: Size, bytes: [u8] }

pub data CoreRow is Bytes { registers: List<u64>, next: u64, status: Status }
  where registers.size <= 256

pub fn checkpoint_in(saved: [u8]) -> Checkpoint {
  body = saved[header_size..]
  if has_version_of(:checkpoint, saved) { return try_decode<Checkpoint>(body) else panic("unread") }
  (try_decode<ClockedCheckpoint>(body) else panic("unread")).checkpoint
}

pub data WholeSegment is Bytes {
  config: Config,
  program_hash: [u8; 32],
  recording: Recording,
  end_round: Int,
}

// It also checks that the package accepts these bytes, and that they're what the library writes.
pub fn segment_in(taken: [u8]) -> WholeSegment {
  whole = try_decode<WholeSegment>(body_of(:segment, taken)) else panic("unread")
  expect Segment(taken) succeeds
  expect bytes.encode(whole) == body_of(:segment, taken)
  whole
}
