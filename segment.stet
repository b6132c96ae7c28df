// Records a machine's input, in segments that a standby on another host can follow.

part of lockstep

// The body of a segment. Later releases have to read it, and saved/ has its layout.
data SavedSegment is Bytes {
  config: Config,
  program_hash: [u8; 32],
  recording: Recording,
  end_round: Int,
}

pub data NotRecording {}

NotRecording is Shown {
  fn text(self) -> Text { "the machine isn't recording" }
}

// From now on, the machine keeps each write that it accepts, until a segment is taken. If it's
// already recording, this changes nothing.
pub fn Machine.start_recording(edit self) {
  if @recording is none { @recording = @new_recording() }
}

// Returns bytes that cover everything since the last segment, or since recording began, and frees
// what was kept. The machine goes on recording.
pub fn Machine.take_segment(edit self) -> List<u8> fails NotRecording {
  recording = @recording.take() else fail NotRecording {}
  @recording = @new_recording()
  saved = SavedSegment {
    config: @config,
    program_hash: @program_hash,
    recording,
    end_round: @rounds_run,
  }

  framed(:segment, encode(saved))
}

fn Machine.new_recording(self) -> Recording {
  Recording { round: @rounds_run, history: @history, inputs: [] }
}

// A segment whose bytes have been checked. That takes time for each byte, so keep the Segment if
// it's to be followed in several calls.
//
// `histories` has the primary's history before each of the writes, and after the last.
pub type Segment { saved: SavedSegment, histories: List<History> }

// Reads what `take_segment` returned.
pub fn Segment.new(taken: [u8]) -> Segment fails InvalidBytes {
  saved = try_decode<SavedSegment>(body_of(:segment, taken)) else fail :damaged

  // Anyone can make the checksums right, so all that following relies on is tested here.
  var round = saved.recording.round, history = saved.recording.history
  var histories: List<History> = [history]
  if round < 0 { fail :damaged }
  for input in saved.recording.inputs {
    if input.round < round or input.address + input.bytes.size > saved.config.memory_size {
      fail :damaged
    }

    round = input.round
    history = history.after(round, input.address, input.bytes)
    histories.push(history)
  }

  if saved.end_round < round { fail :damaged }
  Segment { saved, histories }
}
