// Records a machine's input, in segments that a standby on another host can follow.

part of lockstep

// The body of a segment. Later releases have to read it, and saved/ has its layout.
data SavedSegment is Bytes {
  config: Config,
  program_hash: [u8; 32],
  recording: Recording,
  end_round: Int,
}

pub data NotRecording {}

NotRecording is Shown {
  fn text(self) -> Text { "the machine isn't recording" }
}

// From now on, the machine keeps each write that it accepts, until a segment is taken. If it's
// already recording, this changes nothing.
pub fn Machine.start_recording(edit self) {
  claim identical(self, Machine {
    ..old self,
    recording: (old @recording) else (old self).new_recording(),
  })

  if @recording is none { @recording = @new_recording() }
}

// Returns bytes that cover everything since the last segment, or since recording began, and frees
// what was kept. The machine goes on recording.
pub fn Machine.take_segment(edit self) -> List<u8> fails NotRecording {
  claim if (old self).segment_so_far() is some(saved) {
    succeeds and saved.is_in(result) and @recording == @new_recording()
  } else {
    fails and identical(self, old self)
  }

  claim @state() == (old self).state() and @history == old @history

  recording = @recording.take() else fail NotRecording {}
  @recording = @new_recording()
  saved = SavedSegment {
    config: @config,
    program_hash: @program.hash,
    recording,
    end_round: @rounds_run,
  }

  framed(:segment, encode(saved))
}

fn Machine.new_recording(self) -> Recording {
  Recording { round: @rounds_run, history: @history, inputs: [] }
}

spec fn Machine.segment_so_far(self) -> SavedSegment? {
  SavedSegment {
    config: @config,
    program_hash: @program.hash,
    recording: try @recording,
    end_round: @rounds_run,
  }
}

// Whether it has kept just these writes since it was `before`, or else still isn't recording.
spec fn Machine.has_recorded(self, before: Machine, inputs: [Input]) -> Bool {
  if before.recording is some(earlier) {
    @recording is some(kept)
      and (kept.round, kept.history) == (earlier.round, earlier.history)
      and kept.inputs == earlier.inputs + inputs
  } else {
    @recording is none
  }
}

// A segment whose bytes have been checked. That takes time for each byte, so keep the Segment if
// it's to be followed in several calls.
//
// `histories` has the primary's history before each of the writes, and after the last.
pub type Segment { saved: SavedSegment, histories: List<History> }
  claim @saved.is_sound() and @histories.size == @saved.recording.inputs.size + 1
  claim every i in 0..@histories.size { @histories[i] == @saved.recording.history_at(i) }

spec fn SavedSegment.is_sound(self) -> Bool { @recording.is_sound(@end_round, @config.memory_size) }

spec fn SavedSegment.is_in(self, taken: [u8]) -> Bool {
  frame.is_whole(:segment, taken) and bytes.spells(taken[frame.header_size..], self)
}

// Reads what `take_segment` returned.
pub fn Segment.new(taken: [u8]) -> Segment fails InvalidBytes {
  claim never panics
  claim terminates
  claim every sound: SavedSegment {
    if sound.is_sound() and sound.is_in(taken) { succeeds and result.saved == sound }
  }

  saved = try_decode<SavedSegment>(body_of(:segment, taken)) else fail :damaged

  // Anyone can make the checksums right, so all that following relies on is tested here.
  var round = saved.recording.round, history = saved.recording.history
  var histories: List<History> = [history]
  if round < 0 { fail :damaged }
  for done, input in saved.recording.inputs {
    invariant Recording { ..saved.recording, inputs: saved.recording.inputs[..done] }.is_sound(
      round, saved.config.memory_size,
    )
    invariant round
      == if done == 0 { saved.recording.round } else { saved.recording.inputs[done - 1].round }
    invariant histories.size == done + 1 and history == histories[done]

    if input.round < round or input.address + input.bytes.size > saved.config.memory_size {
      fail :damaged
    }

    round = input.round
    history = history.after(round, input.address, input.bytes)
    histories.push(history)
  }

  if saved.end_round < round { fail :damaged }
  Segment { saved, histories }
}

// Why a standby can't follow a segment. An `early` one starts at a later round than the standby's,
// and a `stale` one ends at an earlier round.
pub type Refusal = early | stale | mismatch

Refusal is Shown {
  fn text(self) -> Text {
    match self {
      :early => "the segment starts after this machine's round"
      :stale => "the segment ends before this machine's round"
      :mismatch => "the segment is of another program, configuration or past input"
    }
  }
}

// What happened during one call of `follow`.
pub data Progress { report: Report, is_caught_up: Bool }

// Runs a segment's rounds, and makes each of its writes as soon as its round is reached. The
// machine may be at any point that the primary passed through in the segment. The limits are those
// of `run`, and reaching the segment's end counts as using all the rounds. If the machine hasn't
// caught up, another call with the same segment carries on.
pub fn Machine.follow(
  edit self,
  segment: Segment,
  max_rounds: Size,
  max_threads: Count? = none,
  max_overlaps: Count = 1_000_000,
) -> Progress fails Refusal {
  spec before = (old self).state()
  spec saved = segment.saved
  spec rest = saved.after(old @history)
  spec allowed = min(max_rounds, saved.end_round - before.rounds_run)
  spec expected = before.start().followed(rest, allowed, max_overlaps)

  // No segment can hang the host, or make it panic where a run wouldn't, or overrun its rounds.
  claim terminates
  claim never panics except [add_ticks, count_writes]
  claim @rounds_run <= old @rounds_run + max_rounds
  claim if fails { identical(self, old self) }

  // The state and the one report are those that the rules give, whatever `max_threads` is.
  claim if succeeds {
    @state() == expected.state
      and result.report.tells_of(before, expected, allowed)
      and result.is_caught_up == (@rounds_run == saved.end_round)
      and @has_recorded(old self, rest[..due_by(rest, @rounds_run)])
  }

  // It takes a segment just from one of the segment's own points, and otherwise says why not.
  claim succeeds
    == ((old self).is_within(saved)
      and (before.is_running() or before.rounds_run == saved.end_round))
  claim (fails :early) == (saved.recording.round > before.rounds_run)
  claim (fails :stale) == (saved.end_round < before.rounds_run)

  // However it pauses, it stays on course, and has arrived when it says so.
  claim if succeeds {
    @is_within(saved) and @end_of(saved) == (old self).end_of(saved)
  }

  claim if succeeds and result.is_caught_up { @state() == @end_of(saved) }

  SavedSegment { recording: Recording { round: start_round, inputs, .. }, end_round, .. } =
    segment.saved
  if start_round > @rounds_run { fail :early }
  if end_round < @rounds_run { fail :stale }
  var written = @place_in(segment) else fail :mismatch

  rounds = min(max_rounds, end_round - @rounds_run)
  report = @run_with(inputs[written..], rounds, max_threads, max_overlaps)
  spec first = written
  while inputs.get(written) is some(input) and input.round <= @rounds_run {
    invariant first <= written <= inputs.size and @has_recorded(old self, inputs[first..written])
    invariant every i in first..written { inputs[i].round <= @rounds_run }
    invariant if @recording is some(kept) {
      kept.history.with_all(kept.inputs) == segment.histories[written]
        and kept.is_sound(
          if written == first { before.rounds_run } else { inputs[written - 1].round },
          @config.memory_size,
        )
    }

    if edit @recording is some(recording) { recording.inputs.push(input) }
    written += 1
  }

  @history = segment.histories[written]
  prove written - first == due_by(rest, @rounds_run) and saved.after(@history) == inputs[written..]
  proof pausing_changes_nothing(before.start(), rest, allowed, max_overlaps, end_round)
  proof unfold @state().replayed([], end_round)
  Progress { report, is_caught_up: @rounds_run == end_round }
}

// How many of a segment's writes the machine has made, if it's where the primary once was. Its
// round has to be one of the segment's.
fn Machine.place_in(self, segment: Segment) -> Size? {
  proved require segment.saved.recording.round <= @rounds_run <= segment.saved.end_round
  claim (result is not none)
    == (@is_within(segment.saved) and (@is_running() or @rounds_run == segment.saved.end_round))
  claim if result is some(written) { written == segment.saved.writes_before(@history) }

  SavedSegment { config, program_hash, recording, end_round } = segment.saved
  if config != @config or program_hash != @program.hash { return none }
  written = try Size.of(@history.count -% recording.history.count)
  if segment.histories.get(written) != @history { return none }
  if recording.inputs.get(written) is some(missed) and missed.round < @rounds_run { return none }

  // Only a forged segment goes on after every core has stopped, and its end would never come.
  if @rounds_run < end_round and not @is_running() { return none }
  written
}
