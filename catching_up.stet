// Why a standby that has caught up is in its primary's state. None of this is built.

part of lockstep

// The writes that a machine with this history has yet to make.
spec fn SavedSegment.after(self, history: History) -> List<Input> {
  @recording.inputs[min(@writes_before(history), @recording.inputs.size)..]
}

spec fn SavedSegment.writes_before(self, history: History) -> Int {
  Int(history.count -% @recording.history.count)
}

// Whether it has the program, the configuration, the round and the past input of some point in the
// segment.
spec fn Machine.is_within(self, saved: SavedSegment) -> Bool {
  written = saved.writes_before(@history)
  (saved.config, saved.program_hash) == (@config, @program.hash)
    and saved.recording.round <= @rounds_run <= saved.end_round
    and written <= saved.recording.inputs.size
    and saved.recording.history_at(written) == @history
    and every input in saved.after(@history) { input.round >= @rounds_run }
}

// The state that the rest of the segment leads to.
spec fn Machine.end_of(self, saved: SavedSegment) -> State {
  @state().replayed(saved.after(@history), saved.end_round)
}

// Whether the rest of a segment would bring it to the primary's state.
spec fn Machine.is_bound_for(self, primary: Machine, saved: SavedSegment) -> Bool {
  @is_within(saved) and saved.end_round == primary.rounds_run and @end_of(saved) == primary.state()
}

internal spec fn Machine.is_led_to(self, primary: Machine, segment: Segment) -> Bool {
  @is_bound_for(primary, segment.saved)
}

// Whether the primary's next segment would do so.
internal spec fn Machine.is_behind(self, primary: Machine) -> Bool {
  primary.segment_so_far() is some(saved) and @is_bound_for(primary, saved)
}

internal proof fn starts_level(standby: Machine, primary: Machine) {
  require standby.is_replica_of(primary), primary.recording is not none
  require standby.history == primary.history, standby.program.hash == primary.program.hash
  claim standby.is_behind(primary)

  unfold standby.state().replayed([], primary.rounds_run)
}

// The primary has gone on from `before`, and recorded the writes that it made on the way.
proof fn stays_behind(standby: Machine, before: Machine, primary: Machine, inputs: [Input]) {
  require standby.is_behind(before), primary.has_recorded(before, inputs)
  require primary.config == before.config, primary.program.hash == before.program.hash
  require primary.rounds_run >= before.rounds_run,
    every input in inputs { input.round >= before.rounds_run }
  require before.state().replayed(inputs, primary.rounds_run) == primary.state()
  claim standby.is_behind(primary)

  if before.segment_so_far() is some(earlier) and primary.segment_so_far() is some(later) {
    (written, rest) = (earlier.writes_before(standby.history), earlier.after(standby.history))
    prove later.recording.inputs[..written] == earlier.recording.inputs[..written]
    prove later.after(standby.history) == rest + inputs
    replays_on(standby.state(), rest, before.rounds_run, inputs, primary.rounds_run)
  }
}
