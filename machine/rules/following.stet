// What a standby does with the input that its primary recorded.

part of rules

// Input replaces its own bytes of memory, and nothing else.
pub spec fn State.with_input(self, input: Input) -> State {
  (memory, end) = (@world.memory, input.address + input.bytes.size)
  if end > memory.size { return self }
  State {
    ..self,
    world: World { ..@world, memory: memory[..input.address] + input.bytes + memory[end..] },
  }
}

// A run in which each input is written, in order, as soon as its round is reached.
pub spec fn Run.followed(self, inputs: [Input], max_rounds: Int, max_losses: Int) -> Run {
  opaque

  decreases (inputs.size, max_rounds - @rounds)
  claim stay_stopped(@state.cores, result.state.cores)
    and result.state.rounds_run >= @state.rounds_run
  claim if inputs.is_empty() { result == @finished(max_rounds, max_losses) }

  if inputs.first() is some(input) and input.round <= @state.rounds_run {
    written = Run { ..self, state: @state.with_input(input) }
    return written.followed(inputs[1..], max_rounds, max_losses)
  }

  if @rounds >= max_rounds or @losses.size >= max_losses or not @state.is_running() { return self }
  @after_round().followed(inputs, max_rounds, max_losses)
}

// The clock moves by just the ticks that a run reports.
pub proof fn keeps_time(run: Run, inputs: [Input], max_rounds: Int, max_losses: Int) {
  spec end = run.followed(inputs, max_rounds, max_losses)

  decreases (inputs.size, max_rounds - run.rounds)

  claim end.state.world.program == run.state.world.program
  claim end.state.world.clock == run.state.world.clock_after(end.ticks - run.ticks)

  if inputs.first() is some(input) and input.round <= run.state.rounds_run {
    keeps_time(
      Run { ..run, state: run.state.with_input(input) },
      inputs[1..],
      max_rounds,
      max_losses,
    )
  } else if run.rounds < max_rounds and run.losses.size < max_losses and run.state.is_running() {
    keeps_time(run.after_round(), inputs, max_rounds, max_losses)
  }
}

// How many of the first inputs are due by this round.
pub spec fn due_by(inputs: [Input], round: Int) -> Int {
  opaque

  claim 0 <= result <= inputs.size and every i in 0..result { inputs[i].round <= round }
  claim result == inputs.size or inputs[result].round > round

  inputs.find_where(input => input.round > round) else inputs.size
}

// Where a machine ends up if it's given these inputs and runs until round `end`, without a pause.
pub spec fn State.replayed(self, inputs: [Input], end: Int) -> State {
  opaque

  decreases (inputs.size, end - @rounds_run)
  claim @is_running() or result.rounds_run == @rounds_run

  if inputs.first() is some(input) and input.round <= @rounds_run {
    return @with_input(input).replayed(inputs[1..], end)
  }

  if @rounds_run >= end or not @is_running() { return self }
  @start().after_round().state.replayed(inputs, end)
}

// Wherever a run pauses, the machine still ends up in the same state.
pub proof fn pausing_changes_nothing(
  run: Run,
  inputs: [Input],
  max_rounds: Int,
  max_losses: Int,
  end: Int,
) {
  spec paused = run.followed(inputs, max_rounds, max_losses).state

  require paused.rounds_run <= end
  decreases (inputs.size, max_rounds - run.rounds)

  claim paused.replayed(inputs[due_by(inputs, paused.rounds_run)..], end)
    == run.state.replayed(inputs, end)

  if inputs.first() is some(input) and input.round <= run.state.rounds_run {
    written = Run { ..run, state: run.state.with_input(input) }
    pausing_changes_nothing(written, inputs[1..], max_rounds, max_losses, end)
  } else if run.rounds < max_rounds and run.losses.size < max_losses and run.state.is_running() {
    pausing_changes_nothing(run.after_round(), inputs, max_rounds, max_losses, end)
  }
}

// Replaying some input and then some more is replaying all of it.
pub proof fn replays_on(state: State, first: [Input], middle: Int, then: [Input], end: Int) {
  spec halfway = state.replayed(first, middle)

  require state.rounds_run <= middle <= end, halfway.rounds_run == middle
  require every input in first { input.round <= middle },
    every input in then { input.round >= middle }
  decreases (first.size, middle - state.rounds_run)

  claim state.replayed(first + then, end) == halfway.replayed(then, end)

  if first.first() is some(input) and input.round <= state.rounds_run {
    replays_on(state.with_input(input), first[1..], middle, then, end)
  } else if state.rounds_run < middle {
    replays_on(state.start().after_round().state, first, middle, then, end)
  }
}
