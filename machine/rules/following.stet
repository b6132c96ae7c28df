// What a standby does with the input that its primary recorded.

part of rules

// Input replaces its own bytes of memory, and nothing else.
pub spec fn State.with_input(self, input: Input) -> State {
  (memory, end) = (@world.memory, input.address + input.bytes.size)
  if end > memory.size { return self }
  State {
    ..self,
    world: World { ..@world, memory: memory[..input.address] + input.bytes + memory[end..] },
  }
}

// A run in which each input is written, in order, as soon as its round is reached.
pub spec fn Run.followed(self, inputs: [Input], max_rounds: Int, max_losses: Int) -> Run {
  opaque

  decreases (inputs.size, max_rounds - @rounds)
  claim stay_stopped(@state.cores, result.state.cores)
  claim if inputs.is_empty() { result == @finished(max_rounds, max_losses) }

  if inputs.first() is some(input) and input.round <= @state.rounds_run {
    written = Run { ..self, state: @state.with_input(input) }
    return written.followed(inputs[1..], max_rounds, max_losses)
  }

  if @rounds >= max_rounds or @losses.size >= max_losses or not @state.is_running() { return self }
  @after_round().followed(inputs, max_rounds, max_losses)
}
