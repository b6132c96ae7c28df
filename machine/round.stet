// One round of the whole machine.

import ../instruction { Instruction }
import ./crew { Crew, Threads }
import ./gang { Shared }
import ./proofs/layout { ready_to_merge }
import ./merge { Merger }
import ./overlap { Overlap, as_losses }
import ./rules { Queue, Run, all_are_between_rounds, all_are_sound, stays_accounted_for }
import ./scheduler { Scheduler }
import ./step { Step, are_steps_for }
import ./timing { add_ticks }
import ./write { is_memory }

// Whether these parts of a machine are in the state that a run has reached by the rules.
pub spec fn have_reached(run: Run, crew: Crew, memory: [u8], overlaps: [Overlap]) -> Bool {
  crew.cores == run.state.world.core_count
    and crew.states() == run.state.cores
    and crew.times() == run.times
    and memory == run.state.world.memory
    and as_losses(overlaps) == run.losses
    and run.is_accounted_for()
    and every core in run.state.cores { core.is_between_rounds(run.state.world.program) }
}

// Adds the round's length to `ticks`.
pub inline fn run_round(
  edit crew: Crew,
  edit scheduler: Scheduler,
  edit merger: Merger,
  edit memory: [u8],
  edit overlaps: List<Overlap>,
  edit ticks: Int,
  program: [Step],
  memory_size: Size,
  allowance: Size,
  round: Int,
  clock: u64,
  max_threads: Threads?,
  run: ProofOnly<Run>,
) {
  spec world = run.state.world
  proved require have_reached(run, crew, memory, overlaps), are_steps_for(program, world.program)
  proved require is_memory(memory), memory_size <= memory.size, memory_size == world.memory_size
  proved require allowance == run.state.allowance, round == run.state.rounds_run, ticks == run.ticks
  proved require Int(clock) == world.clock
  claim have_reached(run.after_round(), crew, memory, overlaps)
  claim run.after_round().ticks == ticks

  instructions: ProofOnly<List<Instruction>> = proof_only(world.program)
  shared = Shared { program, memory, memory_size, core_count: crew.cores, clock, instructions }
  prove shared.world() == world
  scheduler.run(edit crew, shared, allowance, max_threads)

  spec cores = crew.states()
  proof all_are_sound(run.state.cores, world, allowance)
  proof ready_to_merge(crew.gangs, crew.cores, memory_size)
  merger.merge(edit crew, edit memory, round, edit overlaps)

  spec queue = Queue { cores, program: world.program, memory }
  (longest, turns) = crew.round_length()
  ticks = add_ticks(ticks, longest + turns)
  proof stays_accounted_for(run)
  proof unfold run.after_round()
  prove every time in run.after_round().times { time.fits() }
  crew.end_round(program, edit memory, longest, turns, proof_only(queue), proof_only(memory_size))
  proof all_are_between_rounds(queue)
}
