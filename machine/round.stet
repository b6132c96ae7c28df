// One round of the whole machine.

import ../instruction { Instruction }
import ../lockstep { Count }
import ./crew { Crew }
import ./gang { Shared }
import ./merge { Merger }
import ./overlap { Overlap, as_losses }
import ./proofs/layout { ready_to_merge }
import ./rules { Queue, Run, all_are_between_rounds, all_are_sound, stays_accounted_for }
import ./scheduler { Scheduler }
import ./step { Step, are_steps_for }
import ./timing { add_ticks }
import ./write { is_memory }

// What stays the same all through a round. `number` counts from the machine's start.
pub data Round { number: Int, clock: u64, program: [Step], memory_size: Size, allowance: Size }

// What a run has to report of its rounds so far.
pub data Tally { rounds: Int = 0, ticks: Int = 0, overlaps: List<Overlap> = [] }

// What the host keeps from one round to the next for speed. It's no part of a machine's state.
pub type Runner { scheduler: Scheduler, merger: Merger }

pub fn Runner.new() -> Runner { Runner { scheduler: Scheduler(), merger: Merger() } }

// Whether it's the round that a run comes to next.
pub spec fn Round.is_next_in(self, run: Run) -> Bool {
  (@number, @allowance) == (run.state.rounds_run, run.state.allowance)
    and (Int(@clock), @memory_size) == (run.state.world.clock, run.state.world.memory_size)
    and are_steps_for(@program, run.state.world.program)
}

// Whether these parts of a machine are in the state that a run has reached by the rules.
pub spec fn have_reached(run: Run, crew: Crew, memory: [u8], tally: Tally) -> Bool {
  crew.cores == run.state.world.core_count
    and crew.states() == run.state.cores
    and crew.times() == run.times
    and memory == run.state.world.memory
    and (tally.rounds, tally.ticks) == (run.rounds, run.ticks)
    and as_losses(tally.overlaps) == run.losses
    and run.is_accounted_for()
    and every core in run.state.cores { core.is_between_rounds(run.state.world.program) }
}

// Runs the cores, merges their writes and gives them their turns. Returns the round's ticks, which
// it has added to the tally.
pub inline fn Runner.run_round(
  edit self,
  round: Round,
  edit crew: Crew,
  edit memory: [u8],
  edit tally: Tally,
  max_threads: Count?,
  run: ProofOnly<Run>,
) -> Int {
  spec world = run.state.world
  proved require have_reached(run, crew, memory, tally), round.is_next_in(run)
  proved require is_memory(memory), round.memory_size <= memory.size
  claim have_reached(run.after_round(), crew, memory, tally)
  claim result == run.after_round().ticks - run.ticks

  Round { number, clock, program, memory_size, allowance } = round
  instructions: ProofOnly<List<Instruction>> = proof_only(world.program)
  shared = Shared { program, memory, memory_size, core_count: crew.cores, clock, instructions }
  prove shared.world() == world
  @scheduler.run(edit crew, shared, allowance, max_threads)

  spec cores = crew.states()
  proof all_are_sound(run.state.cores, world, allowance)
  proof ready_to_merge(crew.gangs, crew.cores, memory_size)
  @merger.merge(edit crew, edit memory, number, edit tally.overlaps)

  spec queue = Queue { cores, program: world.program, memory }
  (longest, turns) = crew.round_length()
  tally.rounds = add_ticks(tally.rounds, 1)
  tally.ticks = add_ticks(tally.ticks, longest + turns)
  proof stays_accounted_for(run)
  proof unfold run.after_round()
  prove every time in run.after_round().times { time.fits() }
  crew.end_round(program, edit memory, longest, turns, proof_only(queue), proof_only(memory_size))
  proof all_are_between_rounds(queue)
  longest + turns
}
