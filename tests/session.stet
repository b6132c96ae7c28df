// Drives a machine as a host does, with input between runs, limits that change and checkpoints, and
// compares it with the plain machine after each call.

import lockstep { Config, Count, Machine }
import random

import ./comparing { Disagreement, has_same_state, try_write }
import ./plain { PlainMachine }
import ./racy { pick }

const runs = 8

// What a session happened to try.
pub data Session { pauses: Int = 0, inputs: Int = 0, refusals: Int = 0, runs_with_faults: Int = 0 }

pub fn run_session(program: [u8], config: Config, seed: Int) -> Session {
  var rng = random.new(seed), session = Session {}
  var machine = Machine(program, config), model = PlainMachine(program, config)
  for run in 0..runs {
    // The programs mostly share the start of memory. Some input is just outside either end.
    address = pick(edit rng, [0, 0, config.memory_size - 16]) + rng.below(20) - 2
    bytes = List.filled_by(rng.below(12), _ => u8(rng.below(256)))
    is_taken = try_write(edit machine, address, bytes)
    if is_taken != model.write(address, bytes) { fail Disagreement { run, part: "the input" } }
    if is_taken { session.inputs += 1 } else { session.refusals += 1 }

    threads: Count? = if rng.below(5) == 0 { none } else { pick(edit rng, [1, 2, 3, 8]) }
    (rounds, max_overlaps) = (rng.below(5), pick(edit rng, [1, 2, 9, 1000]))
    if rng.below(4) == 0 {
      var checkpoint = copy machine
      _ = machine.run(1, threads)
      machine = checkpoint
    }

    if rng.below(3) == 0 { machine = Machine.restore(machine.save(), config) }

    report = machine.run(rounds, threads, max_overlaps)
    if report != model.run(rounds, max_overlaps) { fail Disagreement { run, part: "the report" } }
    if not has_same_state(machine, model) { fail Disagreement { run, part: "the state" } }
    if report.rounds < rounds and machine.is_running() { session.pauses += 1 }
    if not report.faults.is_empty() { session.runs_with_faults += 1 }
  }

  session
}
