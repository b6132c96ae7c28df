// Runs random programs on real host threads, and compares each run with the plain machine. Ordinary
// tests run everything on one thread, so test/threads.sh builds and runs this.

import lockstep { Config, CoreFault, Count, Machine, Overlap, Report }
import random

import ./cluster { run_cluster }
import ./comparing { has_same_state }
import ./dwindling { dwindling_memory_size, dwindling_program }
import ./plain { PlainMachine }
import ./racy { pick, racy_program }
import ./session { run_session }
import ./structured { structured_memory_size, structured_program }

const racy_programs = 150
const structured_programs = 250
const programs = racy_programs + structured_programs + 20
const rounds = 20

// Most rounds have to be long, or the host wouldn't wake its other threads for them.
fn racy_case(seed: Int) -> (List<u8>, Config) {
  var rng = random.new(seed)
  config = Config {
    cores: pick(edit rng, [2, 3, 4, 7, 16, 70]),
    memory_size: pick(edit rng, [100, 4096, 1 << 18]),
    allowance: pick(edit rng, [500, 10_000]),
  }

  (racy_program(edit rng, config.memory_size, seed % 4 == 0), config)
}

fn structured_case(seed: Int) -> (List<u8>, Config) {
  var rng = random.new(seed)
  cores = pick(edit rng, [2, 5, 16, 16, 40])
  allowance = pick(edit rng, [30, 1500, 10_000])
  config = Config { cores, memory_size: structured_memory_size(cores), allowance }
  (structured_program(edit rng), config)
}

fn dwindling_case(seed: Int) -> (List<u8>, Config) {
  var rng = random.new(seed)
  config = Config { cores: pick(edit rng, [16, 70, 200]), memory_size: dwindling_memory_size }
  (dwindling_program(edit rng, 3000), config)
}

// Each change can move the cores to other gangs.
fn agrees_when_threads_change(
  program: [u8],
  config: Config,
  model: PlainMachine,
  expected: Report,
) -> Bool {
  var machine = Machine(program, config), overlaps = List<Overlap>(), waiting = 0
  var faults = List<CoreFault>()
  counts: List<Count?> = [none, 1, 3, 8, 2]
  for threads in counts {
    report = machine.run(rounds / counts.size, threads)
    overlaps.extend(report.overlaps)
    faults.extend(report.faults)
    waiting += report.waiting()
  }

  has_same_state(machine, model)
    and overlaps == expected.overlaps
    and faults.sorted_by(listed => listed.core) == expected.faults
    and waiting == expected.waiting()
}

fn main() -> u8 {
  var instructions = 0, overlaps = 0
  for seed in 0..programs {
    (program, config) = if seed < racy_programs {
      racy_case(seed)
    } else if seed < racy_programs + structured_programs {
      structured_case(seed)
    } else {
      dwindling_case(seed)
    }

    var model = PlainMachine(program, config)
    expected = model.run(rounds)
    for threads in [1, 2, 3, 4, 100] {
      var machine = Machine(program, config)
      if machine.run(rounds, threads) != expected or not has_same_state(machine, model) {
        Log.line("program {seed} differs from the plain machine on {threads} threads")
        return 1
      }
    }

    if not agrees_when_threads_change(program, config, model, expected) {
      Log.line("program {seed} differs from the plain machine when its threads change")
      return 1
    }

    _ = run_session(program, config, seed) catch e {
      Log.line("program {seed}: {e}")
      return 1
    }

    if seed % 10 == 0 {
      _ = run_cluster(program, config, seed) catch e {
        Log.line("program {seed}, on several hosts: {e}")
        return 1
      }
    }

    instructions += expected.instructions()
    overlaps += expected.overlaps.size
  }

  Console.print(
    "{programs} programs agree, with {instructions} instructions and {overlaps} overlaps"
  )
  0
}
