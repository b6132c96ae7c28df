// Checks that cores which have stopped add no time to later rounds. Time is simulated in ordinary
// tests, so test/stopped.sh builds and runs this.

import lockstep { Config, Count, Machine, Segment }
import random

import ./samples { machine_for }
import ./wrong { Wrong }

const crowd = Config { cores: 100_000, memory_size: 16 }

// The one core that's left has to add 1 to the word at 8 in each round, in two ticks.
fn check_last_core(title: Str, edit machine: Machine, threads: Count?) {
  start = Clock.monotonic()
  report = machine.run(100_000, threads)
  time = Clock.monotonic() - start
  if time >= 1s {
    fail Wrong { problem: "{title}, 100,000 rounds took {time}" }
  }

  if report.outcome is not :out_of_rounds
      or (report.ticks, report.faults.size) != (200_000, 0)
      or machine.memory().load_le64(8) != 100_001 {
    fail Wrong { problem: "{title}, the last core's results are wrong" }
  }
}

fn check_halted(threads: Count) {
  source = "core r1 / set r2, 1 / beq r1, r0, go / halt / go: xadd r3, r2, [r0 + 8] / jmp go"
  var machine = machine_for(source, crowd)
  _ = machine.run(1, threads)
  check_last_core("beside halted cores", edit machine, threads)
}

fn check_faulted() {
  source = "core r1 / cores r4 / addi r4, r4, -1 / set r2, 1 / beq r1, r4, go / divu r5, r1, r0"
    + " / go: xadd r3, r2, [r0 + 8] / jmp go"
  var original = machine_for(source, crowd)
  if original.run(1).faults.size != 99_999 { fail Wrong { problem: "a fault is missing" } }
  var restored = Machine.restore(original.save(), crowd)
  check_last_core("restored beside faulted cores", edit restored, none)
}

const drawn_cores = 20_000
const rounds = 20_000

// The cores that are left may take this many times as long as on a machine of their own, where they
// share one gang. A busy host can slow any one run, so they get several tries.
const most_slowdown = 20
const tries = 5

// What the cores that are left do in each round. Each takes another path through the merge.
table Job  | source: Str {
  update   | "xadd r3, r1, [r0]"
  own_word | "st64 r1, [r4] / fence"
  race     | "st64 r1, [r0] / fence"
}

type Way = run | restore | follow

// A core's word from address 8 on says whether it halts (0), faults (1) or goes on. A third of the
// cores wait a round before they look.
fn machine_with(fates: [u64], job: Job) -> Machine {
  source = "core r1 / shli r4, r1, 3 / addi r4, r4, 8 / set r2, 3 / remu r2, r1, r2"
    + " / bne r2, r0, look / fence / look: ld64 r2, [r4] / bne r2, r0, on / halt"
    + " / on: addi r2, r2, -1 / divu r2, r2, r2 / go: {job.source} / jmp go"
  cores = Count(fates.size)
  var machine = machine_for(source, Config { cores, memory_size: 8 + 8 * cores })
  for core, fate in fates { machine.write(8 + 8 * core, fate.le_bytes()) }
  _ = machine.run(2)
  machine
}

// The time of some more rounds, less that of a call which runs none.
fn time_rounds(take machine: Machine, way: Way, threads: Count?) -> Duration {
  var timed = if way is :restore {
    Machine.restore(machine.save(), machine.config)
  } else {
    machine
  }

  var segment: Segment? = none
  if way is :follow {
    var primary = copy timed
    primary.start_recording()
    _ = primary.run(rounds)
    segment = Segment(primary.take_segment())
  }

  times = [0, 0, rounds].map(count => {
    start = Clock.monotonic()
    report = if segment is some(taken) {
      timed.follow(taken, count, threads).report
    } else {
      timed.run(count, threads)
    }

    if report.rounds != count { panic("the run ended early") }
    Clock.monotonic() - start
  })

  times[2] - times[1]
}

// The seed draws which cores are left, and they're often at the ends.
fn check_drawn(seed: Int, job: Job, way: Way) {
  var rng = random.new(seed), fates = List.filled_by(drawn_cores, _ => u64(rng.below(2)))
  for _ in 0..=rng.below(6) {
    fates[[0, drawn_cores - 1].get(rng.below(5)) else rng.below(drawn_cores)] = 2
  }

  limits: List<Count?> = [1, 4, none]
  (left, threads) = (fates.filter(fate => fate == 2), limits[rng.below(limits.size)])
  var time = 0s, alone = 0s
  for _ in 0..tries {
    alone = time_rounds(machine_with(left, job), way, threads)
    time = time_rounds(machine_with(fates, job), way, threads)
    if time <= alone * most_slowdown { return }
  }

  fail Wrong {
    problem: "seed {seed}, {job}, {way}: {left.size.with_noun("core", "cores")} took {time} "
      + "beside stopped ones, and {alone} alone",
  }
}

fn main() {
  var seed = 0
  for job in Job.all {
    for way in Way.all {
      for _ in 0..3 {
        seed += 1
        check_drawn(seed, job, way)
      }
    }
  }

  check_halted(1)
  check_halted(4)
  check_faulted()
}
