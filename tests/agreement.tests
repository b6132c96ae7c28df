import lockstep { Config, Machine, Report }
import random
import lockstep/assembler { assemble }
import lockstep/instruction { Instruction, encode }

import ./cluster { run_cluster }
import ./comparing { has_same_state }
import ./dwindling { dwindling_memory_size, dwindling_program }
import ./plain { PlainMachine }
import ./racy { pick, racy_program }
import ./session { run_session }
import ./structured { structured_memory_size, structured_program }

fn expect_agreement(program: List<u8>, config: Config) -> Report {
  var machine = Machine(program, config), model = PlainMachine(program, config)
  report = machine.run(12)
  expect report == model.run(12)
  expect has_same_state(machine, model)
  for id, core in model.cores {
    time = report.times[id]
    if core.status is :running { expect time.working + time.waiting() == report.ticks }
  }

  report
}

fn random_case(seed: u32) -> (List<u8>, Config) {
  var rng = random.new(seed)
  config = Config {
    cores: 1 + rng.below(6),
    memory_size: pick(edit rng, [8, 29, 64, 200, 5000]),
    allowance: pick(edit rng, [1, 7, 50, 300]),
  }

  (racy_program(edit rng, config.memory_size, rng.below(3) > 0), config)
}

test "racy programs agree with the plain machine" (seed: u32) {
  (program, config) = random_case(seed)
  _ = expect_agreement(program, config)
}

test "the racy programs do overlap, wait, halt and fault" {
  reports = List.filled_by(200, seed => {
    (program, config) = random_case(u32(seed))
    expect_agreement(program, config)
  })

  expect reports.count(report => not report.overlaps.is_empty()) > 50
  expect reports.count(report => report.waiting() > 0) > 50
  expect reports.any(report => report.outcome is :halted)
  expect reports.any(report => report.outcome is :faulted(_, _))
}

test "structured programs agree with the plain machine" (seed: u32) {
  var rng = random.new(seed)
  cores = pick(edit rng, [1, 3, 5, 16, 19])
  allowance = pick(edit rng, [3, 40, 200])
  config = Config { cores, memory_size: structured_memory_size(cores), allowance }
  _ = expect_agreement(structured_program(edit rng), config)
}

test "cores that outlive their neighbors agree with the plain machine" (seed: u32) {
  var rng = random.new(seed)
  config = Config { cores: pick(edit rng, [20, 70, 130]), memory_size: dwindling_memory_size }
  _ = expect_agreement(dwindling_program(edit rng, 1), config)
}

// Each core leaves a chain of branches at its own place, and the exits come in either order.
test "cores that all branch apart agree with the plain machine" {
  (empty_exits, is_reversed) = (each(0, 7, 12), each(false, true))
  exits = empty_exits + 16
  var source = "core r1\naddi r1, r1, {empty_exits}\n"
  for i in 0..exits {
    source.add("set r2, {i}\nbeq r1, r2, exit{if is_reversed { exits - 1 - i } else { i }}\n")
  }

  for i in 0..exits { source.add("exit{i}: addi r3, r3, {i}\nmuli r3, r3, 3\n") }
  program = assemble(source + "st64 r3, [r0]\njmp 0")
  _ = expect_agreement(program, Config { cores: 16, memory_size: 8, allowance: each(45, 300) })
}

test "cores that jump to addresses in registers agree with the plain machine" {
  (first, stride) = (each(-1, 0, 3, 4, 20), each(0, 1, -1, 0x7fff_ffff))
  source = "core r1\nmuli r1, r1, {stride}\naddi r1, r1, {first}\njr r1\n"
  program = assemble(source + "addi r1, r1, -1\n".repeat(12) + "bne r1, r0, -1\njmp 0")
  _ = expect_agreement(program, Config { cores: 16, memory_size: 0, allowance: 40 })
}

test "any instructions at all agree with the plain machine" (
  program: List<Instruction>,
  memory_size: u8,
) {
  _ = expect_agreement(encode(program), Config { cores: 3, memory_size, allowance: 5 })
}

test "a copy taken between runs catches up with a machine that never paused" (
  seed: u32,
  pause: u8,
) {
  (program, config) = random_case(seed)
  var primary = Machine(program, config), paused = Machine(program, config)
  whole = primary.run(12)
  first = paused.run(pause % 13)
  var standby = copy paused
  second = standby.run(12 - pause % 13)
  expect standby.memory() == primary.memory() and standby.rounds_run == primary.rounds_run
  expect first.overlaps + second.overlaps == whole.overlaps
  expect (first.faults + second.faults).sorted_by(listed => listed.core) == whole.faults
  expect first.ticks + second.ticks == whole.ticks

  // A fault that the first run listed is only named again once no core is running.
  expect second.outcome
    == if second.faults is [lowest, ..] {
      :faulted(lowest.core, lowest.fault)
    } else if standby.is_running() {
      :out_of_rounds
    } else {
      whole.outcome
    }

  expect paused.rounds_run == first.rounds
}

test "sessions with input, pauses and checkpoints agree with the plain machine" (seed: u32) {
  (program, config) = random_case(seed)
  expect run_session(program, config, Int(seed)) succeeds
}

test "the sessions do pause for full reports, and have input taken and refused" {
  sessions = List.filled_by(60, seed => {
    (program, config) = random_case(u32(seed))
    run_session(program, config, seed)
  })

  expect sessions.count(session => session.pauses > 0) > 10
  expect sessions.count(session => session.inputs > 0) > 40
  expect sessions.count(session => session.refusals > 0) > 10
}

// Each core takes a number of rounds that's drawn from the seed and its id. Then it halts, faults
// in one of two ways, or races for ever.
fn staggered_case(seed: u32) -> (List<u8>, Config) {
  var rng = random.new(seed)
  source = """
           core r1
           addi r1, r1, {rng.below(1000)}
           mul  r1, r1, r1
           muli r1, r1, {rng.below(1 << 31)}
           shri r2, r1, 20
           andi r2, r2, 7
    delay: fence
           addi r2, r2, -1
           bge  r2, r0, delay
           shri r2, r1, 24
           andi r2, r2, {pick(edit rng, [1, 2, 3])}
           addi r2, r2, fates
           jr   r2
    fates: halt
           divu r1, r1, r0
           ld16 r1, [r0 + 1]
    race:  st8  r1, [r0]
           jmp  race
    """

  (
    assemble(source),
    Config { cores: pick(edit rng, [2, 5, 16, 35]), memory_size: 32, allowance: 20 },
  )
}

test "sessions whose cores fault in different runs agree with the plain machine" (seed: u32) {
  (program, config) = staggered_case(seed)
  expect run_session(program, config, Int(seed)) succeeds
}

test "those sessions do have faults in several runs, and pause as well" {
  sessions = List.filled_by(40, seed => {
    (program, config) = staggered_case(u32(seed))
    run_session(program, config, seed)
  })

  expect sessions.count(session => session.runs_with_faults > 1) > 15
  expect sessions.count(session => session.runs_with_faults > 1 and session.pauses > 0) > 3
}

test "the largest allowance and limits agree with the plain machine" {
  (cores, threads) = (each(1, 3, 17), each(1, 4, Size.largest()))
  source = "core r1\nmuli r2, r1, 70\nagain: st8 r2, [r1]\naddi r2, r2, -1\nbge r2, r0, again\n"
  program = assemble(source + "xadd r3, r1, [r0]\nst8 r3, [r0]\n" + each("halt", "jmp -1"))
  config = Config { cores, memory_size: 32, allowance: 4000 }
  var machine = Machine(program, Config { ..config, allowance: Size.largest() })
  var model = PlainMachine(program, config)
  expect machine.run(Size.largest(), threads, Size.largest()) == model.run(9)
  expect has_same_state(machine, model)
}

fn cluster_case(seed: u32) -> (List<u8>, Config) {
  if seed % 2 == 0 { random_case(seed) } else { staggered_case(seed) }
}

test "hosts that join, follow and take over agree with the plain machine" (seed: u32) {
  (program, config) = cluster_case(seed)
  expect run_cluster(program, config, Int(seed)) succeeds
}

test "those hosts do catch up, pause, and refuse segments for each reason" {
  var endings = List<Text>()
  for seed in 0..20 {
    (program, config) = cluster_case(u32(seed))
    endings.append(run_cluster(program, config, seed))
  }

  for ending in ["caught up", "behind", "early", "stale", "mismatch"] {
    expect endings.count(found => found == ending) > 20
  }
}
