import lockstep { CoreFault, Fault, Machine, Segment }

import ./samples { column, config_for, machine_for }

// With an allowance of 3, each round takes 3 ticks and starts by reading the clock.
const counter = "clock r1 / addi r2, r2, 1 / jmp 0"

test "the clock reads 0 all through the first round" {
  source = "clock r1 / set r2, 1 / clock r2 / fence / clock r3 / halt"
  var machine = machine_for(source, config_for(1))
  report = machine.run(9)
  expect report.outcome == :halted and report.rounds == 2 and report.ticks == 6
  expect machine.registers(0)[1..4] == [0, 0, 4]
}

test "the clock goes on from one run to the next, while a report covers only its own" {
  var whole = machine_for(counter, config_for(1, 3)), split = machine_for(counter, config_for(1, 3))
  report = whole.run(4)
  expect report.rounds == 4 and report.ticks == 12 and column(whole, 1) == [9]
  for (rounds, ticks, reading) in [(1, 3, 0), (0, 0, 0), (1, 3, 3), (2, 6, 9)] {
    expect split.run(rounds).ticks == ticks and column(split, 1) == [u64(reading)]
  }
}

test "the clock includes the time spent waiting" {
  source = "core r1 / beq r1, r0, 4 / addi r2, r2, 1 / addi r2, r2, 1 / fence / clock r3 / halt"
  var machine = machine_for(source, config_for(3))
  report = machine.run(9)
  expect report.outcome == :halted and report.rounds == 2 and report.ticks == 9
  expect column(machine, 3) == [7, 7, 7] and report.times[0].working == 3 + 2
}

test "a core gives up on a lock whose holder has faulted" {
  source = "set r1, 1 / set r2, 50 / swap r3, r1, [r0] / bne r3, r0, 5 / divu r3, r1, r0"
    + " / clock r4 / bltu r4, r2, 2 / halt"
  var machine = machine_for(source, config_for(2))
  report = machine.run(100)
  fault = Fault { instruction: 4, cause: :division_by_zero }
  expect report.outcome == :faulted(0, fault) and report.faults == [CoreFault { core: 0, fault }]
  expect report.rounds == 14 and report.ticks == 56
  expect machine.status(1) == :halted and machine.registers(1)[4] == 52
}

test "every core reads the same time, on any threads" {
  var machine = machine_for("clock r1 / jmp 0", config_for(40, 10_000))
  _ = machine.run(5, each(1, 4))
  expect column(machine, 1) == List.filled(40, u64(40_000))
}

test "a restored machine's clock goes on from where it was saved" {
  (config, rounds) = (config_for(1, 3), each(0..4))
  var original = machine_for(counter, config)
  _ = original.run(rounds)
  var restored = Machine.restore(original.save(), config)
  expect restored.run(1).ticks == 3 and column(restored, 1) == [u64(3 * rounds)]
}

test "a checkpoint is of version 2 just if the program has a clock, even one that's never reached" {
  (mnemonic, version) = each(("clock", u32(2)), ("cores", u32(1)))
  var machine = machine_for("halt / {mnemonic} r1", config_for(1))
  expect machine.run(9).outcome == :halted
  expect machine.save().load_le32(8) == version  // The version follows the header's mark.
}

// Each core stamps its own word. Byte 0 says how long core 0 delays, so rounds differ in length.
const stamper = "core r1 / shli r1, r1, 2 / top: clock r2 / st32 r2, [r1 + 4] / bne r1, r0, wait"
  + " / ld8 r3, [r0] / delay: addi r3, r3, -1 / bge r3, r0, delay / wait: fence / jmp top"

test "a standby that joins late, follows and takes over keeps its primary's time" {
  (config, joins_after, rounds_per_call) = (config_for(3), each(0..=3), each(1, 9))
  var primary = machine_for(stamper, config), checkpoints = List<List<u8>>(), ticks = 0
  primary.start_recording()
  for delay in [u8(7), 0, 30, 2] {
    checkpoints.push(primary.save())
    primary.write(0, [delay])
    ticks += primary.run(1).ticks
  }

  segment = Segment(primary.take_segment())
  var standby = Machine.restore(checkpoints[joins_after], config)
  while not standby.follow(segment, rounds_per_call).is_caught_up {}
  expect standby.digest() == primary.digest() and standby.save() == primary.save()

  _ = standby.run(1)
  expect [4, 8, 12].map(address => Int(standby.memory().load_le32(address)))
    == [ticks, ticks, ticks]
}
