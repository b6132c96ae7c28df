// Runs the locks that README.md advises.

import lockstep { Config }

import ./samples { machine_for }

const timeout = "clock r2 / addi r2, r2, 5000 / set r1, 1 / retry: swap r3, r1, [r0]"
  + " / beq r3, r0, locked / clock r4 / bltu r4, r2, retry / halt / locked: set r5, 1 / halt"

// This takes 8,001 ticks.
const work = "set r1, 4000 / w: addi r1, r1, -1 / bne r1, r0, w / "

test "a core that has just worked still waits out its time" {
  config = Config { cores: 1, memory_size: 16, allowance: each(1, 3, 10_000) }
  var machine = machine_for(work + timeout, config)
  machine.write(0, [1])
  report = machine.run(20_000)
  expect report.outcome == :halted and machine.registers(0)[5] == 0
  expect 13_001 <= report.ticks <= 13_100
}

test "a core that has just worked takes a lock that's soon released" {
  var machine = machine_for(work + timeout, Config { cores: 1, memory_size: 16 })
  machine.write(0, [1])
  _ = machine.run(100)
  machine.write(0, [0])
  expect machine.run(100).outcome == :halted and machine.registers(0)[5] == 1
}
