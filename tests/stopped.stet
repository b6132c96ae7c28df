// Checks that cores which have stopped add no time to later rounds. Time is simulated in ordinary
// tests, so test/stopped.sh builds and runs this.

import lockstep { Config, Count, Machine }
import lockstep/assembler { assemble }

data Wrong { problem: Text }

Wrong is Shown {
  fn text(self) -> Text { @problem }
}

const crowd = Config { cores: 100_000, memory_size: 16 }

// A slash separates lines of assembly.
fn machine_for(source: Str, config: Config) -> Machine {
  Machine(assemble(source.replace("/", "\n")), config)
}

// The one core that's left has to add 1 to the word at 8 in each round, in two ticks.
fn check_last_core(title: Str, edit machine: Machine, threads: Count?) {
  start = Clock.monotonic()
  report = machine.run(100_000, threads)
  time = Clock.monotonic() - start
  if time >= 1s {
    fail Wrong { problem: "{title}, 100,000 rounds took {time}" }
  }

  if report.outcome is not :out_of_rounds
      or (report.ticks, report.faults.size) != (200_000, 0)
      or machine.memory().load_le64(8) != 100_001 {
    fail Wrong { problem: "{title}, the last core's results are wrong" }
  }
}

fn check_halted(threads: Count) {
  source = "core r1 / set r2, 1 / beq r1, r0, go / halt / go: xadd r3, r2, [r0 + 8] / jmp go"
  var machine = machine_for(source, crowd)
  _ = machine.run(1, threads)
  check_last_core("beside halted cores", edit machine, threads)
}

fn check_faulted() {
  source = "core r1 / cores r4 / addi r4, r4, -1 / set r2, 1 / beq r1, r4, go / divu r5, r1, r0"
    + " / go: xadd r3, r2, [r0 + 8] / jmp go"
  var original = machine_for(source, crowd)
  if original.run(1).faults.size != 99_999 { fail Wrong { problem: "a fault is missing" } }
  var restored = Machine.restore(original.save(), crowd)
  check_last_core("restored beside faulted cores", edit restored, none)
}

fn main() {
  check_halted(1)
  check_halted(4)
  check_faulted()
}
