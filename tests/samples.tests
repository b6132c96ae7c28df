// The machines that the tests of digests, checkpoints and segments share.

import lockstep { Config, Machine, OutsideMemory }
import lockstep/assembler { assemble }

pub const usual = Config { cores: 2, memory_size: 32, allowance: 100 }

// In each round, both cores race for byte 16, and add the word at 0 to the total.
pub const adder = "core r1 / ld64 r2, [r0] / st8 r1, [r0 + 16] / xadd r3, r2, [r0 + 8] / jmp 1"

// A slash separates lines of assembly.
pub fn machine_for(source: Str = adder, config: Config = usual) -> Machine {
  Machine(assemble(source.replace("/", "\n")), config)
}

pub fn total(machine: Machine) -> u64 { machine.memory().load_le64(8) }

// On three cores, core 0 faults in the first round and core 2 in the second. Core 1 never stops.
pub const two_faults = "core r1 / bne r1, r0, 3 / divu r2, r1, r0 / fence / addi r2, r1, -2"
  + " / bne r2, r0, 7 / ld64 r3, [r0 + 32] / fence / jmp 7"

// A primary that has just taken its first segment, and a checkpoint from after its first round.
pub data Opening { primary: Machine, checkpoint: List<u8>, segment: List<u8> }

pub fn opening() -> Opening {
  var primary = machine_for()
  primary.start_recording()
  primary.write(0, [5])
  _ = primary.run(1)
  checkpoint = primary.save()
  _ = primary.run(1)
  primary.write(0, [7])
  _ = primary.run(1)
  expect primary.write(32, [8]) fails OutsideMemory { .. }
  primary.write(24, [9])
  segment = primary.take_segment()
  Opening { primary, checkpoint, segment }
}
