// The machines and programs that the tests share.

import lockstep { Config, Count, Machine, MemorySize }
import lockstep/assembler { assemble }

pub const usual = Config { cores: 2, memory_size: 32, allowance: 100 }

// The limit that MemorySize has, which is 128 GiB.
pub const largest_memory = 128 << 30

pub fn config_for(cores: Count, allowance: Count = 100, memory_size: MemorySize = 16) -> Config {
  Config { cores, memory_size, allowance }
}

// In each round, both cores race for byte 16, and add the word at 0 to the total.
pub const adder = "core r1 / ld64 r2, [r0] / st8 r1, [r0 + 16] / xadd r3, r2, [r0 + 8] / jmp 1"

// A slash separates lines of assembly.
pub fn machine_for(source: Str = adder, config: Config = usual) -> Machine {
  Machine(assemble(source.replace("/", "\n")), config)
}

pub fn word(machine: Machine, address: Size) -> u64 { machine.memory().load_le64(address) }

pub fn total(machine: Machine) -> u64 { word(machine, 8) }

// Returns one register of each core.
pub fn column(machine: Machine, register: u8) -> List<u64> {
  List.filled_by(machine.config.cores, core => machine.registers(core)[register])
}

// On three cores, core 0 faults in the first round. Core 2 does in the second, just past the end of
// the usual memory. Core 1 never stops.
pub const two_faults = "core r1 / bne r1, r0, 3 / divu r2, r1, r0 / fence / addi r2, r1, -2"
  + " / bne r2, r0, 7 / ld64 r3, [r0 + 32] / fence / jmp 7"
