// A core between two rounds, as a checkpoint has it.

import ./status { Status }

// The registers after the last in `registers` are zero.
pub data SavedCore { registers: List<u64>, next: u64, status: Status } where registers.size <= 256

pub fn SavedCore.new(registers: [u64; 256], next: u64, status: Status) -> SavedCore {
  last = registers.find_last_where(value => value != 0) else -1
  SavedCore { registers: registers[..last + 1], next, status }
}

// Whether it's zero in every register but these.
pub fn SavedCore.uses_only(self, numbers: [u8]) -> Bool {
  for number, value in @registers {
    if value != 0 and not numbers.has(u8(number)) { return false }
  }

  true
}

pub fn SavedCore.all_registers(self) -> [u64; 256] {
  var all = [u64(0); 256]
  all[..@registers.size].copy_from(@registers)
  all
}
