// A core between two rounds, as a checkpoint has it.

import ./rules { Core, no_writes }
import ./status { Status }

// The registers after the last in `registers` are zero.
pub data SavedCore { registers: List<u64>, next: u64, status: Status } where registers.size <= 256

pub spec fn SavedCore.core(self) -> Core {
  opaque

  claim result.registers.size == 256
  claim every number in 0..256 { result.registers[number] == (@registers.get(number) else 0) }
  claim (result.next, result.status) == (@next, @status)
  claim result.used == 0 and not result.is_waiting and result.writes == no_writes()

  Core {
    registers: range_list(0, 256).map(number => @registers.get(number) else 0),
    next: @next,
    status: @status,
    used: 0,
    is_waiting: false,
    writes: no_writes(),
  }
}

pub fn SavedCore.new(registers: [u64; 256], next: u64, status: Status) -> SavedCore {
  claim result.core().registers == registers and (result.next, result.status) == (next, status)

  last = registers.find_last_where(value => value != 0) else -1
  SavedCore { registers: registers[..last + 1], next, status }
}

// Whether it's zero in every register but these.
pub fn SavedCore.uses_only(self, numbers: [u8]) -> Bool {
  claim result
    == every number in 0..256 { @core().registers[number] == 0 or numbers.has(u8(number)) }

  for number, value in @registers {
    if value != 0 and not numbers.has(u8(number)) { return false }
  }

  true
}

pub fn SavedCore.all_registers(self) -> [u64; 256] {
  claim result == @core().registers

  var all = [u64(0); 256]
  all[..@registers.size].copy_from(@registers)
  all
}
