// A core between two rounds, as a checkpoint has it.

import bytes { encode_to, written }

import ../rules { Core, no_writes }
import ../status { Status }
import ./table { Row, put_table_start, read_rows, table_of }
import ./wire { Reader, names_of }

// The registers after the last in `registers` are zero.
pub data SavedCore { registers: List<u64>, next: u64, status: Status } where registers.size <= 256

pub spec fn SavedCore.core(self) -> Core {
  opaque

  claim result.registers.size == 256
  claim every number in 0..256 { result.registers[number] == (@registers.get(number) else 0) }
  claim (result.next, result.status) == (@next, @status)
  claim result.used == 0 and not result.is_waiting and result.writes == no_writes()

  Core {
    registers: range_list(0, 256).map(number => @registers.get(number) else 0),
    next: @next,
    status: @status,
    used: 0,
    is_waiting: false,
    writes: no_writes(),
  }
}

pub fn SavedCore.new(registers: [u64; 256], next: u64, status: Status) -> SavedCore {
  claim result.core().registers == registers and (result.next, result.status) == (next, status)

  last = registers.find_last_where(value => value != 0) else -1
  SavedCore { registers: registers[..last + 1], next, status }
}

// Whether it's zero in every register but these.
pub fn SavedCore.uses_only(self, numbers: [u8]) -> Bool {
  claim result
    == every number in 0..256 { @core().registers[number] == 0 or numbers.has(u8(number)) }

  for number, value in @registers {
    if value != 0 and not numbers.has(u8(number)) { return false }
  }

  true
}

pub fn SavedCore.all_registers(self) -> [u64; 256] {
  claim result == @core().registers

  var all = [u64(0); 256]
  all[..@registers.size].copy_from(@registers)
  all
}

// A reader gives up on a longer list before it finds room for it.
type SavedRegisters = List<u64> where it.size <= 256

pub SavedCore is Row {
  names = names_of(["status", "next", "registers"])

  spec fn values(self) -> List<u8> {
    written(@status) + written(@next) + written<SavedRegisters>(@registers)
  }

  inline fn put(self, edit out: List<u8>) {
    encode_to(@status, edit out)
    encode_to(@next, edit out)
    encode_to<SavedRegisters>(@registers, edit out)
  }

  inline fn read(edit reader: Reader) -> SavedCore? {
    SavedCore {
      status: try reader.value<Status>(),
      next: try reader.value<u64>(),
      registers: try reader.value<SavedRegisters>(),
    }
  }
}

pub fn put_cores(edit out: List<u8>, cores: [SavedCore]) {
  claim out == old out + table_of(cores)

  put_table_start(edit out, cores.size, SavedCore.names)
  for core in cores { core.put(edit out) }
}

// Checks every core, but keeps none unless there are as many as the host expects.
pub fn read_cores(edit reader: Reader, expected: Size) -> List<SavedCore>? {
  claim every cores: [SavedCore] {
    if (old reader).rest.starts_with(table_of(cores)) and cores.size == expected {
      result == cores and reader.has_read(table_of(cores), old reader)
    }
  }

  var kept = List<SavedCore>()
  is_whole = read_rows<SavedCore>(edit reader, (take core, index, count) => {
    invariant every cores: [SavedCore] {
      if (old reader).rest.starts_with(table_of(cores)) and cores.size == expected {
        kept == cores[..index]
      }
    }

    if count == expected { kept.push(core) }
    true
  })

  if is_whole { kept } else { none }
}
