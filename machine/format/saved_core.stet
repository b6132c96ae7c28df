// A core between two rounds, as a checkpoint has it.

import bytes { encode_to, written }

import ../rules { Core, no_writes }
import ../status { Status }
import ./wire { Reader, Table, names_of, put_table_start, table_start }

// The registers after the last in `registers` are zero.
pub data SavedCore { registers: List<u64>, next: u64, status: Status } where registers.size <= 256

pub spec fn SavedCore.core(self) -> Core {
  opaque

  claim result.registers.size == 256
  claim every number in 0..256 { result.registers[number] == (@registers.get(number) else 0) }
  claim (result.next, result.status) == (@next, @status)
  claim result.used == 0 and not result.is_waiting and result.writes == no_writes()

  Core {
    registers: range_list(0, 256).map(number => @registers.get(number) else 0),
    next: @next,
    status: @status,
    used: 0,
    is_waiting: false,
    writes: no_writes(),
  }
}

pub fn SavedCore.new(registers: [u64; 256], next: u64, status: Status) -> SavedCore {
  claim result.core().registers == registers and (result.next, result.status) == (next, status)

  last = registers.find_last_where(value => value != 0) else -1
  SavedCore { registers: registers[..last + 1], next, status }
}

// Whether it's zero in every register but these.
pub fn SavedCore.uses_only(self, numbers: [u8]) -> Bool {
  claim result
    == every number in 0..256 { @core().registers[number] == 0 or numbers.has(u8(number)) }

  for number, value in @registers {
    if value != 0 and not numbers.has(u8(number)) { return false }
  }

  true
}

pub fn SavedCore.all_registers(self) -> [u64; 256] {
  claim result == @core().registers

  var all = [u64(0); 256]
  all[..@registers.size].copy_from(@registers)
  all
}

const names = names_of(["status", "next", "registers"])

// A reader gives up on a longer list before it finds room for it.
type SavedRegisters = List<u64> where it.size <= 256

spec fn row(core: SavedCore) -> List<u8> {
  written(core.status) + written(core.next) + written<SavedRegisters>(core.registers)
}

spec fn rows(cores: [SavedCore]) -> List<u8> { cores.flat_map(core => row(core)) }

// What a checkpoint has for these cores.
pub spec fn table_of(cores: [SavedCore]) -> List<u8> {
  opaque
  table_start(cores.size, names) + rows(cores)
}

pub fn put_cores(edit out: List<u8>, cores: [SavedCore]) {
  claim out == old out + table_of(cores)

  put_table_start(edit out, cores.size, names)
  for core in cores {
    encode_to(core.status, edit out)
    encode_to(core.next, edit out)
    encode_to<SavedRegisters>(core.registers, edit out)
  }
}

fn read_core(edit reader: Reader, is_record: Bool) -> SavedCore? {
  claim every core: SavedCore {
    if not is_record and (old reader).rest.starts_with(row(core)) {
      result == core and reader.has_read(row(core), old reader)
    }
  }

  if is_record and not reader.record_start(names) { return none }
  SavedCore {
    status: try reader.value<Status>(),
    next: try reader.value<u64>(),
    registers: try reader.value<SavedRegisters>(),
  }
}

// Checks every core, but keeps none unless there are as many as the host expects.
pub fn read_cores(edit reader: Reader, expected: Size) -> List<SavedCore>? {
  claim every cores: [SavedCore] {
    if (old reader).rest.starts_with(table_of(cores)) and cores.size == expected {
      result == cores and reader.has_read(table_of(cores), old reader)
    }
  }

  Table { count, has_records } = try reader.table_start(names)
  var kept = List<SavedCore>()
  for done in 0..count {
    invariant every cores: [SavedCore] {
      if (old reader).rest.starts_with(table_of(cores)) and cores.size == expected {
        kept == cores[..done]
          and reader.rest == rows(cores[done..]) + (old reader).rest[table_of(cores).size..]
      }
    }

    core = try read_core(edit reader, has_records)
    if count == expected { kept.push(core) }
  }

  kept
}
