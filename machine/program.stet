// All that a machine works out from its program's bytes.

import sha256 { sha256, sha256_of }

import ../instruction { Instruction, InvalidProgram, decode, spells }
import ./rules { is_named, reads_clock }
import ./step { Step, are_steps_for, steps_for }

// A program that has only been read. That's enough to tell whether it could have left the cores and
// the clock that a checkpoint has, so one can be refused before the slower work of making a
// Program.
pub type Decoded {
  pub readonly bytes: [u8],
  pub readonly instructions: List<Instruction>,
  pub readonly named_registers: List<u8>,
  pub readonly uses_clock: Bool,
}
  claim spells(@bytes, @instructions) and are_named(@named_registers, @instructions)
  claim @uses_clock == reads_clock(@instructions)

pub fn Decoded.new(bytes: [u8]) -> Decoded fails InvalidProgram {
  claim fails == (decode(bytes) fails)
  claim if succeeds {
    result.bytes == bytes and result.instructions == decode(bytes)
  }

  instructions = decode(bytes)
  Decoded {
    bytes,
    named_registers: named_registers(instructions),
    uses_clock: instructions.any(found => found.operation is :clock),
    instructions,
  }
}

// A core can only change the registers in `named_registers`.
pub type Program {
  pub readonly bytes: List<u8>,
  pub readonly hash: [u8; 32],
  pub readonly steps: List<Step>,
  pub readonly named_registers: List<u8>,
  pub readonly uses_clock: Bool,
  pub readonly instructions: ProofOnly<List<Instruction>>,
}
  claim spells(@bytes, @instructions) and are_named(@named_registers, @instructions)
  claim @uses_clock == reads_clock(@instructions)
  claim @hash == sha256_of(@bytes) and are_steps_for(@steps, @instructions)

pub fn Program.new(take decoded: Decoded) -> Program {
  claim result.bytes == old decoded.bytes and result.instructions == old decoded.instructions

  Decoded { bytes, instructions, named_registers, uses_clock } = take decoded
  Program {
    bytes,
    hash: sha256(bytes),
    steps: steps_for(instructions),
    named_registers,
    uses_clock,
    instructions: proof_only(instructions),
  }
}

spec fn are_named(numbers: [u8], program: [Instruction]) -> Bool {
  every number in 0..256 { numbers.has(u8(number)) == is_named(program, number) }
}

fn named_registers(program: [Instruction]) -> List<u8> {
  claim are_named(result, program)

  var is_listed = [false; 256], numbers = List<u8>()
  for named in program {
    if not is_listed[named.a] { numbers.push(named.a) }
    is_listed[named.a] = true
  }

  numbers
}
