// Instructions in the form that's quickest to run.

part proofs/steps

import ../instruction { Instruction, Operation }
import ./row { Lane, Lanes, Row, has_lane, lane_count }
import ./rules { Core, Effect, World, access, calculation, is_taken, with_result }

// A gang's registers, with a row for each.
pub type Registers = [u64; 256 * lane_count]

// Where a register's row starts.
pub type Register = u16 where it <= 255 * lane_count and it % lane_count == 0

pub inline fn register(number: u8) -> Register { u16(number) * lane_count }

pub inline fn read_row(registers: Registers, at: Register, edit row: Row) {
  claim every lane in 0..lane_count { row[lane] == registers[Int(at) + lane] }

  for lane in 0..lane_count { row[lane] = registers[Int(at) + lane] }
}

pub inline fn write_row(edit registers: Registers, at: Register, lanes: Lanes, row: Row) {
  claim has_row(registers, old registers, at, lanes, row)

  for lane in 0..lane_count {
    (before, after) = (registers[Int(at) + lane], row[lane])
    registers[Int(at) + lane] = if has_lane(lanes, lane) { after } else { before }
  }
}

pub fn copy_column(edit registers: Registers, lane: Lane, from: Registers, from_lane: Lane) {
  claim every other in 0..lane_count {
    column(registers, other)
      == if other == lane { column(from, from_lane) } else { column(old registers, other) }
  }

  for number in 0..256 {
    invariant every n in 0..256 {
      every other in 0..lane_count {
        registers[n * lane_count + other]
          == if other == lane and n < number {
            from[n * lane_count + from_lane]
          } else {
            (old registers)[n * lane_count + other]
          }
      }
    }

    registers[number * lane_count + lane] = from[number * lane_count + from_lane]
  }
}

pub fn set_column(edit registers: Registers, lane: Lane, values: [u64; 256]) {
  claim column(registers, lane) == values
  claim every other in 0..lane_count {
    other == lane or column(registers, other) == column(old registers, other)
  }

  for number in 0..256 { registers[number * lane_count + lane] = values[number] }
}

// The fields are an Instruction's, except that the first operand is always b, and a branch's second
// is c. `chains` says that b is the result of the step before, so it needn't be read again.
pub data Step { operation: Operation, chains: Bool, a: Register, b: Register, c: Register, n: u64 }

pub fn steps_for(program: [Instruction]) -> List<Step> {
  claim are_steps_for(result, program)

  var steps = List<Step>(), last_result: u8? = none
  steps.reserve_exact(program.size)
  for done, instruction in program {
    invariant are_steps_for(steps, program[..done])
    invariant if last_result is some(number) {
      done > 0 and steps[done - 1].has_result() and steps[done - 1].a == register(number)
    }

    Instruction { operation, a, n, .. } = instruction
    (b, c) = operands(instruction, last_result)
    chains = last_result == b
    steps.push(Step {
      operation,
      chains,
      a: register(a),
      b: register(b),
      c: register(c),
      n: u64.wrap(n),
    })

    prove steps[done].stands_for(instruction)
    last_result = if has_result(operation) { a } else { none }
  }

  // A jump may come from anywhere.
  for instruction in program {
    if has_target(instruction.operation) and edit steps.get(instruction.n) is some(target) {
      target.chains = false
    }
  }

  steps
}

// Puts the last result first, where the order doesn't matter.
fn operands(instruction: Instruction, last_result: u8?) -> (u8, u8) {
  Instruction { operation, a, b, c, .. } = instruction
  match operation {
    :add | :multiply | :bit_and | :bit_or | :bit_xor if last_result == c => (c, b)
    :if_equal | :if_not_equal if last_result == b => (b, a)
    :set_high | :jump_register => (a, c)
    _ if has_target(operation) => (a, b)
    else => (b, c)
  }
}

// Whether it sets a and goes on to the next instruction, in the same round.
fn has_result(operation: Operation) -> Bool {
  match operation {
    :set | :set_high | :core_id | :core_count | :clock => true
    :load8 | :load16 | :load32 | :load64 => true
    :add | :subtract | :multiply | :divide | :remainder | :bit_and | :bit_or | :bit_xor
      | :shift_left | :shift_right | :shift_right_signed => true
    :add_n | :multiply_n | :bit_and_n | :bit_or_n | :bit_xor_n | :shift_left_n | :shift_right_n
      | :shift_right_signed_n => true
    else => false
  }
}

// Whether its n is an instruction that it may go to.
fn has_target(operation: Operation) -> Bool {
  operation is :jump | :call | :if_equal | :if_not_equal | :if_less_signed | :if_at_least_signed
    | :if_less | :if_at_least
}
