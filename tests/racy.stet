// Makes random programs whose cores race. Purely random bytes would fault almost at once.

import random
import lockstep/instruction { Instruction, Operation, encode }

// r1 to r5 hold data and r6 an address. A call leaves its return address in r7.
pub fn racy_program(edit rng: random.Rng, memory_size: Size, synchronizes: Bool) -> List<u8> {
  require memory_size >= 8

  var program: List<Instruction> = [
    Instruction { operation: :core_id, a: 1 },
    Instruction { operation: :multiply_n, a: 2, b: 1, n: -0x61c8_8647 },
    Instruction { operation: :add_n, a: 8, b: 1, n: 1 },
    Instruction { operation: :set, a: 9, n: i32(memory_size / 8) },
  ]

  // A jump lands only at the start of a piece, so that an address is set before it's used.
  var starts = List<Int>()
  for _ in 0..10 + rng.below(50) {
    starts.push(program.size)
    program.append(random_piece(edit rng, synchronizes))
  }

  starts.push(program.size)
  for at, edit step in program {
    if step.operation.code is 0x40..=0x4f {
      ahead = starts.filter(start => start > at)
      step.n =
        i32(pick(edit rng, if rng.below(20) == 0 { starts[..] } else { ahead.first_items(3) }))
    }
  }

  ending: Operation = if rng.below(5) == 0 { :halt } else { :jump }
  program.push(Instruction { operation: ending, n: i32(starts[0]) })
  encode(program)
}

fn random_piece(edit rng: random.Rng, synchronizes: Bool) -> List<Instruction> {
  accesses = Operation.all.filter(known => known.form is :a_address)
  operation = pick(edit rng, if rng.below(3) == 0 { accesses[..] } else { Operation.all[..] })
  (a, b, c) = (u8(1 + rng.below(5)), u8(rng.below(9)), u8(rng.below(9)))
  n = i32.wrap(if rng.below(2) == 0 { rng.below(1 << 32) } else { rng.below(70) - 3 })
  chosen = Instruction { operation, a, b, c, n }

  // A few are left as they came, to halt or fault.
  if rng.below(80) == 0 { return [chosen] }
  match operation {
    :halt | :jump_register => []
    :fence | :swap | :fetch_add | :compare_swap if not synchronizes => []
    :call => [Instruction { ..chosen, a: 7 }]
    :divide | :remainder => [Instruction { ..chosen, c: 9 }]
    _ if operation.form is :a_address | :a_c_address => {
      width = if operation.form is :a_address { 1 << Int(operation.code % 4) } else { 8 }
      [
        Instruction { operation: :add_n, a: 8, b: 8, n: i32(rng.below(3)) },
        Instruction { operation: :remainder, a: 6, b: if rng.below(2) == 0 { 8 } else { b }, c: 9 },
        Instruction { operation: :shift_left_n, a: 6, b: 6, n: 3 },
        Instruction { ..chosen, b: 6, n: i32(rng.below(8 / width) * width) },
      ]
    }
    else => [chosen]
  }
}

pub fn pick<T: Plain>(edit rng: random.Rng, choices: [T]) -> T { choices[rng.below(choices.size)] }
