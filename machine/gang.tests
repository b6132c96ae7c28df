import ../assembler { assemble }
import ../instruction { decode }
import ./step { register, steps_for }

// Runs core 2 of 5 for one round, on 20 bytes of memory that hold 0x80, 0x81 and so on.
fn core_after(source: Str, allowance: Size = 100) -> Gang {
  program = steps_for(decode(assemble(source)))
  memory = List.filled_by(64, i => u8(0x80 + i))
  var core = Gang(2, 1)
  core.run(Shared { program, memory, memory_size: 20, core_count: 5, clock: 77 }, allowance)
  core
}

// Returns r1 as a signed number, after running `source` with x in r2 and y in r3.
fn computed(source: Str, x: i32, y: i32) -> Int {
  Int.wrap(core_after("set r2, {x}\nset r3, {y}\n{source}\nhalt").register(0, register(1)))
}

test computed {
  "set r1, -5", 0, 0                          => -5
  "set r1, -1\nsethi r1, 2", 0, 0             => 0x2_ffff_ffff
  "core r1", 0, 0                             => 2
  "cores r1", 0, 0                            => 5
  "clock r1", 0, 0                            => 77
  "add r1, r2, r3", -1, 3                     => 2
  "sub r1, r2, r3", 1, 3                      => -2
  "mul r1, r2, r3", -4, -5                    => 20
  "divu r1, r2, r3", -1, 2                    => 0x7fff_ffff_ffff_ffff
  "remu r1, r2, r3", -1, 10                   => 5
  "and r1, r2, r3", 12, 10                    => 8
  "or r1, r2, r3", 12, 10                     => 14
  "xor r1, r2, r3", 12, 10                    => 6
  "shl r1, r2, r3", -3, 66                    => -12
  "shr r1, r2, r3", -1, -4                    => 15
  "sar r1, r2, r3", -9, 65                    => -5
  "addi r1, r2, -7", 3, 0                     => -4
  "muli r1, r2, -7", 3, 0                     => -21
  "andi r1, r2, -8", -3, 0                    => -8
  "ori r1, r2, 10", 12, 0                     => 14
  "xori r1, r2, -1", 12, 0                    => -13
  "shli r1, r2, 96", 1, 0                     => 0x1_0000_0000
  "shri r1, r2, 63", -1, 0                    => 1
  "sari r1, r2, 63", -9, 0                    => -1
  "ld8 r1, [r2 - 1]", 20, 0                   => 0x93
  "ld16 r1, [r2 + 2]", 16, 0                  => 0x9392
  "ld32 r1, [r2 + 17]", -1, 0                 => 0x9392_9190
  "st8 r3, [r2 + 7]\nld64 r1, [r2]", 8, 0x101 => 0x018e_8d8c_8b8a_8988
  "st16 r3, [r2]\nld32 r1, [r2]", 0, -1       => 0x8382_ffff
  "st32 r3, [r2 + 4]\nld64 r1, [r2]", 0, 7    => 0x7_8382_8180
  "st64 r3, [r2]\nld64 r1, [r2]", 0, -2       => -2
  "jmp over\nset r1, 1\nover:", 0, 0          => 0
  "call r9, f\naddi r1, r1, 1\nhalt\nf: set r1, 6\njr r9", 0, 0 => 7
}

// Says whether the branch is taken for each of the pairs (1, 1), (1, 2) and (-1, 2).
fn taken(mnemonic: Str) -> List<Bool> {
  pairs: List<(i32, i32)> = [(1, 1), (1, 2), (-1, 2)]
  pairs.map(((x, y)) => computed("{mnemonic} r2, r3, over\nset r1, 1\nover:", x, y) == 0)
}

test taken {
  "beq"  => [true, false, false]
  "bne"  => [false, true, true]
  "blt"  => [false, true, true]
  "bge"  => [true, false, false]
  "bltu" => [false, true, false]
  "bgeu" => [true, false, true]
}

fn ending(source: Str) -> Text {
  match core_after(source).statuses[0] {
    :running => "running"
    :halted => "halted"
    :faulted(fault) => "{fault}"
  }
}

test ending {
  "halt"                     => "halted"
  "jmp 0"                    => "running"
  ""                         => "instruction 0 is outside the program"
  "core r1"                  => "instruction 1 is outside the program"
  "jmp -1"                   => "instruction 18446744073709551615 is outside the program"
  "core r1\ndivu r1, r1, r0" => "instruction 1 divides by zero"
  "remu r1, r1, r0"          => "instruction 0 divides by zero"
  "ld8 r1, [r0 + 20]"        => "instruction 0 reaches outside memory at address 20"
  "st64 r1, [r0 + 16]"       => "instruction 0 reaches outside memory at address 16"
  "ld64 r1, [r0 - 8]"        => "instruction 0 reaches outside memory at address 18446744073709551608"
  "st16 r1, [r0 + 1]"        => "instruction 0 uses the misaligned address 1"
  "ld32 r1, [r0 + 2]"        => "instruction 0 uses the misaligned address 2"
}

test "a core runs exactly its allowance" {
  allowance = each(0..10)
  expect core_after("addi r1, r1, 1\n".repeat(20), allowance).register(0, register(1))
    == u64(allowance)
}
