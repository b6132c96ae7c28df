// The instruction set, and its encoding as program bytes.
//
// Every instruction takes eight bytes:
//
//   1 byte   the operation's code
//   3 bytes  the registers a, b and c. A core has 256, so any byte names one
//   4 bytes  the signed number n, lowest byte first
//
// An operation ignores the fields that it has no use for.

pub module

must not panic

pub const encoded_size = 8

// The operands of an operation, in the order that assembly text gives them.
pub table Form | operands: Str {
  bare         | ""
  a            | "a"
  a_n          | "a, n"
  a_b_c        | "a, b, c"
  a_b_n        | "a, b, n"
  a_address    | "a, [b + n]"
  a_c_address  | "a, c, [b + n]"
  n            | "n"
}

// README.md says what each operation does. Saved programs depend on these codes.
pub table Operation    | code: u8 | mnemonic: Str | form: Form {
  halt                 | 0x00     | "halt"        | :bare
  set                  | 0x01     | "set"         | :a_n
  set_high             | 0x02     | "sethi"       | :a_n
  core_id              | 0x03     | "core"        | :a
  core_count           | 0x04     | "cores"       | :a
  clock                | 0x05     | "clock"       | :a
  add                  | 0x10     | "add"         | :a_b_c
  subtract             | 0x11     | "sub"         | :a_b_c
  multiply             | 0x12     | "mul"         | :a_b_c
  divide               | 0x13     | "divu"        | :a_b_c
  remainder            | 0x14     | "remu"        | :a_b_c
  bit_and              | 0x15     | "and"         | :a_b_c
  bit_or               | 0x16     | "or"          | :a_b_c
  bit_xor              | 0x17     | "xor"         | :a_b_c
  shift_left           | 0x18     | "shl"         | :a_b_c
  shift_right          | 0x19     | "shr"         | :a_b_c
  shift_right_signed   | 0x1a     | "sar"         | :a_b_c
  add_n                | 0x20     | "addi"        | :a_b_n
  multiply_n           | 0x22     | "muli"        | :a_b_n
  bit_and_n            | 0x25     | "andi"        | :a_b_n
  bit_or_n             | 0x26     | "ori"         | :a_b_n
  bit_xor_n            | 0x27     | "xori"        | :a_b_n
  shift_left_n         | 0x28     | "shli"        | :a_b_n
  shift_right_n        | 0x29     | "shri"        | :a_b_n
  shift_right_signed_n | 0x2a     | "sari"        | :a_b_n
  load8                | 0x30     | "ld8"         | :a_address
  load16               | 0x31     | "ld16"        | :a_address
  load32               | 0x32     | "ld32"        | :a_address
  load64               | 0x33     | "ld64"        | :a_address
  store8               | 0x38     | "st8"         | :a_address
  store16              | 0x39     | "st16"        | :a_address
  store32              | 0x3a     | "st32"        | :a_address
  store64              | 0x3b     | "st64"        | :a_address
  jump                 | 0x40     | "jmp"         | :n
  call                 | 0x41     | "call"        | :a_n
  jump_register        | 0x42     | "jr"          | :a
  if_equal             | 0x48     | "beq"         | :a_b_n
  if_not_equal         | 0x49     | "bne"         | :a_b_n
  if_less_signed       | 0x4a     | "blt"         | :a_b_n
  if_at_least_signed   | 0x4b     | "bge"         | :a_b_n
  if_less              | 0x4c     | "bltu"        | :a_b_n
  if_at_least          | 0x4d     | "bgeu"        | :a_b_n
  fence                | 0x50     | "fence"       | :bare
  swap                 | 0x51     | "swap"        | :a_c_address
  fetch_add            | 0x52     | "xadd"        | :a_c_address
  compare_swap         | 0x53     | "cas"         | :a_c_address
}

pub data Instruction { operation: Operation, a: u8 = 0, b: u8 = 0, c: u8 = 0, n: i32 = 0 }

// Each case has the offset in the program's bytes of the instruction that's wrong.
pub type InvalidProgram = truncated(Size) | unknown_operation(Size)

InvalidProgram is Shown {
  fn text(self) -> Text {
    match self {
      :truncated(offset) => "the instruction at byte {offset} is incomplete"
      :unknown_operation(offset) => "the instruction at byte {offset} has an unknown operation"
    }
  }
}

pub fn encode(program: [Instruction]) -> List<u8> {
  claim spells(result, program)

  var bytes = List<u8>()
  for instruction in program { bytes.put_le64(to_word(instruction)) }
  bytes
}

pub fn decode(bytes: [u8]) -> List<Instruction> fails InvalidProgram {
  claim if succeeds { spells(bytes, result) }

  // It refuses only bytes that are cut short or have an unknown operation.
  claim succeeds
    == (bytes.size % encoded_size == 0 and every i in 0..bytes.size / encoded_size {
      from_word(bytes.load_le64(i * encoded_size)) is not none
    })

  var program = List<Instruction>()
  for offset in 0..bytes.size by encoded_size {
    word = bytes.le64(offset) else fail :truncated(offset)
    program.push(from_word(word) else fail :unknown_operation(offset))
  }

  program
}

// Whether each eight bytes are the next instruction, with none left over.
internal spec fn spells(bytes: [u8], program: [Instruction]) -> Bool {
  bytes.size == program.size * encoded_size
    and every i in 0..program.size { from_word(bytes.load_le64(i * encoded_size)) == program[i] }
}

pub proof fn decodes_to_itself(program: [Instruction]) { claim decode(encode(program)) == program }

fn to_word(instruction: Instruction) -> u64 {
  claim from_word(result) == instruction

  Instruction { operation, a, b, c, n } = instruction
  u64(operation.code) | (u64(a) << 8) | (u64(b) << 16) | (u64(c) << 24) | (u64(u32.wrap(n)) << 32)
}

fn from_word(word: u64) -> Instruction? {
  Instruction {
    operation: try Operation.all.first_where(operation => operation.code == u8.wrap(word)),
    a: u8.wrap(word >> 8),
    b: u8.wrap(word >> 16),
    c: u8.wrap(word >> 24),
    n: i32.wrap(word >> 32),
  }
}
