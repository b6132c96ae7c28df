// Makes random programs that are shaped like a compiler's, with nested branches, loops and calls.
// Their cores keep parting and meeting again, and write mostly to memory of their own.

import lockstep { Count }
import random
import lockstep/assembler { assemble }

import ./racy { pick }

// Memory starts with a table that all cores share, and then has a scratch space for each.
const table_size = 1024
const scratch_size = 256
const functions = 2

pub fn structured_memory_size(cores: Count) -> Size { table_size + cores * scratch_size }

// r1 to r5 hold data, r6 is a temporary and r7 has the address of the core's scratch space. A loop
// counts in r10 and up, and a call leaves its return address in r20 and up.
pub fn structured_program(edit rng: random.Rng) -> List<u8> {
  var writer = Writer { races: rng.below(2) == 0, synchronizes: rng.below(3) > 0 }
  writer.source = """
    core r1
    muli r7, r1, {scratch_size}
    addi r7, r7, {table_size}
    muli r2, r1, -0x61c88647
    again: muli r2, r2, 0x01000193
    shri r3, r2, 20
    addi r2, r2, 77

    """

  for _ in 0..3 { writer.block(edit rng, 0) }
  writer.line(if rng.below(4) == 0 { "halt" } else { "jmp again" })
  for function in 0..functions {
    writer.line("function{function}:")
    writer.block(edit rng, 3 + function)
    writer.line("jr r{20 + function}")
  }

  assemble(writer.source)
}

type Writer { races: Bool, synchronizes: Bool, source: Text = "", labels: Int = 0 }

fn Writer.line(edit self, text: Str) { @source.add("{text}\n") }

// allow(may-not-terminate): each nested block is deeper, and none nests beyond a depth of 4.
fn Writer.block(edit self, edit rng: random.Rng, depth: Size) {
  for _ in 0..1 + rng.below(5) {
    if depth < 4 and rng.below(3 + depth) == 0 {
      @control(edit rng, depth)
    } else {
      @statement(edit rng)
    }
  }
}

fn Writer.control(edit self, edit rng: random.Rng, depth: Size) {
  @labels += 1
  (middle, end, counter) = ("middle{@labels}", "end{@labels}", "r{10 + depth}")
  match rng.below(5) {
    0 => {
      @branch(edit rng, end)
      @block(edit rng, depth + 1)
    }
    1 => {
      @branch(edit rng, middle)
      @block(edit rng, depth + 1)
      @line("jmp {end}\n{middle}:")
      @block(edit rng, depth + 1)
    }
    2 | 3 => {
      @line("andi {counter}, {any_data(edit rng)}, {pick(edit rng, [0, 3, 7])}\n{middle}:")
      @block(edit rng, depth + 1)
      if rng.below(3) == 0 { @branch(edit rng, any_word(edit rng, "{end} again")) }
      @line("addi {counter}, {counter}, -1\nbge {counter}, r0, {middle}")
    }
    else => {
      function = if depth == 3 { 1 } else { rng.below(functions) }
      @line("call r{20 + function}, function{function}")
    }
  }

  @line("{end}:")
}

fn Writer.branch(edit self, edit rng: random.Rng, target: Str) {
  @line("andi r6, {any_data(edit rng)}, {pick(edit rng, [1, 3, 31])}")
  mnemonic = any_word(edit rng, "beq bne blt bge bltu bgeu")
  @line("{mnemonic} r6, {any_word(edit rng, "r0 r0 r3")}, {target}")
}

fn Writer.statement(edit self, edit rng: random.Rng) {
  (a, b, c) = (any_data(edit rng), any_data(edit rng), any_data(edit rng))
  width = 1 << rng.below(4)
  in_table = "andi r6, {b}, {table_size - width}"
  in_scratch = "andi r6, {b}, {pick(edit rng, [16, scratch_size]) - width}\nadd r6, r6, r7"
  @line(match rng.below(100) {
    0..=14 => "{in_scratch}\nst{width * 8} {a}, [r6]"
    15..=22 => "{in_scratch}\nld{width * 8} {a}, [r6]"
    23..=32 => "{in_table}\nld{width * 8} {a}, [r6]"
    33..=40 if @races => "{in_table}\nst{width * 8} {a}, [r6]"
    41..=46 if @synchronizes =>
      "andi r6, {b}, 24\n{any_word(edit rng, "swap xadd cas")} {a}, {c}, [r6]"
    47 if @synchronizes => "fence"

    // Each of these faults in a few cores, and lets the others go on.
    48 => "andi r6, {b}, 63\n{any_word(edit rng, "divu remu")} {a}, {c}, r6"
    49 => "andi r6, {b}, 63\n{any_word(edit rng, "ld8 st8")} {a}, [r6 - 1]"
    50 => "clock {a}"
    51..=74 => "{any_word(edit rng, "add sub mul xor or shr sar")} {a}, {b}, {c}"
    else => "{any_word(edit rng, "addi muli xori shri")} {a}, {b}, {rng.below(999) - 9}"
  })
}

fn any_data(edit rng: random.Rng) -> Text { "r{1 + rng.below(5)}" }

fn any_word(edit rng: random.Rng, choices: Str) -> Text {
  words = choices.words().list()
  words[rng.below(words.size)]
}
