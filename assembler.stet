// Turns assembly text into program bytes.
//
//           set   r1, 10          ; A comment runs to the end of its line.
//   again:  st8   r1, [r1 + 0x40]
//           addi  r1, r1, -1
//           bne   r1, r0, again
//
// A label stands for the index of the next instruction, and can be used in place of any number.
// It can't look like a register.

pub module

must only panic explicitly

import ./instruction { Instruction, Operation, encode }

// Lines are counted from 1.
pub data InvalidAssembly { line: Int, problem: Problem }

pub type Problem =
  | unknown_operation(Text)
  | wrong_operands(Operation)
  | not_a_register(Text)
  | not_a_number(Text)
  | not_an_address(Text)
  | invalid_label(Text)
  | repeated_label(Text)
  | unknown_label(Text)

InvalidAssembly is Shown {
  fn text(self) -> Text {
    message = match @problem {
      :unknown_operation(word) => "there's no operation named '{word}'"
      :wrong_operands(operation) =>
        "expected '{"{operation.mnemonic} {operation.form.operands}".trim()}'"
      :not_a_register(word) => "'{word}' isn't a register from r0 to r255"
      :not_a_number(word) => "'{word}' isn't a signed 32-bit number"
      :not_an_address(word) => "'{word}' isn't an address such as [r1 + 8]"
      :invalid_label(word) => "'{word}' can't be a label"
      :repeated_label(word) => "the label '{word}' is already defined"
      :unknown_label(word) => "the label '{word}' isn't defined"
    }

    "line {@line}: {message}"
  }
}

type Labels = Map<Text, Size>

pub fn assemble(source: Str) -> List<u8> fails InvalidAssembly {
  // `lines` doesn't end a line at a lone carriage return, but an editor does.
  with_line_feeds = source.replace("\r\n", "\n").replace("\r", "\n")

  // A jump may name a later label, so all the labels are collected first.
  var labels = Labels(), statements = List<(Int, Str)>()
  for index, text in with_line_feeds.lines() {
    line = index + 1
    (code, _) = text.cut(';')
    (before_colon, after_colon) = code.cut(':')
    if after_colon is not none {
      label = before_colon.trim()
      if not is_label(label) {
        fail InvalidAssembly { line, problem: :invalid_label(label) }
      }

      if labels.has(label) {
        fail InvalidAssembly { line, problem: :repeated_label(label) }
      }

      labels[label] = statements.size
    }

    statement = (after_colon else code).trim()
    if not statement.is_empty() { statements.push((line, statement)) }
  }

  encode(statements.map(((line, statement)) => {
    parse_instruction(statement, labels) catch problem { fail InvalidAssembly { line, problem } }
  }))
}

fn parse_instruction(statement: Str, labels: Labels) -> Instruction fails Problem {
  (mnemonic, rest) = statement.cut_in(ascii_set(" \t"))
  operation = Operation.all.first_where(known => known.mnemonic == mnemonic)
    else fail :unknown_operation(mnemonic)

  operands = rest.map(text => text.split(',').map(operand => operand.trim())) else []
  match (operation.form, operands[..]) {
    (:bare, []) => Instruction { operation }
    (:a, [a]) => Instruction { operation, a: parse_register(a) }
    (:n, [n]) => Instruction { operation, n: parse_number(n, labels) }
    (:a_n, [a, n]) => Instruction { operation, a: parse_register(a), n: parse_number(n, labels) }
    (:a_b_c, [a, b, c]) => Instruction {
      operation,
      a: parse_register(a),
      b: parse_register(b),
      c: parse_register(c),
    }
    (:a_b_n, [a, b, n]) => Instruction {
      operation,
      a: parse_register(a),
      b: parse_register(b),
      n: parse_number(n, labels),
    }
    (:a_address, [a, address]) => {
      (b, n) = parse_address(address, labels)
      Instruction { operation, a: parse_register(a), b, n }
    }
    (:a_c_address, [a, c, address]) => {
      (b, n) = parse_address(address, labels)
      Instruction { operation, a: parse_register(a), b, c: parse_register(c), n }
    }
    else => fail :wrong_operands(operation)
  }
}

fn parse_register(text: Str) -> u8 fails Problem {
  digits = text.strip_prefix("r") else fail :not_a_register(text)
  number = digits.parse_digits(10) else fail :not_a_register(text)
  u8.of(number) else fail :not_a_register(text)
}

// Reads a label, or a decimal or hexadecimal number that may be negative.
fn parse_number(text: Str, labels: Labels) -> i32 fails Problem {
  // No word can be read both ways, whatever labels there are, even after a minus sign.
  claim if succeeds { parse_register(text) fails }
  claim if succeeds and text.strip_prefix("-") is some(word) { parse_register(word.trim()) fails }

  unsigned = text.trim_prefix("-").trim()
  magnitude = if is_label(unsigned) {
    labels.get(unsigned) else fail :unknown_label(unsigned)
  } else if unsigned.strip_prefix("0x") is some(digits) {
    digits.parse_digits(16) else fail :not_a_number(text)
  } else {
    unsigned.parse_digits(10) else fail :not_a_number(text)
  }

  i32.of(if text.starts_with("-") { -magnitude } else { magnitude }) else fail :not_a_number(text)
}

// Reads "[r1]", "[r1 + 8]" or "[r1 - 8]", and returns the register and the offset.
fn parse_address(text: Str, labels: Labels) -> (u8, i32) fails Problem {
  opened = text.strip_prefix("[") else fail :not_an_address(text)
  inside = opened.strip_suffix("]") else fail :not_an_address(text)
  if inside.cut('+') is (base, some(offset)) {
    (parse_register(base.trim()), parse_number(offset.trim(), labels))
  } else if inside.cut('-') is (base, some(offset)) {
    (parse_register(base.trim()), parse_number("-{offset.trim()}", labels))
  } else {
    (parse_register(inside.trim()), 0)
  }
}

fn is_label(text: Str) -> Bool {
  text.bytes is [first, ..]
    and not first.is_digit()
    and text.bytes.all(byte => byte.is_letter() or byte.is_digit() or byte == '_')
    and not looks_like_register(text)
}

// There needn't be such a register, so this is true of "r256" too.
fn looks_like_register(text: Str) -> Bool {
  digits = text.strip_prefix("r") else return false
  not digits.is_empty() and digits.bytes.all(byte => byte.is_digit())
}
