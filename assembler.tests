import ./instruction { decode }

test "labels, comments and each way to write a number or an address" {
  source = """
    ; A comment may hold a colon: like this.
    top:
      set r1, -0x80000000
      beq r1,r255,end  ; Forward.
      ld8\tr2, [r3]
      st16 r2, [ r3 - 2 ]
      st64 r2, [r3+0x7fffffff]

    end: jmp top
    """

  expect decode(assemble(source)) == [
    Instruction { operation: :set, a: 1, n: -2_147_483_648 },
    Instruction { operation: :if_equal, a: 1, b: 255, n: 5 },
    Instruction { operation: :load8, a: 2, b: 3 },
    Instruction { operation: :store16, a: 2, b: 3, n: -2 },
    Instruction { operation: :store64, a: 2, b: 3, n: 2_147_483_647 },
    Instruction { operation: :jump, n: 0 },
  ]
}

test "every operation can be written in the form that its error message gives" {
  operation = each(Operation.all)
  form = operation.form.operands
  operands = form.replace("a", "r1").replace("b", "r2").replace("c", "r3").replace("n", "4")
  expect decode(assemble("{operation.mnemonic} {operands}")) == [
    Instruction {
      operation,
      a: if form.has('a') { 1 } else { 0 },
      b: if form.has('b') { 2 } else { 0 },
      c: if form.has('c') { 3 } else { 0 },
      n: if form.has('n') { 4 } else { 0 },
    },
  ]
}

fn refusal(source: Str) -> Text {
  _ = assemble(source) catch error { return "{error}" }
  "accepted"
}

test refusal {
  "halt\n\nnop"        => "line 3: there's no operation named 'nop'"
  "add r1, r2"         => "line 1: expected 'add a, b, c'"
  "halt r1"            => "line 1: expected 'halt'"
  "core r256"          => "line 1: 'r256' isn't a register from r0 to r255"
  "core 1"             => "line 1: '1' isn't a register from r0 to r255"
  "clock"              => "line 1: expected 'clock a'"
  "clock 5"            => "line 1: '5' isn't a register from r0 to r255"
  "clock r1, r2"       => "line 1: expected 'clock a'"
  "set r1, 0x80000000" => "line 1: '0x80000000' isn't a signed 32-bit number"
  "set r1, --1"        => "line 1: '--1' isn't a signed 32-bit number"
  "set r1,"            => "line 1: '' isn't a signed 32-bit number"
  "ld8 r1, r2"         => "line 1: 'r2' isn't an address such as [r1 + 8]"
  "1st: halt"          => "line 1: '1st' can't be a label"
  "r256: halt"         => "line 1: 'r256' can't be a label"
  "r007: halt"         => "line 1: 'r007' can't be a label"
  "r: jmp r"           => "accepted"
  "r2d: jmp r2d"       => "accepted"
  "R2: jmp R2"         => "accepted"
  "retry: jmp retry"   => "accepted"
  "ld64 r1, [r3 + r2]" => "line 1: 'r2' isn't a signed 32-bit number"
  "a: halt\na: halt"   => "line 2: the label 'a' is already defined"
  "jmp nowhere"        => "line 1: the label 'nowhere' isn't defined"
  ""                   => "accepted"
}

test "a label can be named clock" {
  expect assemble("clock: clock r1\njmp clock") == assemble("clock r1\njmp 0")
}

test "a label can't pass for a register" {
  expect refusal("set r2, 500\nr2: addi r1, r1, r2\nhalt") == "line 2: 'r2' can't be a label"
  expect refusal("set r2, 500\naddi r1, r1, r2\nhalt")
    == "line 2: 'r2' isn't a signed 32-bit number"
}

test "a word can be a label or look like a register, but never both" {
  letters = each("r", "R", "rr", "_r", "retry")
  digits = each("", "0", "2", "9", "007", "255", "256", "9".repeat(30))
  ending = each("", "d", "_", "r2")
  use = each("jmp #", "set r1, #", "addi r1, r1, -#", "ld64 r1, [r3 + #]", "cas r1, r2, [r3 - #]")
  word = "{letters}{digits}{ending}"
  statement = use.replace("#", word)
  is_negated = use.has('-')
  if letters == "r" and digits != "" and ending == "" {
    number = if is_negated { "-{word}" } else { word }
    expect refusal(statement) == "line 1: '{number}' isn't a signed 32-bit number"
    expect refusal("{word}: halt") == "line 1: '{word}' can't be a label"
    expect refusal("{statement}\n{word}: halt") == "line 2: '{word}' can't be a label"
  } else {
    expect decode(assemble("{statement}\n{word}: halt"))[0].n == if is_negated { -1 } else { 1 }
    expect refusal("core {word}") == "line 1: '{word}' isn't a register from r0 to r255"
  }
}

test "a comment ends at a lone carriage return" {
  expect decode(assemble("set r1, 5 ; fee\raddi r1, r1, 2\nhalt")) == [
    Instruction { operation: :set, a: 1, n: 5 },
    Instruction { operation: :add_n, a: 1, b: 1, n: 2 },
    Instruction { operation: :halt },
  ]

  expect refusal("halt\rhalt\r\n\roops") == "line 4: there's no operation named 'oops'"
}

table Ending | bytes: Str {
  lf         | "\n"
  cr_lf      | "\r\n"
  cr         | "\r"
}

data Line { has_label: Bool, has_instruction: Bool, has_comment: Bool, ending: Ending }

test "every line counts once, and loses no instruction, however the lines end" (lines: List<Line>) {
  var source = "", expected = List<Instruction>()
  for index, line in lines {
    var text = if line.has_label { "at{index}:" } else { "" }
    if line.has_instruction {
      text.add("set r1, {if line.has_label { "at{index}" } else { "{expected.size}" }}")
      expected.push(Instruction { operation: :set, a: 1, n: i32(expected.size) })
    }

    if line.has_comment { text.add("; note: halt") }

    // With nothing between them, a CR and an LF would be one ending.
    if source.ends_with("\r") and text.is_empty() and line.ending is :lf { text.add(" ") }
    source.add("{text}{line.ending.bytes}")
  }

  expect decode(assemble(source)) == expected
  expect refusal("{source}oops") == "line {lines.size + 1}: there's no operation named 'oops'"
  expect refusal("{source}1st:") == "line {lines.size + 1}: '1st' can't be a label"
}

test "a byte order mark is skipped, however the lines end" {
  ending = each(Ending.all).bytes
  expect assemble("\u{feff}fence{ending}halt{ending}") == assemble("fence\nhalt")
}

test "no other character ends a line" {
  other = each("\u{b}", "\u{c}", "\u{85}", "\u{2028}", "\u{2029}")
  expect assemble("fence ; note{other}halt") == assemble("fence")
  expect refusal("fence ; note{other}\noops") == "line 2: there's no operation named 'oops'"
}
