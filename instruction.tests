test "the encoding, worked by hand" {
  program = [
    Instruction { operation: :add, a: 1, b: 2, c: 255 },
    Instruction { operation: :store16, a: 3, b: 4, n: -2 },
  ]

  bytes: List<u8> = [0x10, 1, 2, 255, 0, 0, 0, 0, 0x39, 3, 4, 0, 0xfe, 0xff, 0xff, 0xff]
  expect encode(program) == bytes
  expect decode(bytes) == program
}

test "decoding undoes encoding" (program: List<Instruction>) {
  expect decode(encode(program)) == program
}

test "a program that ends inside an instruction is refused" {
  expect decode(List.filled(each(9..16), u8(0))) fails :truncated(8)
}

test "an unknown operation is refused" {
  var bytes = List.filled(24, u8(0))
  bytes[16] = 0xff
  expect decode(bytes) fails :unknown_operation(16)
}

fn refusal(bytes: [u8]) -> Text {
  _ = decode(bytes) catch error { return "{error}" }
  "accepted"
}

expect refusal([0; 9]) == "the instruction at byte 8 is incomplete"
expect refusal([0xff; 8]) == "the instruction at byte 0 has an unknown operation"
