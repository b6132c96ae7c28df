import codec
import lockstep { Config, Machine }

import ./samples { adder, machine_for, usual }

test "a digest doesn't depend on how its state came about" {
  var machine = machine_for()
  machine.write(0, [5])
  expect machine.digest() != machine_for().digest()
  machine.write(0, [0])
  expect machine.digest() == machine_for().digest()
}

test "a digest counts the rounds" {
  var machine = machine_for("jmp 0")
  _ = machine.run(1)
  first = machine.digest()
  _ = machine.run(1)
  expect machine.digest() != first
}

// Runs one round with this first byte, and then clears it.
fn after_reading(source: Str, byte: u8) -> Machine {
  var machine = machine_for(source)
  machine.write(0, [byte])
  _ = machine.run(1)
  machine.write(0, [0])
  machine
}

test "a digest has the registers" {
  (a, b) = (after_reading("ld8 r1, [r0] / halt", 1), after_reading("ld8 r1, [r0] / halt", 2))
  expect not a.is_running() and not b.is_running()
  expect a.memory() == b.memory() and a.digest() != b.digest()
}

test "a digest has each core's next instruction" {
  source = "ld8 r1, [r0] / bne r1, r0, 3 / fence / set r1, 0 / fence"
  (a, b) = (after_reading(source, 0), after_reading(source, 1))
  expect a.registers(0) == b.registers(0) and a.status(0) == b.status(0)
  expect a.digest() != b.digest()
}

// Each way leaves the registers at zero, and instruction 3 next.
test "a digest has each core's status" {
  source =
    "jmp 4 / fence / halt / divu r1, r0, r0 / ld8 r1, [r0] / beq r1, r0, 2 / set r1, 0 / jmp 3"
  (a, b) = (after_reading(source, 0), after_reading(source, 1))
  expect a.registers(0) == b.registers(0) and a.status(0) is :halted and b.status(0) is :faulted(_)
  expect a.digest() != b.digest()
}

// The first round takes one tick more if the byte isn't zero, and leaves no other trace of it.
test "a digest has the clock, just if the program can read it" {
  mnemonic = each("clock", "cores")
  source = "ld8 r1, [r0] / beq r1, r0, 3 / set r1, 0 / fence / {mnemonic} r2 / halt"
  (a, b) = (after_reading(source, 0), after_reading(source, 1))
  expect a.registers(0) == b.registers(0) and a.memory() == b.memory()
  expect (a.digest() != b.digest()) == (mnemonic == "clock")
}

test "a digest has the program, the configuration and every byte of memory" {
  var digests = [
    machine_for(),
    machine_for("{adder} / halt"),
    machine_for(adder, Config { ..usual, cores: 3 }),
    machine_for(adder, Config { ..usual, memory_size: 31 }),
    machine_for(adder, Config { ..usual, allowance: 99 }),
  ].map(machine => machine.digest())

  for address in 0..31 {
    var machine = machine_for(adder, Config { ..usual, memory_size: 31 })
    machine.write(address, [1])
    digests.push(machine.digest())
  }

  expect Set.of(digests).size == 5 + 31
}

// The digest was worked out apart from this package, from the layout in digest.stet.
test "a digest is the same on every host and in every release" {
  var machine = machine_for()
  machine.write(0, [5])
  _ = machine.run(1)
  expect codec.hex(machine.digest())
    == "af76b6fba9cf46d5ab19e2e8f792467864ca89fbcdbe5b413d4a703e7f42c3b3"
}

// So was this one.
test "a digest with a clock is the same on every host and in every release" {
  var machine = machine_for("clock r1 / addi r2, r2, 1 / jmp 0", Config { ..usual, allowance: 3 })
  _ = machine.run(4)
  expect codec.hex(machine.digest())
    == "83ff725f2ab842a53f27601290f55ab60aef89d94fd735ac579702c0fc5db6d0"
}
