// Bytes that versions 1 and 2 wrote. Later releases have to read them, so never change them.

import codec
import lockstep { Config, Machine, Segment }

import ./samples { machine_for, usual }

const checkpoint = "4c53545043484b5001000000350100000000000031def077a49555c809885750"
  + "86f51d38454f5b4775e6bcaecb03832e632d7ae6bc1820186406585803010000"
  + "0000000020020100030000004202000000000000000000000000000040000000"
  + "ffffffff30030000200000003103000001000000130301000000000033030000"
  + "1800000052040003080000004000000008000000a202182fb5b5005001000000"
  + "00000000060900000000000008480203000000000000a603a4cd5ed1a3d2c0f6"
  + "fc0443000003c19726828e1abc22c099871fffffffffffffffff1fffffffffff"
  + "ffffff43000104c19726828e1abc22c1d4f71820050543000205c19726828e1a"
  + "bc22c14f6001060643000306c19726828e1abc22c04e41070743000407c032a3"
  + "0ae905000005000800020304068214b945e45820619f7b67d13d06d7171ae6d8"
  + "da7b0e3d611dd7a90604efc4957fb22065ff525602"

const segment = "4c53545053474d54010000007b000000000000008afba02e5220c555dac0c03e"
  + "84a51cfc1d38458e6205832e9e30adaecba203390530adb5b518180042020318"
  + "1f034104008214b945e458206e818eb7793392e1d3ca69f7c27d87d1ff969522"
  + "917981b5dec9704bf0e62bd001832e632d7ae6bc182018640658208071e1e444"
  + "b2dc002d90132aaa9ebb124345471a9989534de80cc98b926fd7fd"

const digest = "6469a1dcb8f24166d743a078f1b4e0a8e2cd3e5893fa1bc3ed5922d61ebf0bab"

const config = Config { ..usual, cores: 6 }

// Cores 0 to 4 each stop in their own way, and core 5 keeps adding to the word at address 8.
const source = "core r1 / addi r2, r1, 3 / jr r2 / halt / jmp -1 / ld8 r3, [r0 + 32]"
  + " / ld16 r3, [r0 + 1] / divu r3, r1, r0 / ld64 r3, [r0 + 24] / xadd r4, r3, [r0 + 8] / jmp 8"

fn unhex(text: Str) -> List<u8> { codec.from_hex(text) else panic("not hex") }

test "this host writes version 1's bytes, for any threads and any split into runs" {
  (threads, first_run) = (each(1, 4), each(0..=3))
  var primary = machine_for(source, config)
  primary.write(0, [1])
  primary.start_recording()
  primary.write(24, [2, 3])
  _ = primary.run(first_run, threads)
  _ = primary.run(3 - first_run, threads)
  expect codec.hex(primary.save()) == checkpoint
  primary.write(31, [4])
  _ = primary.run(2, threads)
  expect codec.hex(primary.take_segment()) == segment
  expect codec.hex(primary.digest()) == digest
}

test "version 1's checkpoint is restored, and follows its segment" {
  var standby = Machine.restore(unhex(checkpoint), config)
  expect standby.status(0) is :halted and standby.status(5) is :running
  expect [1, 2, 3, 4].map(core => if standby.status(core) is :faulted(fault) {
    "{fault}"
  } else {
    ""
  })
    == [
      "instruction 18446744073709551615 is outside the program",
      "instruction 5 reaches outside memory at address 32",
      "instruction 6 uses the misaligned address 1",
      "instruction 7 divides by zero",
    ]

  expect standby.follow(Segment(unhex(segment)), 2).is_caught_up
  expect codec.hex(standby.digest()) == digest
}

const clocked_checkpoint = "4c53545043484b50020000008a00000000000000ea5a9e805c26982e85073939"
  + "82f91a9b520b86f51d38454f5b4775e6bcaecb03832e632d7ae6bc1820186402"
  + "5818050100000000000052020001080000004000000000000000a102182fb5b5"
  + "08481400000000000000a203a4cd5ed1a3d2c032a30243000706c032a3024300"
  + "070d8214b945e458200000000000000000000000000000000000000000000000"
  + "00000000000000000000"

test "this host writes version 2's bytes, for any threads and any split into runs" {
  (threads, first_run) = (each(1, 4), each(0..=3))
  var primary = machine_for("clock r1 / xadd r2, r1, [r0 + 8] / jmp 0")
  _ = primary.run(first_run, threads)
  _ = primary.run(3 - first_run, threads)
  expect codec.hex(primary.save()) == clocked_checkpoint
}

// Its rounds took 3, 4 and 4 ticks.
test "version 2's checkpoint is restored, with its clock" {
  var machine = Machine.restore(unhex(clocked_checkpoint), usual)
  _ = machine.run(1)
  expect machine.rounds_run == 4 and machine.registers(1)[1] == 11
  expect machine.memory().load_le64(8) == 2 * (3 + 7 + 11)
}
