import bytes { encode }
import lockstep { Config, InvalidBytes, Machine, OtherConfig }

import ../machine/format/frame { framed }
import ./samples { adder, config_for, largest_memory, machine_for, total, two_faults, usual }
import ./whole { ClockedCheckpoint, checkpoint_in }

fn after_a_round() -> Machine {
  var machine = machine_for()
  machine.write(0, [5])
  _ = machine.run(1)
  machine
}

test "a restored machine carries on as the original does" {
  var original = after_a_round()
  var restored = Machine.restore(original.save(), usual)
  expect total(restored) == 10 and restored.rounds_run == 1
  expect restored.digest() == original.digest() and restored.save() == original.save()
  expect restored.run(2) == original.run(2) and restored.digest() == original.digest()
}

test "a checkpoint of another configuration is refused" {
  expected = each(
    Config { ..usual, allowance: 99 },
    Config { ..usual, memory_size: 31 },
    Config { ..usual, cores: Size.largest(), memory_size: largest_memory },
  )

  expect Machine.restore(after_a_round().save(), expected) fails OtherConfig { saved: usual }
  expect "{OtherConfig { saved: usual }}"
    == "the checkpoint is of another configuration, "
      + "with 2 cores, 32 bytes of memory and an allowance of 100"
}

test "a fault that was listed before the save isn't listed again" {
  config = Config { ..usual, cores: 3 }
  var original = machine_for(two_faults, config)
  expect original.run(1).faults.map(listed => listed.core) == [0]
  var restored = Machine.restore(original.save(), config)
  expect restored.status(0) is :faulted(fault) and "{fault}" == "instruction 2 divides by zero"
  expect restored.run(2).faults.map(listed => listed.core) == [2]
}

test "a machine with no memory and no program is restored, and then faults" {
  config = Config { ..usual, memory_size: 0 }
  original = Machine([], config)
  var restored = Machine.restore(original.save(), config)
  expect restored.digest() == original.digest()
  report = restored.run(9)
  expect report.rounds == 1 and report.ticks == 0
  expect report.faults.map(listed => "{listed}")
    == [0, 1].map(core => "core {core}: instruction 0 is outside the program")
}

test "a machine whose cores had all stopped is restored, and still takes input" {
  config = config_for(3)
  var original = machine_for("core r1 / beq r1, r0, 3 / divu r2, r1, r0 / halt", config)
  expect original.run(9).faults.map(listed => listed.core) == [1, 2]
  var restored = Machine.restore(original.save(), config)
  report = restored.run(5)
  expect report.rounds == 0 and report.ticks == 0 and report.faults == []
  expect report.outcome is :faulted(1, fault) and "{fault}" == "instruction 2 divides by zero"
  restored.write(0, [7])
  expect restored.memory()[0] == 7
}

test "a checkpoint that's cut short, extended or changed is refused" {
  saved = after_a_round().save()
  expect Machine.restore(saved + [0], usual) fails InvalidBytes.extended
  for at in 0..saved.size {
    expect Machine.restore(saved[..at], usual) fails InvalidBytes.cut_short
    for change in 1..256 {
      var changed = copy saved
      changed[at] ^= u8(change)
      expect Machine.restore(changed, usual) fails InvalidBytes(_)
    }
  }
}

test "zeros take next to no room, even between bytes that aren't zero" {
  config = Config { ..usual, memory_size: 1 << 18 }
  var machine = machine_for(adder, config)
  empty_size = machine.save().size
  for page in 0..64 { machine.write(page * 4096 + page, [1]) }
  expect empty_size < 300 and machine.save().size <= empty_size + 64 * 16
  expect Machine.restore(machine.save(), config).memory() == machine.memory()
}

test "a checkpoint is what the library writes for the whole value" (words: List<u64?>, cores: u8) {
  config = Config { cores: 1 + cores % 30, memory_size: 8 * words.size + 3 }
  has_clock = each(false, true)
  source = "core r1 / shl r9, r1, r1 / divu r2, r9, r1 / " + if has_clock { "clock r3" } else { "" }
  var machine = machine_for(source, config)
  for i, word in words { machine.write(8 * i, (word else 0).le_bytes()) }
  ticks = machine.run(1).ticks

  saved = machine.save()
  checkpoint = checkpoint_in(saved)
  expect saved
    == if has_clock {
      framed(:clocked_checkpoint, encode(ClockedCheckpoint { checkpoint, clock: ticks }))
    } else {
      framed(:checkpoint, encode(checkpoint))
    }

  expect Machine.restore(saved, config).digest() == machine.digest()
}
