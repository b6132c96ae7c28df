// Plays a primary or its standby, so that test/standby.sh can have each in a process of its own.

import codec
import io
import lockstep { Config, Machine, Segment }

import ./samples { adder, machine_for, usual }

const large = Config { ..usual, memory_size: 1 << 30 }
const busy_rounds = 300_000

// Saves a checkpoint after the first round, and a segment, in the current folder.
fn be_primary() {
  var machine = machine_for(adder, usual)
  machine.start_recording()
  machine.write(0, [5])
  _ = machine.run(1)
  io.save("checkpoint", machine.save())
  _ = machine.run(1)
  machine.write(0, [7])
  _ = machine.run(1)
  machine.write(24, [9])
  io.save("first", machine.take_segment())
  Console.print(codec.hex(machine.digest()))

  for round in 0..busy_rounds {
    machine.write(0, [u8.wrap(round)])
    _ = machine.run(1)
  }

  io.save("busy", machine.take_segment())
  Console.print(codec.hex(machine.digest()))

  var sparse = machine_for(adder, large)
  for address in [0, large.memory_size - 1] { sparse.write(address, [1]) }
  io.save("sparse", sparse.save())
  Console.print(codec.hex(sparse.digest()))
}

// It follows a round at a time, which would take hours if each call went through the whole segment.
fn be_standby() {
  var machine = Machine.restore(io.read("checkpoint"), usual)
  for taken in [io.read("first"), io.read("busy")] {
    segment = Segment(taken)
    while not machine.follow(segment, 1).is_caught_up {}
    Console.print(codec.hex(machine.digest()))
  }

  Console.print(codec.hex(Machine.restore(io.read("sparse"), large).digest()))
}

fn main() {
  if Env.args() is [role] and role == "primary" { be_primary() } else { be_standby() }
}
