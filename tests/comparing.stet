// What the tests share to compare a machine with the plain one.

import lockstep { Machine }

import ./plain { PlainMachine }

pub data Disagreement { run: Int, part: Text }

Disagreement is Shown {
  fn text(self) -> Text { "in run {@run}, {@part} differs from the plain machine's" }
}

// Returns whether the write was accepted, as the plain machine's does.
pub fn try_write(edit machine: Machine, address: Int, bytes: [u8]) -> Bool {
  machine.write(address, bytes) catch _ { return false }
  true
}

pub fn has_same_state(machine: Machine, model: PlainMachine) -> Bool {
  for id, core in model.cores {
    if machine.registers(id) != core.registers or machine.status(id) != core.status { return false }
  }

  machine.memory() == model.memory and machine.rounds_run == model.rounds_run
}
