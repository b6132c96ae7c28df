// Compares the start of the payment network's day with the plain machine, which is too slow for
// more.

import lockstep { Machine }
import random
import lockstep/assembler { assemble }

import ../bench/day
import ./comparing { has_same_state }
import ./plain { PlainMachine }

const rounds = 3000

fn main() -> u8 {
  (program, config) = (assemble(day.source), day.config)
  var rng = random.new(1), batch = List.filled(day.batch_size * day.payment_size, u8(0))
  day.fill_batch(edit batch, edit rng)

  // One payment in 125 is from account 0, so that cores have to wait for its lock and fall behind.
  for at in 0..batch.size by 125 * day.payment_size { batch.store_le32(at, 0) }

  var machine = Machine(program, config), model = PlainMachine(program, config)
  machine.write(day.inbox, batch)
  machine.write(day.posted, [1])
  model.memory = copy machine.memory()
  if machine.run(rounds, 4) == model.run(rounds) and has_same_state(machine, model) { return 0 }
  Log.line("the morning differs from the plain machine's")
  1
}
