// Four tellers pay into one account, first in a race and then under a lock. The race loses money,
// and the report says where. Even so, a standby on one thread ends up just like the primary.

import lockstep { Config, Machine }
import lockstep/assembler { assemble }

const balance = 0
const lock = 8
const payments = 16
const payment_count = 1000

// Each core takes every fourth payment.
fn teller(before_paying: Str, after_paying: Str) -> List<u8> {
  assemble("""
           core  r1
           cores r2
           set   r3, {payment_count}
    next:  ld8   r4, [r1 + {payments}]
           {before_paying}
           ld64  r5, [r0 + {balance}]
           add   r5, r5, r4
           st64  r5, [r0 + {balance}]
           {after_paying}
           add   r1, r1, r2
           bltu  r1, r3, next
           halt
    """)
}

fn replica(program: [u8]) -> Machine {
  config = Config { cores: 4, memory_size: payments + payment_count, allowance: 600 }
  var machine = Machine(program, config)
  machine.write(payments, List.filled(payment_count, u8(5)))
  machine
}

fn compare_replicas(title: Str, program: [u8]) {
  var primary = replica(program), standby = replica(program)
  report = primary.run(10_000, max_threads: 4)
  standby_report = standby.run(10_000, max_threads: 1)
  agrees = standby.memory() == primary.memory() and standby_report == report

  Console.print("{title}: {report.outcome} after {report.rounds} rounds")
  Console.print("  the balance is {primary.memory().load_le64(balance)} of {payment_count * 5}")
  Console.print("  the standby {if agrees { "agrees" } else { "disagrees" }}")
  Console.print("  {report.instructions()} ticks of work, and {report.waiting()} of waiting")
  Console.print("  {report.overlaps.size} overlapping writes")
  for overlap in report.overlaps.first_items(2) { Console.print("    {overlap}") }
}

fn main() {
  compare_replicas("Racing", teller("", ""))
  acquire = "retry: swap r6, r2, [r0 + {lock}]\nbne r6, r0, retry"
  release = "swap r6, r0, [r0 + {lock}]"
  compare_replicas("Locked", teller(acquire, release))
}
