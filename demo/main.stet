// Four tellers pay into one account, first in a race and then under a lock. The race loses money,
// and the report says where. Even so, a standby on one thread ends up just like the primary.
// Then a standby joins late, and takes over when the primary fails.

import codec
import lockstep { Config, Machine, Segment }
import lockstep/assembler { assemble }

const balance = 0
const lock = 8
const payments = 16
const payment_count = 1000
const config = Config { cores: 4, memory_size: payments + payment_count, allowance: 600 }

// Each core takes every fourth payment.
fn teller(before_paying: Str, after_paying: Str) -> List<u8> {
  assemble("""
           core  r1
           cores r2
           set   r3, {payment_count}
    next:  ld8   r4, [r1 + {payments}]
           {before_paying}
           ld64  r5, [r0 + {balance}]
           add   r5, r5, r4
           st64  r5, [r0 + {balance}]
           {after_paying}
           add   r1, r1, r2
           bltu  r1, r3, next
           halt
    """)
}

fn replica(program: [u8]) -> Machine {
  var machine = Machine(program, config)
  machine.write(payments, List.filled(payment_count, u8(5)))
  machine
}

fn compare_replicas(title: Str, program: [u8]) {
  var primary = replica(program), standby = replica(program)
  report = primary.run(10_000, max_threads: 4)
  standby_report = standby.run(10_000, max_threads: 1)
  agrees = standby.memory() == primary.memory() and standby_report == report

  Console.print("{title}: {report.outcome} after {report.rounds} rounds")
  Console.print("  the balance is {primary.memory().load_le64(balance)} of {payment_count * 5}")
  Console.print("  the standby {if agrees { "agrees" } else { "disagrees" }}")
  Console.print("  {report.instructions()} ticks of work, and {report.waiting()} of waiting")
  Console.print("  {report.overlaps.size} overlapping writes")
  for overlap in report.overlaps.first_items(2) { Console.print("    {overlap}") }
}

// Only `checkpoint`, `segment` and a digest have to cross to the standby's host.
fn take_over(program: [u8]) {
  var primary = replica(program)
  primary.start_recording()
  _ = primary.run(300)
  checkpoint = primary.save()
  _ = primary.run(300)
  primary.write(payments + payment_count - 1, [105])  // The last payment is raised by 100.
  _ = primary.run(300)
  segment = primary.take_segment()

  var standby = Machine.restore(checkpoint, config)
  Console.print("Joining late: at round {standby.rounds_run}, from {checkpoint.size} bytes")
  progress = standby.follow(Segment(segment), 10_000)
  agrees = progress.is_caught_up and standby.digest() == primary.digest()
  Console.print("  the standby follows {progress.report.rounds} rounds, from {segment.size} bytes")
  Console.print(
    "  its digest {if agrees { "matches" } else { "differs" }}: {codec.hex(standby.digest())}"
  )

  Console.print("  the primary fails with a balance of {primary.memory().load_le64(balance)}")
  standby.write(payments + payment_count - 2, [15])  // The one before is raised by 10.
  report = standby.run(10_000)
  Console.print("  the standby takes over: {report.outcome} after {report.rounds} more rounds")
  Console.print(
    "  the balance is {standby.memory().load_le64(balance)} of {payment_count * 5 + 110}"
  )
}

fn main() {
  compare_replicas("Racing", teller("", ""))
  acquire = "retry: swap r6, r2, [r0 + {lock}]\nbne r6, r0, retry"
  release = "swap r6, r0, [r0 + {lock}]"
  compare_replicas("Locked", teller(acquire, release))
  take_over(teller(acquire, release))
}
