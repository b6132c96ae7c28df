// Times a payment network's day, once as the primary on four threads and once as its standby on
// one.

import lockstep { Config, Count, Machine, Overlap, Report }
import random
import lockstep/assembler { assemble }

const cores = 16
pub const config = Config { cores, memory_size: 256 << 20 }
const accounts = 1_000_000
pub const batches = 40
pub const batch_size = 100_000

// A payment has the payer and the payee in 32 bits each, and then a 64-bit amount.
pub const payment_size = 16
const share_size = batch_size / cores * payment_size

// Where things are in memory. An account is a lock and a balance.
pub const posted = 0
const finished = 64
const scratch = 1 << 16
pub const inbox = 1 << 20
const ledger = 16 << 20
const totals = 48 << 20
const journals = 64 << 20
const journal_size = 8 << 20

pub const source = """
          core  r1
          muli  r2, r1, 4096
          addi  r2, r2, {scratch}
          muli  r3, r1, {journal_size}
          addi  r3, r3, {journals}      ; The journal runs from r3 to r4.
          addi  r4, r3, 0
          set   r5, 1
          set   r7, {batches}
  idle:   fence
          ld64  r8, [r0 + {posted}]
          beq   r8, r6, idle            ; r6 counts the batches that this core has done.
          muli  r8, r1, {share_size}
          addi  r8, r8, {inbox}         ; Its share of the batch runs from r8 to r9.
          addi  r9, r8, {share_size}

  pay:    ld32  r10, [r8]
          ld32  r11, [r8 + 4]
          ld64  r12, [r8 + 8]
          xor   r13, r10, r11
          add   r13, r13, r12
          andi  r14, r13, 31
          muli  r14, r14, 7
          shri  r14, r14, 3
          addi  r14, r14, 14            ; There are 14 to 41 checks, of 14 or 15 instructions each.
  check:  andi  r15, r14, 15
          add   r15, r15, r8
          ld8   r16, [r15]
          xor   r13, r13, r16
          muli  r13, r13, 0x01000193
          shri  r16, r13, 23
          andi  r17, r16, 3
          bne   r17, r0, usual
          add   r18, r18, r16           ; One check in four adds to a risk score.
  usual:  andi  r15, r15, 15
          shli  r15, r15, 3
          add   r15, r15, r2
          st64  r13, [r15]
          addi  r14, r14, -1
          bne   r14, r0, check

          shli  r20, r10, 4
          shli  r21, r11, 4
          addi  r22, r20, 0             ; The lower account is locked first.
          addi  r23, r21, 0
          bltu  r20, r21, first
          addi  r22, r21, 0
          addi  r23, r20, 0
  first:  swap  r16, r5, [r22 + {ledger}]
          bne   r16, r0, first
  second: swap  r16, r5, [r23 + {ledger}]
          bne   r16, r0, second
          ld64  r16, [r20 + {ledger + 8}]
          sub   r16, r16, r12
          st64  r16, [r20 + {ledger + 8}]
          ld64  r16, [r21 + {ledger + 8}]
          add   r16, r16, r12
          st64  r16, [r21 + {ledger + 8}]
          st32  r10, [r4]
          st32  r11, [r4 + 4]
          st64  r12, [r4 + 8]
          addi  r4, r4, {payment_size}
          swap  r16, r0, [r23 + {ledger}]
          swap  r16, r0, [r22 + {ledger}]
          addi  r8, r8, {payment_size}
          bltu  r8, r9, pay

          addi  r6, r6, 1
          xadd  r16, r5, [r0 + {finished}]
          bltu  r6, r7, idle
  close:  fence
          ld64  r8, [r0 + {posted}]
          beq   r8, r6, close

  total:  ld32  r10, [r3]               ; This pass takes no locks.
          ld32  r11, [r3 + 4]
          ld64  r12, [r3 + 8]
          shli  r10, r10, 3
          ld64  r16, [r10 + {totals}]
          sub   r16, r16, r12
          st64  r16, [r10 + {totals}]
          shli  r11, r11, 3
          ld64  r16, [r11 + {totals}]
          add   r16, r16, r12
          st64  r16, [r11 + {totals}]
          addi  r3, r3, {payment_size}
          bltu  r3, r4, total
          halt
  """

// Posts each batch, and runs until the cores have finished it. `after_batch` is given its number.
pub fn feed_batches<E>(
  edit machine: Machine,
  threads: Count?,
  after_run: fn(Report),
  after_batch: fn(edit Machine, Int) fails E,
) {
  var rng = random.new(1), batch = List.filled(batch_size * payment_size, u8(0))
  for number in 1..=batches {
    fill_batch(edit batch, edit rng)
    machine.write(inbox, batch)
    machine.write(posted, u64(number).le_bytes())
    while machine.memory().load_le64(finished) < u64(number * cores) {
      after_run(machine.run(1000, threads))
    }

    after_batch(edit machine, number)
  }
}

// Runs the pass of totals that ends the day.
pub fn close_day(edit machine: Machine, threads: Count?) -> Report {
  machine.write(posted, u64(batches + 1).le_bytes())
  machine.run(1_000_000, threads)
}

// What two replicas have to agree on.
data Day { rounds: Int, instructions: Int, waiting: Int, overlaps: List<Overlap>, digest: u64 }

fn run_day(title: Str, threads: Count) -> Day {
  start = Clock.monotonic()
  var machine = Machine(assemble(source), config), instructions = 0, waiting = 0
  feed_batches(
    edit machine,
    threads,
    after_run: report => {
      instructions += report.instructions()
      waiting += report.waiting()
    },
    after_batch: (edit _, _) => {},
  )

  closing = Clock.monotonic()
  totaled = close_day(edit machine, threads)
  end = Clock.monotonic()
  Console.print("{title}: {(end - start).ms()} ms, of which the totals took {(end - closing).ms()}")

  Day {
    rounds: machine.rounds_run,
    instructions: instructions + totaled.instructions(),
    waiting: waiting + totaled.waiting(),
    overlaps: totaled.overlaps,
    digest: digest(machine.memory()),
  }
}

pub fn fill_batch(edit batch: [u8], edit rng: random.Rng) {
  for at in 0..batch.size by payment_size {
    payer = rng.below(accounts)
    payee = (payer + 1 + rng.below(accounts - 1)) % accounts
    batch.store_le32(at, u32(payer))
    batch.store_le32(at + 4, u32(payee))
    batch.store_le64(at + 8, u64(1 + rng.below(100_000)))
  }
}

fn digest(memory: [u8]) -> u64 {
  var hash = u64(0)
  for at in 0..memory.size by 8 { hash = hash.rotate_left(7) +% memory.load_le64(at) }
  hash
}

fn overlap_digest(overlaps: [Overlap]) -> u64 {
  var hash = u64(0)
  for overlap in overlaps {
    for n in [overlap.round, overlap.address, overlap.size, overlap.loser, overlap.winner] {
      hash = hash.rotate_left(7) +% u64(n)
    }
  }

  hash
}

fn main() -> u8 {
  primary = run_day("primary", 4)
  standby = run_day("standby", 1)
  Console.print("{primary.rounds} rounds, {primary.instructions} instructions")
  Console.print("{primary.waiting} ticks of waiting, {primary.overlaps.size} overlaps")
  Console.print("digests {primary.digest.hex(16)} {overlap_digest(primary.overlaps).hex(16)}")
  if standby != primary {
    Log.line("the standby disagrees")
    return 1
  }

  0
}
