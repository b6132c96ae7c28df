// Times a few kinds of program on eight cores with 64 MiB of memory.

import lockstep { Config, Machine }
import lockstep/assembler { assemble }

const arithmetic = """
         core r1
  again: muli r1, r1, 1103515245
         addi r1, r1, 12345
         shri r2, r1, 17
         xor  r3, r3, r2
         addi r4, r4, 1
         bne  r4, r0, again
  """

// Each core adds to every word of its own 8 MiB in turn.
const streaming = """
         core r1
         shli r1, r1, 23
  again: add  r3, r1, r2
         ld64 r4, [r3]
         addi r4, r4, 1
         st64 r4, [r3]
         addi r2, r2, 8
         andi r2, r2, 0x7fffff
         jmp  again
  """

// All cores add to random words, chosen by a mask on their addresses.
fn scattered(mask: Int) -> Text {
  """
           core r1
    again: muli r1, r1, 1103515245
           addi r1, r1, 12345
           shri r3, r1, 32
           andi r3, r3, {mask}
           ld64 r4, [r3]
           addi r4, r4, 1
           st64 r4, [r3]
           jmp  again
    """
}

const locking = """
         set  r1, 1
  again: swap r2, r1, [r0]
         bne  r2, r0, again
         ld64 r3, [r0 + 8]
         addi r3, r3, 1
         st64 r3, [r0 + 8]
         swap r2, r0, [r0]
         jmp  again
  """

fn measure(name: Str, source: Str, rounds: Size) {
  var row = name.pad_end(12)
  for threads in [1, 2, 4] {
    var machine = Machine(assemble(source), Config { cores: 8, memory_size: 1 << 26 })
    var best = 0
    for _ in 0..5 {
      start = Clock.monotonic()
      report = machine.run(rounds, threads)
      best = max(best, report.instructions() / (Clock.monotonic() - start).micros())
    }

    row.add("{best}".pad_start(11))
  }

  Console.print(row)
}

fn main() {
  Console.print("Millions of instructions a second\n               1 thread  2 threads  4 threads")
  measure("arithmetic", arithmetic, 2000)
  measure("streaming", streaming, 2000)
  measure("scattered", scattered(0x3ff_fff8), 500)
  measure("colliding", scattered(0xfff8), 200)
  measure("locking", locking, 500_000)
}
