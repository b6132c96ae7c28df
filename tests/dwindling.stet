// Makes random programs whose cores stop a few at a time, and leave whole gangs idle.

import random
import lockstep/assembler { assemble }

import ./racy { pick }

pub const dwindling_memory_size = 40

// Neighbors halt or fault in the same round, just after a store that races. A round has about twice
// as many instructions as `spins`.
pub fn dwindling_program(edit rng: random.Rng, spins: Int) -> List<u8> {
  source = """
           core r1
           shri r2, r1, {2 + rng.below(4)}
           addi r2, r2, 1
           muli r2, r2, {rng.below(1 << 30)}
           shri r2, r2, 20
           andi r2, r2, {pick(edit rng, [3, 7, 15])}
           andi r3, r1, 31
    again: set  r4, {spins}
    spin:  addi r4, r4, -1
           bne  r4, r0, spin
           st8  r1, [r3 + 8]
           beq  r2, r0, stop
           addi r2, r2, -1
           xadd r5, r1, [r0]
           jmp  again
    stop:  andi r6, r1, 1
           divu r6, r6, r6
           halt
    """

  assemble(source) catch e { panic("{e}") }
}
