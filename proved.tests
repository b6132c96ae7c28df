import ./assembler { assemble }

// The claim is about the calls that return, so this shows that a racy session's do.
test "a standby keeps up with a primary that has more threads" {
  program = assemble("core r1\nagain: ld8 r2, [r0]\nadd r2, r2, r1\nst8 r2, [r0]\njmp again")
  calls = [0, 7, 8].map(address => Call {
    address,
    input: [5],
    max_rounds: 2,
    max_overlaps: 20,
    primary_threads: 4,
    standby_threads: 1,
  })

  expect standby_keeps_up(program, Config { cores: 16, memory_size: 8, allowance: 3000 }, calls)
}
