import ./assembler { assemble }

// The claim is about the calls that return, so this shows that a racy session's do.
test "a standby keeps up with a primary that has more threads" {
  program = assemble("core r1\nagain: ld8 r2, [r0]\nadd r2, r2, r1\nst8 r2, [r0]\njmp again")
  calls = [0, 7, 8].map(address => Call {
    address,
    input: [5],
    max_rounds: 2,
    max_overlaps: 20,
    primary_threads: 4,
    standby_threads: 1,
  })

  expect standby_keeps_up(program, Config { cores: 16, memory_size: 8, allowance: 3000 }, calls)
}

test "a host hears once of each core's fault, a round at a time" {
  program = assemble("core r1\nagain: fence\naddi r1, r1, -1\nbge r1, r0, again")
  call = Call {
    address: 0,
    input: [],
    max_rounds: 1,
    max_overlaps: 1,
    primary_threads: none,
    standby_threads: none,
  }

  config = Config { cores: 3, memory_size: 0 }
  expect hears_of_a_fault_once(program, config, List.filled(6, call), each(0..3))
}

test "a standby joins a primary that's in the middle of a segment" {
  program = assemble("core r1\nagain: ld8 r2, [r0]\nadd r2, r2, r1\nst8 r2, [r0]\njmp again")
  var primary = Machine(program, Config { cores: 3, memory_size: 8, allowance: 30 })
  primary.start_recording()
  primary.write(0, [1])
  _ = primary.run(1)
  call = Call {
    address: 0,
    input: [5],
    max_rounds: 2,
    max_overlaps: 20,
    primary_threads: 4,
    standby_threads: 1,
  }

  expect standby_catches_up(primary, [call, call], [call, call, call])
}

test "the clock adds up over runs with input between them" {
  program = assemble("again: clock r1\nxadd r2, r1, [r0]\njmp again")
  calls = [2, 0, 3].map(max_rounds => Call {
    address: 0,
    input: [5],
    max_rounds,
    max_overlaps: 1,
    primary_threads: none,
    standby_threads: none,
  })

  expect clock_adds_up(program, Config { cores: 3, memory_size: 8 }, calls)
}
