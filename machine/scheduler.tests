import ../assembler { assemble }
import ../instruction { decode }
import ./rules { Queue }
import ./step { steps_for }

data Host { crew: Crew, scheduler: Scheduler = Scheduler() }

// Runs a round, and returns the number of gangs after it.
fn Host.gangs_after(edit self, source: Str, threads: Count) -> Int {
  program = steps_for(decode(assemble(source)))
  var memory = List.filled(256, u8(0))
  shared = Shared { program, memory, memory_size: 256, core_count: @crew.cores, clock: 0 }
  @scheduler.run(edit @crew, shared, 5000, threads)
  (most, all_turns) = @crew.round_length()
  queue: ProofOnly<Queue> = proof_only(Queue { cores: [], program: [], memory: [] })
  @crew.end_round(program, edit memory, most, all_turns, queue, proof_only(256))
  @crew.gangs.size
}

test "the cores spread out for long rounds, and come back together after short ones" {
  busy = "core r1\nshli r1, r1, 3\nagain: st8 r0, [r1]\nld8 r2, [r1]\njmp again"
  idle = "fence\n".repeat(5) + "again: fence\njmp again"
  var host = Host { crew: Crew(16) }
  expect host.gangs_after(busy, 1) == 1
  expect host.gangs_after(busy, 4) == 4
  for _ in 2..rounds_between_tries { expect host.gangs_after(idle, 4) == 4 }
  expect host.gangs_after(idle, 4) == 1
}

test "gangs whose cores have stopped are left out of later rounds, even after regrouping" {
  busy = "core r1\nshri r2, r1, 3\nbne r2, r0, 7\nshli r1, r1, 3\nst8 r0, [r1]\nld8 r2, [r1]\njmp 4\nhalt"
  var host = Host { crew: Crew(32) }
  expect host.gangs_after(busy, 1) == 2 and host.crew.active == [0]
  expect host.gangs_after(busy, 8) == 8 and host.crew.active == [0, 1]
  expect host.gangs_after(busy, 1) == 2 and host.crew.active == [0]
}
