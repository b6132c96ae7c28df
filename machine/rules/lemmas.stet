// What follows from the rules alone.

part of rules

pub proof fn same_writes(a: Writes, b: Writes) {
  require a.bytes.size == address_limit, b.bytes.size == address_limit
  require every address in 0..address_limit { a.at(address) == b.at(address) }
  claim a == b
}

pub proof fn takes_a_step(core: Core, id: Int, world: World, allowance: Int) {
  require core.is_ready(), core.used < allowance
  claim core.run(id, world, allowance) == core.step(id, world).run(id, world, allowance)
}

pub proof fn is_finished(core: Core, id: Int, world: World, allowance: Int) {
  claim if not core.is_ready() or core.used >= allowance { core.run(id, world, allowance) == core }
}

// A round can be run in slices.
pub proof fn carries_on(core: Core, id: Int, world: World, first: Int, allowance: Int) {
  require first <= allowance
  decreases max(first - core.used, 0) + Int(core.is_ready())
  claim core.run(id, world, first).run(id, world, allowance) == core.run(id, world, allowance)

  if core.is_ready() and core.used < first {
    carries_on(core.step(id, world), id, world, first, allowance)
  }
}

pub proof fn all_carry_on(cores: [Core], world: World, first: Int, allowance: Int) {
  require first <= allowance
  claim run_all(run_all(cores, world, first), world, allowance) == run_all(cores, world, allowance)

  prove every id in 0..cores.size {
    cores[id].run(id, world, first).run(id, world, allowance) == cores[id].run(id, world, allowance)
  } by {
    carries_on(cores[id], id, world, first, allowance)
  }
}

pub proof fn all_finished(cores: [Core], world: World, allowance: Int) {
  require every core in cores { not core.is_ready() or core.used >= allowance }
  claim run_all(cores, world, allowance) == cores
}

// A core has written only inside memory. If it's waiting, it has just passed a synchronizing
// instruction that can be performed.
pub spec fn Core.is_sound(self, program: [Instruction], memory_size: Int) -> Bool {
  opaque

  @writes.fit(memory_size)
    and if @is_waiting {
      program.get(Int(@next) - 1) is some(instruction) and match instruction.operation {
        :fence => true
        :swap | :fetch_add | :compare_swap =>
          bad_access(@address_of(instruction), 8, memory_size) is none
        else => false
      }
    } else {
      true
    }
}

pub proof fn nothing_waits(queue: Queue, from: Int, to: Int) {
  require 0 <= from <= to <= queue.cores.size,
    every id in from..to { not queue.cores[id].is_waiting }
  decreases to - from
  claim queue.memory_for(to) == queue.memory_for(from)

  if from < to { nothing_waits(queue, from, to - 1) }
}

pub spec fn is_named(program: [Instruction], number: Int) -> Bool {
  opaque

  any instruction in program { Int(instruction.a) == number }
}

// Only the registers that the program names as results have ever changed.
pub spec fn Core.keeps_to(self, program: [Instruction]) -> Bool {
  opaque

  @registers.size == 256
    and every number in 0..256 { @registers[number] == 0 or is_named(program, number) }
}

pub spec fn Core.is_between_rounds(self, program: [Instruction]) -> Bool {
  @used == 0 and not @is_waiting and @writes == no_writes() and @keeps_to(program)
}

proof fn run_is_sound(core: Core, id: Int, world: World, allowance: Int) {
  require world.program.size <= Size.largest()
  require core.is_sound(world.program, world.memory_size), core.keeps_to(world.program)
  decreases max(allowance - core.used, 0) + Int(core.is_ready())

  spec after = core.run(id, world, allowance)
  claim after.is_sound(world.program, world.memory_size) and after.keeps_to(world.program)

  if core.is_ready() and core.used < allowance {
    run_is_sound(core.step(id, world), id, world, allowance)
  }
}

pub proof fn all_are_sound(cores: [Core], world: World, allowance: Int) {
  require world.program.size <= Size.largest()
  require every core in cores { core.is_between_rounds(world.program) }

  spec after = run_all(cores, world, allowance)
  claim every id in 0..cores.size {
    after[id].is_sound(world.program, world.memory_size)
      and after[id].keeps_to(world.program)
      and after[id].writes.fit(world.memory_size)
  } by {
    run_is_sound(cores[id], id, world, allowance)
  }
}

pub proof fn all_are_between_rounds(queue: Queue) {
  require every core in queue.cores { core.keeps_to(queue.program) }
  claim every id in 0..queue.cores.size { queue.cores_after()[id].is_between_rounds(queue.program) }
}

// Every tick of a core that's still running is either work or waiting, and no count is negative.
pub spec fn Run.is_accounted_for(self) -> Bool {
  @times.size == @state.cores.size and every id in 0..@times.size {
    Time { working, waiting_for_merge, waiting_for_turns } = @times[id]
    total = working + waiting_for_merge + waiting_for_turns
    working >= 0
      and waiting_for_merge >= 0
      and waiting_for_turns >= 0
      and if @state.cores[id].status is :running { total == @ticks } else { total <= @ticks }
  }
}

pub proof fn stays_accounted_for(run: Run) {
  require run.is_accounted_for(), every core in run.state.cores { core.used == 0 }
  claim run.after_round().is_accounted_for()
}
