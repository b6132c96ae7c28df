// What follows from the rules alone.

part of rules

pub proof fn same_writes(a: Writes, b: Writes) {
  require a.bytes.size == address_limit, b.bytes.size == address_limit
  require every address in 0..address_limit { a.at(address) == b.at(address) }
  claim a == b

  prove every address in 0..address_limit { a.bytes[address] == b.bytes[address] } by {
    prove a.at(address) == b.at(address)
  }
}

pub proof fn takes_a_step(core: Core, id: Int, world: World, allowance: Int) {
  require core.is_ready(), core.used < allowance
  claim core.run(id, world, allowance) == core.step(id, world).run(id, world, allowance)

  unfold core.run(id, world, allowance)
}

pub proof fn is_finished(core: Core, id: Int, world: World, allowance: Int) {
  claim if not core.is_ready() or core.used >= allowance { core.run(id, world, allowance) == core }

  unfold core.run(id, world, allowance)
}

// A round can be run in slices.
pub proof fn carries_on(core: Core, id: Int, world: World, first: Int, allowance: Int) {
  require first <= allowance
  decreases max(first - core.used, 0) + Int(core.is_ready())
  claim core.run(id, world, first).run(id, world, allowance) == core.run(id, world, allowance)

  is_finished(core, id, world, first)
  if core.is_ready() and core.used < first {
    takes_a_step(core, id, world, first)
    takes_a_step(core, id, world, allowance)
    carries_on(core.step(id, world), id, world, first, allowance)
  }
}

pub proof fn all_carry_on(cores: [Core], world: World, first: Int, allowance: Int) {
  require first <= allowance
  claim run_all(run_all(cores, world, first), world, allowance) == run_all(cores, world, allowance)

  prove every id in 0..cores.size {
    cores[id].run(id, world, first).run(id, world, allowance) == cores[id].run(id, world, allowance)
  } by {
    carries_on(cores[id], id, world, first, allowance)
  }
}

pub proof fn all_finished(cores: [Core], world: World, allowance: Int) {
  require every core in cores { not core.is_ready() or core.used >= allowance }
  claim run_all(cores, world, allowance) == cores

  prove every id in 0..cores.size { cores[id].run(id, world, allowance) == cores[id] } by {
    is_finished(cores[id], id, world, allowance)
  }
}

// A core has written only inside memory. If it's waiting, it has just passed a synchronizing
// instruction that can be performed.
pub spec fn Core.is_sound(self, program: [Instruction], memory_size: Int) -> Bool {
  opaque

  @writes.fit(memory_size)
    and if @is_waiting {
      program.get(Int(@next) - 1) is some(instruction) and match instruction.operation {
        :fence => true
        :swap | :fetch_add | :compare_swap =>
          bad_access(@address_of(instruction), 8, memory_size) is none
        else => false
      }
    } else {
      true
    }
}

pub proof fn nothing_waits(queue: Queue, from: Int, to: Int) {
  require 0 <= from <= to <= queue.cores.size,
    every id in from..to { not queue.cores[id].is_waiting }
  decreases to - from
  claim queue.memory_for(to) == queue.memory_for(from)

  unfold queue.memory_for(to)
  if from < to { nothing_waits(queue, from, to - 1) }
}
