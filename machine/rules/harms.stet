// What must never happen to a program, in its author's words. These would catch a slip in the
// rules.

part of rules

// A core reads back what it has just stored, whatever it or memory had there before.
pub proof fn reads_its_own_write(writes: Writes, memory: [u8], start: Int, width: Int, value: u64) {
  require 1 <= width <= 8, 0 <= start <= address_limit - width

  spec loaded = writes.after_store(start, width, value).load(memory, start, width)
  claim every i in 0..width { byte_of(loaded, i) == byte_of(value, i) }
}

// Whatever the other cores are or do, a core's round is the same.
pub proof fn sees_no_other_core(
  cores: [Core],
  others: [Core],
  id: Int,
  world: World,
  allowance: Int,
) {
  require 0 <= id < cores.size, id < others.size, cores[id] == others[id]
  claim run_all(cores, world, allowance)[id] == run_all(others, world, allowance)[id]
}

// A byte that only one core wrote survives the merge, whoever wrote its neighbors.
pub proof fn lone_write_survives(writes: [Writes], memory: [u8], core: Int, address: Int) {
  require 0 <= core < writes.size, 0 <= address < memory.size
  require every other in 0..writes.size { other == core or writes[other].at(address) is none }
  claim merged(writes, memory)[address] == (writes[core].at(address) else memory[address])
}

// A core does nothing after a synchronizing instruction, however much allowance it has left.
pub proof fn synchronizing_ends_the_round(core: Core, id: Int, world: World, allowance: Int) {
  require core.is_ready(),
    core.used < allowance,
    Int(core.next) < world.program.size <= Size.largest()
  require world.program[Int(core.next)].operation is :fence | :swap | :fetch_add | :compare_swap

  spec after = core.run(id, world, allowance)
  claim after.registers == core.registers
    and after.writes == core.writes
    and after.used == core.used
  claim after.status is :faulted(_) or (after.is_waiting and after.next == core.next + 1)
}

// The first core to synchronize finds every core's writes of that round, and its own.
pub proof fn first_turn_sees_the_merge(run: Run, id: Int) {
  spec world = run.state.world
  spec cores = run_all(run.state.cores, world, run.state.allowance)

  require 0 <= id < cores.size, every earlier in 0..id { not cores[earlier].is_waiting }
  require cores[id].registers.size == 256

  claim if cores[id].update(world.program) is some(update) {
    found = word_at(merged(writes_of(cores), world.memory), cores[id].address_of(update))
    run.after_round().state.cores.get(id) is some(after) and after.register(update.a) == found
  }

  queue = Queue { cores, program: world.program, memory: merged(writes_of(cores), world.memory) }
  nothing_waits(queue, 0, id)
}

// The next core to take its turn finds what an `xadd` found plus what it added, so none is lost.
pub proof fn no_addition_is_lost(queue: Queue, id: Int, update: Instruction) {
  require 0 <= id < queue.cores.size, queue.cores[id].update(queue.program) == update

  spec address = queue.cores[id].address_of(update)

  require update.operation is :fetch_add, Int(address) + 8 <= queue.memory.size <= address_limit

  spec total = word_at(queue.memory_for(id), address) +% queue.cores[id].register(update.c)
  claim every i in 0..8 {
    byte_of(word_at(queue.memory_for(id + 1), address), i) == byte_of(total, i)
  }
}

// However many rounds of a run have gone by, and however far into the next a core is, `clock` gives
// it the time at the run's start plus all their ticks. That costs it one instruction, and no more.
pub proof fn clock_misses_no_tick(
  start: State,
  inputs: [Input],
  rounds: Int,
  max_losses: Int,
  core: Core,
  id: Int,
  read: Instruction,
) {
  require start.world.program.get(Int(core.next)) == read, read.operation is :clock
  require core.is_ready(), core.registers.size == 256

  spec earlier = start.start().followed(inputs, rounds, max_losses)
  spec after = core.step(id, earlier.state.world)
  claim after.register(read.a) == u64.wrap(start.world.clock + earlier.ticks)
  claim after.is_ready() and after.used == core.used + 1 and after.next == core.next +% 1

  keeps_time(start.start(), inputs, rounds, max_losses)
}
