// What the whole machine does in a round, and in a run.

part of rules

// How a core has spent its ticks.
pub spec data Time { working: Int = 0, waiting_for_merge: Int = 0, waiting_for_turns: Int = 0 }

// Whether each of its counts fits in an Int.
pub spec fn Time.fits(self) -> Bool {
  0 <= min(@working, min(@waiting_for_merge, @waiting_for_turns))
    and max(@working, max(@waiting_for_merge, @waiting_for_turns)) <= Int.max_value()
}

// No core's round depends on another's.
pub spec fn run_all(cores: [Core], world: World, allowance: Int) -> List<Core> {
  opaque

  claim result.size == cores.size
  claim every id in 0..cores.size { result[id] == cores[id].run(id, world, allowance) }

  range_list(0, cores.size).map(id => cores[id].run(id, world, allowance))
}

pub spec fn writes_of(cores: [Core]) -> List<Writes> { cores.map(core => core.writes) }

// The cores run side by side, so the busiest sets the pace.
pub spec fn longest(cores: [Core]) -> Int {
  opaque

  claim result >= 0 and every core in cores { core.used <= result }
  claim result == 0 or any core in cores { core.used == result }

  last = cores.last() else return 0
  max(longest(cores[..cores.size - 1]), last.used)
}

pub spec fn turns(cores: [Core]) -> Int { cores.count(core => core.is_waiting) }

// Adds a round to a core's time. It waits for nothing in the round in which it stops, or afterward.
pub spec fn Time.after(self, core: Core, longest_run: Int, all_turns: Int) -> Time {
  (own_turns, is_running) = (Int(core.is_waiting), core.status is :running)
  Time {
    working: @working + core.used + own_turns,
    waiting_for_merge: @waiting_for_merge + if is_running { longest_run - core.used } else { 0 },
    waiting_for_turns: @waiting_for_turns + if is_running { all_turns - own_turns } else { 0 },
  }
}

pub spec fn times_after(times: [Time], cores: [Core]) -> List<Time> {
  opaque

  claim result.size == cores.size
  claim every id in 0..cores.size {
    result[id] == (times.get(id) else Time {}).after(cores[id], longest(cores), turns(cores))
  }

  range_list(0, cores.size)
    .map(id => (times.get(id) else Time {}).after(cores[id], longest(cores), turns(cores)))
}

// The `swap`, `xadd` or `cas` that a core is waiting to perform.
pub spec fn Core.update(self, program: [Instruction]) -> Instruction? {
  instruction = try program.get(Int(@next) - 1)
  if @is_waiting and instruction.operation is not :fence { instruction } else { none }
}

pub spec fn Core.address_of(self, instruction: Instruction) -> u64 {
  @register(instruction.b) +% u64.wrap(instruction.n)
}

pub spec fn word_at(memory: [u8], address: u64) -> u64 { no_writes().load(memory, Int(address), 8) }

pub spec fn with_word(memory: [u8], address: u64, word: u64) -> List<u8> {
  opaque

  claim result.size == memory.size
  claim every at in 0..memory.size {
    result[at] == (stored_byte(Int(address), 8, word, at) else memory[at])
  }

  range_list(0, memory.size).map(at => stored_byte(Int(address), 8, word, at) else memory[at])
}

// What an update stores, given the word that it found and its registers a and c.
pub spec fn updated(operation: Operation, found: u64, a: u64, c: u64) -> u64 {
  match operation {
    :swap => c
    :fetch_add => found +% c
    else => if found == a { c } else { found }
  }
}

// The cores that have finished a round, and the merged memory on which they take their turns.
pub spec data Queue { cores: List<Core>, program: List<Instruction>, memory: List<u8> }

// Memory once all the cores below `id` have had their turns.
pub spec fn Queue.memory_for(self, id: Int) -> List<u8> {
  opaque

  decreases id
  claim result.size == @memory.size

  if id <= 0 { return @memory }
  memory = @memory_for(id - 1)
  core = @cores.get(id - 1) else return memory
  update = core.update(@program) else return memory
  address = core.address_of(update)
  (a, c) = (core.register(update.a), core.register(update.c))
  with_word(memory, address, updated(update.operation, word_at(memory, address), a, c))
}

// A core as it starts the next round. An update gives it the word that was there at its turn.
pub spec fn Queue.core_after(self, id: Int) -> Core {
  require 0 <= id < @cores.size

  core = @cores[id]
  registers = if core.update(@program) is some(update) {
    with_result(core.registers, Int(update.a), word_at(@memory_for(id), core.address_of(update)))
  } else {
    core.registers
  }

  Core { ..core, registers, used: 0, is_waiting: false, writes: no_writes() }
}

pub spec fn Queue.cores_after(self) -> List<Core> {
  opaque

  claim result.size == @cores.size and every id in 0..@cores.size { result[id] == @core_after(id) }

  range_list(0, @cores.size).map(id => @core_after(id))
}

// A machine between two rounds.
pub spec data State { world: World, allowance: Int, cores: List<Core>, rounds_run: Int }

pub spec fn State.is_running(self) -> Bool {
  any core in @cores { core.status is :running }
}

// Whether each core that had halted or faulted still has the same status.
pub spec fn stay_stopped(before: [Core], after: [Core]) -> Bool {
  after.size == before.size and every id in 0..before.size {
    before[id].status is :running or after[id].status == before[id].status
  }
}

// A run so far: the state that it has reached, and what it has to report.
pub spec data Run {
  state: State,
  rounds: Int = 0,
  ticks: Int = 0,
  times: List<Time>,
  losses: List<Loss> = [],
}

pub spec fn World.clock_after(self, ticks: Int) -> Int {
  if reads_clock(@program) { @clock + ticks } else { @clock }
}

// A round runs the cores, merges their writes, and then gives each its turn to synchronize.
pub spec fn Run.after_round(self) -> Run {
  opaque

  claim result.rounds == @rounds + 1 and result.state.rounds_run == @state.rounds_run + 1
  claim result.state.allowance == @state.allowance
  claim result.state.world == World {
    ..@state.world,
    memory: result.state.world.memory,
    clock: @state.world.clock_after(result.ticks - @ticks),
  }

  claim stay_stopped(@state.cores, result.state.cores)

  State { world, allowance, rounds_run, .. } = @state
  cores = run_all(@state.cores, world, allowance)
  queue = Queue { cores, program: world.program, memory: merged(writes_of(cores), world.memory) }
  length = longest(cores) + turns(cores)
  Run {
    state: State {
      world: World {
        ..world,
        memory: queue.memory_for(cores.size),
        clock: world.clock_after(length),
      },
      allowance,
      cores: queue.cores_after(),
      rounds_run: rounds_run + 1,
    },
    rounds: @rounds + 1,
    ticks: @ticks + length,
    times: times_after(@times, cores),
    losses: @losses + losses_in(writes_of(cores), rounds_run),
  }
}

pub spec fn Run.finished(self, max_rounds: Int, max_losses: Int) -> Run {
  opaque

  decreases max_rounds - @rounds
  claim stay_stopped(@state.cores, result.state.cores)

  if @rounds >= max_rounds or @losses.size >= max_losses or not @state.is_running() { return self }
  @after_round().finished(max_rounds, max_losses)
}

pub spec fn State.start(self) -> Run { Run { state: self, times: @cores.map(_ => Time {}) } }

// All that a call of `Machine.run` has to do. The number of host threads isn't part of it.
pub spec fn State.run(self, max_rounds: Int, max_losses: Int) -> Run {
  @start().finished(max_rounds, max_losses)
}

// The faults that happened between two states, in order of core, among the cores below `end`.
pub spec fn faults_between(before: [Core], after: [Core], end: Size) -> List<CoreFault> {
  opaque

  require end <= before.size, end <= after.size
  decreases end
  claim every listed in result {
    listed.core < end and after[listed.core].status == :faulted(listed.fault)
  }

  claim every id in 0..end {
    result.count(listed => listed.core == id)
      == Int(before[id].status is :running and after[id].status is :faulted(_))
  }

  if end == 0 { return [] }
  core = end - 1
  lower = faults_between(before, after, core)
  if before[core].status is :running and after[core].status is :faulted(fault) {
    lower + [CoreFault { core, fault }]
  } else {
    lower
  }
}

// The lowest core that has faulted.
pub spec fn first_faulted(cores: [Core]) -> Int? {
  cores.find_where(core => core.status is :faulted(_))
}
