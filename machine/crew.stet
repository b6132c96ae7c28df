// A machine's cores, shared out among gangs. How they're shared out changes only the speed.

part proofs/shares

import parallel

import ./gang { Gang, GangSize, Shared, counts_turns }
import ./layout {
  are_active, are_valid, cores_before, cores_of, follows, found_by_division, gang_of,
  gap_has_stopped, gap_start, has_idle_cores, have_places_of, holds, is_ascending, is_divided,
  is_idle, next_active, only_cores, stand_for, still_active, still_divided, times_of,
}
import ./row { Lane, first_lane, has_lane, lane_count }
import ./rules {
  Core, Queue, Time, World, address_limit, all_carry_on, all_finished, faults_between,
  first_faulted, longest, new_core, nothing_waits, run_all, stay_stopped, times_after, turns,
}
import ./saved_core { SavedCore }
import ./status { CoreFault, Fault, Status }
import ./step { Step, are_steps_for, register }
import ./timing { CoreTime, Times, as_time }

// All the gangs but the last have the same size. `active` has the indexes of those that aren't
// idle, so that a round can skip stopped cores.
pub type Crew { pub readonly cores: Size, pub gangs: List<Gang>, pub readonly active: List<Size> }

pub type Threads = Size where it >= 1

pub spec fn Crew.is_valid(self) -> Bool {
  are_valid(@gangs, @cores) and are_active(@active, @gangs)
}

// Each core's state, whichever gang it's in.
pub spec fn Crew.states(self) -> List<Core> {
  if @is_valid() { cores_of(@gangs) } else { [] }
}

pub spec fn Crew.times(self) -> List<Time> {
  if @is_valid() { times_of(@gangs) } else { [] }
}

// Whether no core has lost anything that it had done, or its buffered writes.
pub spec fn Crew.is_regrouping_of(self, before: Crew) -> Bool {
  @is_valid()
    and @cores == before.cores
    and @states() == before.states()
    and @times() == before.times()
}

pub fn Crew.new(cores: Size) -> Crew {
  require cores > 0
  claim result.is_valid() and result.cores == cores
  claim result.states() == range_list(0, cores).map(_ => new_core())
  claim result.times() == range_list(0, cores).map(_ => Time {})

  gangs = new_gangs(cores, lane_count)
  proof only_cores(
    gangs,
    range_list(0, cores).map(_ => new_core()),
    range_list(0, cores).map(_ => Time {}),
  )
  Crew { cores, active: active_among(gangs), gangs }
}

pub fn Crew.restore(saved: [SavedCore]) -> Crew {
  require saved.size > 0
  spec cores = saved.map(core => core.core())
  claim result.is_valid() and result.cores == saved.size
  claim result.states() == cores and result.times() == cores.map(_ => Time {})

  var gangs = new_gangs(saved.size, lane_count)
  spec empty = gangs
  for edit gang in gangs { restore_gang(edit gang, saved) }

  proof still_divided(gangs, empty, saved.size)
  proof only_cores(gangs, cores, cores.map(_ => Time {}))
  Crew { cores: saved.size, active: active_among(gangs), gangs }
}

fn restore_gang(edit gang: Gang, saved: [SavedCore]) {
  spec cores = saved.map(core => core.core())
  proved require is_new(gang), gang.end() <= saved.size
  claim holds(gang, cores, cores.map(_ => Time {}))
  claim (gang.first_core, gang.size) == (old gang.first_core, old gang.size)

  for lane in 0..gang.size {
    invariant every other in 0..gang.size {
      gang.core(other) == if other < lane { cores[gang.first_core + other] } else { new_core() }
    }

    gang.restore(lane, saved[gang.first_core + lane])
  }
}

fn new_gangs(cores: Size, size: GangSize) -> List<Gang> {
  require cores > 0
  claim is_divided(result, cores) and every gang in result { is_new(gang) }

  var gangs = List<Gang>()
  gangs.reserve_exact(cores.ceil_div(size))
  for i in 0..cores.ceil_div(size) { gangs.push(Gang(i * size, min(size, cores - i * size))) }
  gangs
}

fn active_among(gangs: [Gang]) -> List<Size> {
  claim are_active(result, gangs)

  var active = List<Size>()
  for index, gang in gangs {
    if not gang.is_idle() { active.push(index) }
  }

  active
}

// Whether any core would go on in this round, if its allowance let it.
pub inline fn Crew.is_any_ready(self) -> Bool {
  proved require @is_valid()
  claim result or every core in @states() { not core.is_ready() } by {
    if not result { none_is_ready(@gangs, @states(), @times()) }
  }

  for index in @active {
    if @gangs[index].ready() != 0 { return true }
  }

  false
}

// Runs each core until it has used `allowance` in this round, or can't go on. It uses this many
// threads, or else the caller's. Another call with a larger allowance carries on.
pub inline fn Crew.run(edit self, shared: Shared, allowance: Size, threads: Threads?) {
  proved require @is_valid(), shared.is_valid(), every core in @states() { core.used <= allowance }
  proved require threads is none or @active.size > 0
  claim @is_valid() and @cores == old @cores and @times() == (old self).times()
  claim @states() == run_all((old self).states(), shared.world(), allowance)

  spec (cores, times) = (@states(), @times())
  if threads is some(count) {
    // Finding each thread's active gangs can make a round half as long again. So it's only done
    // when so many are idle that equal shares of the whole list would be unfair.
    if 4 * @active.size > 3 * @gangs.size {
      share_all(edit @gangs, shared, allowance, count)
    } else {
      share_active(edit @gangs, @active, shared, allowance, count)
    }
  } else {
    run_active(edit @gangs, 0, @active, shared, allowance)
  }

  proof all_have_run(@gangs, old @gangs, cores, times, shared.world(), allowance)
  proof only_cores(@gangs, run_all(cores, shared.world(), allowance), times)
  proof still_active(@active, @gangs, old @gangs)
}

// `gangs` is the part of the crew's list from index `start` on, and `active` is that part's. An
// idle gang has run as the rules say by doing nothing.
inline fn run_active(
  edit gangs: [Gang],
  start: Size,
  active: [Size],
  shared: Shared,
  allowance: Size,
) {
  proved require shared.is_valid(), can_run(gangs, allowance), are_active_from(start, active, gangs)
  claim have_run(gangs, old gangs, shared.world(), allowance)

  for done, index in active {
    spec reached = if done < active.size { active[done] - start } else { gangs.size }

    invariant are_run_up_to(reached, gangs, old gangs, shared.world(), allowance)

    gangs[index - start].run(shared, allowance)
  }
}

// Each thread gets an equal number of the gangs, idle or not.
fn share_all(edit gangs: [Gang], shared: Shared, allowance: Size, threads: Threads) {
  require gangs.size > 0
  proved require shared.is_valid(), can_run(gangs, allowance)
  claim have_run(gangs, old gangs, shared.world(), allowance)

  gangs.parallel_chunks(gangs.size.ceil_div(threads), (start, edit share) => {
    invariant are_run_up_to(start, gangs, old gangs, shared.world(), allowance)

    // No other thread has touched this share, whichever of them starts first.
    prove every i in 0..share.size { identical(share[i], (old gangs)[start + i]) }
    spec before = share
    for done, edit gang in share {
      invariant are_run_up_to(done, share, before, shared.world(), allowance)

      gang.run(shared, allowance)
    }
  })
}

// Each thread gets an equal number of the active gangs, wherever in the list they are.
fn share_active(
  edit gangs: [Gang],
  active: [Size],
  shared: Shared,
  allowance: Size,
  threads: Threads,
) {
  require active.size > 0
  proved require shared.is_valid(), can_run(gangs, allowance), are_active(active, gangs)
  claim have_run(gangs, old gangs, shared.world(), allowance)

  bounds = bounds_for(active, active.size.ceil_div(threads))
  parallel.parts(edit gangs, bounds, (k, edit share) => {
    invariant are_run_up_to(bounds[k], gangs, old gangs, shared.world(), allowance)

    // The shares don't overlap, so this one is still as it was.
    prove every i in 0..share.size { identical(share[i], (old gangs)[bounds[k] + i]) }
    own = active_between(active, bounds[k], bounds[k + 1])
    run_active(edit share, bounds[k], own, shared, allowance)
  })
}

// Where each share starts if it's to have this many active gangs, and then where the last one ends.
fn bounds_for(active: [Size], share_size: Size) -> List<Int> {
  require share_size > 0
  proved require active.size > 0, is_ascending(active)
  claim result.size >= 2
    and result[0] == active[0]
    and result[result.size - 1] == active[active.size - 1] + 1
  claim every k in 0..result.size {
    every j in 0..=k { 0 <= result[j] <= result[k] }
  }

  var bounds = List.filled_by(active.size.ceil_div(share_size), k => Int(active[k * share_size]))
  bounds.push(active[active.size - 1] + 1)
  bounds
}

fn active_between(active: [Size], start: Int, end: Int) -> [Size] {
  proved require is_ascending(active), start <= end
  claim is_ascending(result)
  claim every index: Size {
    result.has(index) == (start <= index < end and active.has(index))
  }

  later = active[active.partition_point(index => index < start)..]
  later[..later.partition_point(index => index < end)]
}

// Moves the cores to gangs of this size. It works even in the middle of a round.
pub inline fn Crew.regroup(edit self, size: GangSize) {
  proved require @is_valid()
  claim @is_regrouping_of(old self)

  if min(size, @cores) != @gangs[0].size {
    @gangs = regrouped(@gangs, @cores, size)
    @active = active_among(@gangs)
  }
}

fn regrouped(before: [Gang], cores: Size, size: GangSize) -> List<Gang> {
  proved require are_valid(before, cores)
  claim are_valid(result, cores)
  claim cores_of(result) == cores_of(before) and times_of(result) == times_of(before)

  var gangs = new_gangs(cores, size)
  spec empty = gangs
  for edit gang in gangs { gather(edit gang, before, proof_only(cores)) }

  proof still_divided(gangs, empty, cores)
  proof only_cores(gangs, cores_of(before), times_of(before))
  gangs
}

// Has a new gang take over its cores from the gangs that had them.
fn gather(edit gang: Gang, before: [Gang], cores: ProofOnly<Int>) {
  proved require are_valid(before, cores), is_new(gang), gang.end() <= cores
  claim holds(gang, cores_of(before), times_of(before))
  claim (gang.first_core, gang.size) == (old gang.first_core, old gang.size)

  size = before[0].size
  for lane in 0..gang.size {
    invariant every other in 0..gang.size {
      id = gang.first_core + other
      if other < lane {
        gang.core(other) == cores_of(before)[id] and gang.time(other) == times_of(before)[id]
      } else {
        gang.core(other) == new_core()
      }
    }

    core = gang.first_core + lane
    proof found_by_division(before, cores, core)
    gang.adopt(lane, before[core / size], core % size)
  }
}

// Performs the synchronizing instructions on the merged memory. The other two numbers are those of
// `round_length`.
pub inline fn Crew.end_round(
  edit self,
  program: [Step],
  edit memory: [u8],
  most: Size,
  all_turns: Size,
  queue: ProofOnly<Queue>,
  memory_size: ProofOnly<Int>,
) {
  proved require most == longest(queue.cores), all_turns == turns(queue.cores)
  proved require every time in times_after(@times(), queue.cores) { time.fits() }
  proved require @is_valid(), queue.cores == @states(), queue.memory == memory
  proved require are_steps_for(program, queue.program), memory_size <= memory.size <= address_limit
  proved require every core in queue.cores { core.is_sound(queue.program, memory_size) }
  claim @is_valid() and @cores == old @cores
  claim @states() == queue.cores_after() and memory == queue.memory_for(@cores)
  claim @times() == times_after((old self).times(), queue.cores)

  // No gang whose cores have all stopped is active in the next round.
  claim every index in @active { @gangs[index].running != 0 }

  spec times = times_after(@times(), queue.cores)
  spec (start, before) = (@times(), @gangs)
  var has_any_stopped = false
  for done, index in @active {
    invariant have_places_of(@gangs, before)
      and memory == queue.memory_for(cores_before(before, gap_start(@active, done)))
    invariant every i in 0..@gangs.size {
      if i < gap_start(@active, done) {
        holds(@gangs[i], queue.cores_after(), times)
      } else {
        identical(@gangs[i], before[i])
      }
    }

    proof gap_ends_round(@active, done, before, queue, start)
    edit gang = @gangs[index]
    proof follows(before, index)
    prove holds(gang, queue.cores, start)
    prove every lane in 0..gang.size {
      gang.core(lane).used <= most and times[gang.first_core + lane].fits()
    }

    gang.end_round(program, edit memory, most, all_turns, queue, memory_size)
    prove holds(gang, queue.cores_after(), times)
    has_any_stopped |= gang.running == 0
  }

  proof gap_ends_round(@active, @active.size, before, queue, start)
  proof still_divided(@gangs, before, @cores)
  proof only_cores(@gangs, queue.cores_after(), times)
  prove every gang in @gangs { gang.running != 0 or gang.is_idle() } by { has_idle_cores(gang) }
  if has_any_stopped { @active = without_idle(@active, @gangs) }
}

fn without_idle(active: [Size], gangs: [Gang]) -> List<Size> {
  proved require are_active(active, gangs)
  claim are_active(result, gangs) and every index in result { not gangs[index].is_idle() }

  active.filter(index => not gangs[index].is_idle())
}

// The most instructions that any core ran in this round, and how many cores synchronize.
pub inline fn Crew.round_length(self) -> (Size, Size) {
  proved require @is_valid()
  spec cores = @states()
  claim result == (longest(cores), turns(cores))

  var most: Size = 0, all_turns: Size = 0
  for done, index in @active {
    invariant all_turns == turns(cores[..cores_before(@gangs, gap_start(@active, done))])
    invariant most <= longest(cores)
      and every i in 0..gap_start(@active, done) { @gangs[i].longest <= most }

    proof gap_takes_no_turn(@active, done, @gangs, cores, @times())
    gang = @gangs[index]
    proof follows(@gangs, index)
    prove holds(gang, cores, @times())
    proof counts_turns(gang, cores, lane_count)
    most = max(most, gang.longest)
    all_turns += gang.synchronizing.count_ones()
  }

  proof gap_takes_no_turn(@active, @active.size, @gangs, cores, @times())
  prove every id in 0..cores.size { cores[id].used <= most } by {
    gang = @gangs[gang_of(@gangs, id)]
    prove cores[id] == gang.core(id - gang.first_core) and gang.is_valid()
  }

  (most, all_turns)
}

// Returns each core's time, and starts it again from zero.
pub fn Crew.take_times(edit self) -> List<CoreTime> {
  proved require @is_valid()
  spec cores = (old self).states()
  spec times = (old self).times()
  claim @is_valid() and @cores == old @cores and @states() == cores
  claim @times() == cores.map(_ => Time {})
  claim result.size == times.size and every id in 0..times.size { as_time(result[id]) == times[id] }

  var taken = List<CoreTime>()
  taken.reserve_exact(@cores)
  spec before = @gangs
  for done, edit gang in @gangs {
    invariant have_places_of(@gangs, before) and taken.size == cores_before(before, done)
    invariant every id in 0..taken.size { as_time(taken[id]) == times[id] }
    invariant every i in 0..@gangs.size {
      if i < done {
        holds(@gangs[i], cores, cores.map(_ => Time {}))
      } else {
        identical(@gangs[i], before[i])
      }
    }

    proof follows(before, done)
    prove holds(gang, cores, times)
    for lane in 0..gang.size {
      invariant taken.size == gang.first_core + lane
      invariant every id in 0..taken.size { as_time(taken[id]) == times[id] }

      taken.push(gang.times.of(lane))
    }

    gang.times = Times {}
    prove holds(gang, cores, cores.map(_ => Time {}))
  }

  proof still_divided(@gangs, before, @cores)
  proof only_cores(@gangs, cores, cores.map(_ => Time {}))
  proof still_active(@active, @gangs, before)
  taken
}

// Copies some of each core's registers to its item of `copies`.
pub fn Crew.copy_registers(self, numbers: [u8], edit copies: [[u64; 256]]) {
  proved require @is_valid(), copies.size == @cores
  spec cores = @states()
  claim every id in 0..copies.size { is_copied(copies[id], cores[id], numbers, (old copies)[id]) }

  for done, gang in @gangs {
    invariant are_copied(copies, cores, numbers, old copies, cores_before(@gangs, done))

    for lane in 0..gang.size {
      invariant are_copied(copies, cores, numbers, old copies, gang.first_core + lane)

      copy_lane(gang, lane, numbers, edit copies[gang.first_core + lane])
    }
  }
}

inline fn copy_lane(gang: Gang, lane: Lane, numbers: [u8], edit registers: [u64; 256]) {
  claim is_copied(registers, gang.core(lane), numbers, old registers)

  for number in numbers { registers[number] = gang.register(lane, register(number)) }
}

// Returns the faults of the cores that aren't marked in `is_listed`, and marks those.
pub fn Crew.list_faults(
  self,
  edit is_listed: [Bool],
  before: ProofOnly<List<Core>>,
) -> List<CoreFault> {
  spec cores = @states()
  proved require @is_valid(), stay_stopped(before, cores), marks_faults(is_listed, before)
  claim result == faults_between(before, cores, @cores) and marks_faults(is_listed, cores)

  var faults = List<CoreFault>()
  proof unfold faults_between(before, cores, 0)
  for done, gang in @gangs {
    invariant faults == faults_between(before, cores, cores_before(@gangs, done))
    invariant are_marked_up_to(cores_before(@gangs, done), is_listed, before, cores)

    for lane in 0..gang.size {
      invariant faults == faults_between(before, cores, gang.first_core + lane)
      invariant are_marked_up_to(gang.first_core + lane, is_listed, before, cores)

      core = gang.first_core + lane
      proof unfold faults_between(before, cores, core + 1)
      if gang.statuses[lane] is :faulted(fault) and not is_listed[core] {
        faults.push(CoreFault { core, fault })
        is_listed[core] = true
      }
    }
  }

  faults
}

// The lowest core that has faulted, and its fault.
pub fn Crew.first_fault(self) -> (Size, Fault)? {
  proved require @is_valid()
  spec cores = @states()
  claim if result is some((core, fault)) {
    first_faulted(cores) == core and cores[core].status == :faulted(fault)
  } else {
    first_faulted(cores) is none
  }

  for done, gang in @gangs {
    invariant every id in 0..cores_before(@gangs, done) { cores[id].status is not :faulted(_) }

    for lane in 0..gang.size {
      invariant every id in 0..gang.first_core + lane { cores[id].status is not :faulted(_) }

      if gang.statuses[lane] is :faulted(fault) { return (gang.first_core + lane, fault) }
    }
  }

  none
}

pub fn Crew.is_running(self) -> Bool {
  proved require @is_valid()
  claim result == any core in @states() { core.status is :running }

  proof who_is_running(@gangs, @states(), @times())
  @active.any(index => @gangs[index].running != 0)
}

pub fn Crew.status(self, core: Size) -> Status {
  proved require @is_valid(), core < @cores
  claim result == @states()[core].status

  proof found_by_division(@gangs, @cores, core)
  size = @gangs[0].size
  @gangs[core / size].statuses[core % size]
}

pub fn Crew.next_instruction(self, core: Size) -> u64 {
  proved require @is_valid(), core < @cores
  claim result == @states()[core].next

  proof found_by_division(@gangs, @cores, core)
  size = @gangs[0].size
  @gangs[core / size].next[core % size]
}
