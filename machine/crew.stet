// A machine's cores, shared out among gangs. How they're shared out changes only the speed.
//
// This file forms the gangs. Each part in crew/ does one job on all of them.

part crew/restoring, crew/running, crew/ending, crew/reading
part proofs/shares, proofs/skipping, proofs/readings

import parallel

import ../lockstep { Count }
import ./format/saved_core { SavedCore }
import ./gang { Gang, GangSize, Shared, counts_turns }
import ./proofs/layout {
  are_valid, cores_before, cores_of, follows, found_by_division, gang_of, have_places_of, holds,
  is_divided, only_cores, same_cores, stand_for, still_divided, times_of, writes_by_core,
}
import ./row { Lane, first_lane, has_lane, lane_count }
import ./rules {
  Core, Queue, Time, World, address_limit, all_carry_on, all_finished, faults_between,
  first_faulted, longest, new_core, no_writes, nothing_waits, run_all, stay_stopped, times_after,
  turns,
}
import ./status { CoreFault, Fault, Status }
import ./step { Step, are_steps_for, register }
import ./timing { CoreTime, Times, as_time }
import ./write_buffer { empty_log }

// All the gangs but the last have the same size. `active` has the indexes of those that aren't
// idle, so that a round can skip stopped cores.
pub type Crew {
  pub readonly cores: Size,
  pub readonly gangs: List<Gang>,
  pub readonly active: List<Size>,
}
  claim are_valid(@gangs, @cores) and are_active(@active, @gangs)

// Each core's state, whichever gang it's in.
pub spec fn Crew.states(self) -> List<Core> { cores_of(@gangs) }

pub spec fn Crew.times(self) -> List<Time> { times_of(@gangs) }

// Whether no core has lost anything that it had done, or its buffered writes.
pub spec fn Crew.is_regrouping_of(self, before: Crew) -> Bool {
  @cores == before.cores and @states() == before.states() and @times() == before.times()
}

// Whether it differs from `before` only in how its gangs' buffers keep the same writes.
pub spec fn Crew.is_like(self, before: Crew) -> Bool {
  @is_regrouping_of(before)
    and @active == before.active
    and @gangs.size == before.gangs.size
    and every i in 0..@gangs.size { @gangs[i].is_like(before.gangs[i]) }
}

pub fn Crew.new(cores: Size) -> Crew {
  require cores > 0
  claim result.cores == cores
  claim result.states() == range_list(0, cores).map(_ => new_core())
  claim result.times() == range_list(0, cores).map(_ => Time {})

  gangs = new_gangs(cores, lane_count)
  proof only_cores(
    gangs,
    range_list(0, cores).map(_ => new_core()),
    range_list(0, cores).map(_ => Time {}),
  )
  Crew.of(gangs, cores)
}

// The crew of gangs that have these cores between them.
pub inline fn Crew.of(take gangs: List<Gang>, cores: Size) -> Crew {
  proved require are_valid(gangs, cores)
  claim result.cores == cores and identical(result.gangs, old gangs)

  Crew { cores, active: active_among(gangs), gangs }
}

fn new_gangs(cores: Size, size: GangSize) -> List<Gang> {
  require cores > 0
  claim is_divided(result, cores) and every gang in result { is_new(gang) }

  var gangs = List<Gang>()
  gangs.reserve_exact(cores.ceil_div(size))
  for i in 0..cores.ceil_div(size) { gangs.push(Gang(i * size, min(size, cores - i * size))) }
  gangs
}

fn active_among(gangs: [Gang]) -> List<Size> {
  claim are_active(result, gangs)

  var active = List<Size>()
  for index, gang in gangs {
    if not gang.is_idle() { active.push(index) }
  }

  active
}

// Moves the cores to gangs of this size. It works even in the middle of a round.
pub inline fn Crew.regroup(edit self, size: GangSize) {
  claim @is_regrouping_of(old self)

  // It sets the fields and not all of `self`, which would have the crew copied in every round.
  if min(size, @cores) != @gangs[0].size {
    @gangs = regrouped(@gangs, @cores, size)
    @active = active_among(@gangs)
  }
}

fn regrouped(before: [Gang], cores: Size, size: GangSize) -> List<Gang> {
  proved require are_valid(before, cores)
  claim are_valid(result, cores)
  claim cores_of(result) == cores_of(before) and times_of(result) == times_of(before)

  var gangs = new_gangs(cores, size)
  spec empty = gangs
  for edit gang in gangs { gather(edit gang, before, proof_only(cores)) }

  proof still_divided(gangs, empty, cores)
  proof only_cores(gangs, cores_of(before), times_of(before))
  gangs
}

// Has a new gang take over its cores from the gangs that had them.
fn gather(edit gang: Gang, before: [Gang], cores: ProofOnly<Int>) {
  proved require are_valid(before, cores), is_new(gang), gang.end() <= cores
  claim holds(gang, cores_of(before), times_of(before))
  claim (gang.first_core, gang.size) == (old gang.first_core, old gang.size)

  size = before[0].size
  for lane in 0..gang.size {
    invariant every other in 0..gang.size {
      id = gang.first_core + other
      if other < lane {
        gang.core(other) == cores_of(before)[id] and gang.time(other) == times_of(before)[id]
      } else {
        gang.core(other) == new_core()
      }
    }

    core = gang.first_core + lane
    proof found_by_division(before, cores, core)
    gang.adopt(lane, before[core / size], core % size)
  }
}

// Leaves one write in a gang's log for each word that each of its cores wrote.
pub inline fn Crew.combine_writes(edit self, index: Size) {
  require index < @gangs.size
  claim @is_like(old self) and @gangs[index].buffer.is_combined()

  @gangs[index].buffer.combine()
  proof same_cores(@gangs, old @gangs, @cores)
}
