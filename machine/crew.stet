// A machine's cores, shared out among gangs. How they're shared out changes only the speed.
//
// This file forms the gangs. Each part in crew/ does one job on all of them.

part crew/restoring, crew/running, crew/ending, crew/reading, proofs/shares, proofs/readings

import parallel

import ./gang { Gang, GangSize, Shared, counts_turns }
import ./proofs/layout {
  are_active, are_valid, cores_before, cores_of, follows, found_by_division, gang_of,
  gap_has_stopped, gap_start, has_idle_cores, have_places_of, holds, is_ascending, is_divided,
  is_idle, next_active, only_cores, stand_for, still_active, still_divided, times_of,
}
import ./row { Lane, first_lane, has_lane, lane_count }
import ./rules {
  Core, Queue, Time, World, address_limit, all_carry_on, all_finished, faults_between,
  first_faulted, longest, new_core, nothing_waits, run_all, stay_stopped, times_after, turns,
}
import ./saved_core { SavedCore }
import ./status { CoreFault, Fault, Status }
import ./step { Step, are_steps_for, register }
import ./timing { CoreTime, Times, as_time }

// All the gangs but the last have the same size. `active` has the indexes of those that aren't
// idle, so that a round can skip stopped cores.
pub type Crew { pub readonly cores: Size, pub gangs: List<Gang>, pub readonly active: List<Size> }

pub type Threads = Size where it >= 1

pub spec fn Crew.is_valid(self) -> Bool {
  are_valid(@gangs, @cores) and are_active(@active, @gangs)
}

// Each core's state, whichever gang it's in.
pub spec fn Crew.states(self) -> List<Core> {
  if @is_valid() { cores_of(@gangs) } else { [] }
}

pub spec fn Crew.times(self) -> List<Time> {
  if @is_valid() { times_of(@gangs) } else { [] }
}

// Whether no core has lost anything that it had done, or its buffered writes.
pub spec fn Crew.is_regrouping_of(self, before: Crew) -> Bool {
  @is_valid()
    and @cores == before.cores
    and @states() == before.states()
    and @times() == before.times()
}

pub fn Crew.new(cores: Size) -> Crew {
  require cores > 0
  claim result.is_valid() and result.cores == cores
  claim result.states() == range_list(0, cores).map(_ => new_core())
  claim result.times() == range_list(0, cores).map(_ => Time {})

  gangs = new_gangs(cores, lane_count)
  proof only_cores(
    gangs,
    range_list(0, cores).map(_ => new_core()),
    range_list(0, cores).map(_ => Time {}),
  )
  Crew { cores, active: active_among(gangs), gangs }
}

fn new_gangs(cores: Size, size: GangSize) -> List<Gang> {
  require cores > 0
  claim is_divided(result, cores) and every gang in result { is_new(gang) }

  var gangs = List<Gang>()
  gangs.reserve_exact(cores.ceil_div(size))
  for i in 0..cores.ceil_div(size) { gangs.push(Gang(i * size, min(size, cores - i * size))) }
  gangs
}

fn active_among(gangs: [Gang]) -> List<Size> {
  claim are_active(result, gangs)

  var active = List<Size>()
  for index, gang in gangs {
    if not gang.is_idle() { active.push(index) }
  }

  active
}

// Moves the cores to gangs of this size. It works even in the middle of a round.
pub inline fn Crew.regroup(edit self, size: GangSize) {
  proved require @is_valid()
  claim @is_regrouping_of(old self)

  if min(size, @cores) != @gangs[0].size {
    @gangs = regrouped(@gangs, @cores, size)
    @active = active_among(@gangs)
  }
}

fn regrouped(before: [Gang], cores: Size, size: GangSize) -> List<Gang> {
  proved require are_valid(before, cores)
  claim are_valid(result, cores)
  claim cores_of(result) == cores_of(before) and times_of(result) == times_of(before)

  var gangs = new_gangs(cores, size)
  spec empty = gangs
  for edit gang in gangs { gather(edit gang, before, proof_only(cores)) }

  proof still_divided(gangs, empty, cores)
  proof only_cores(gangs, cores_of(before), times_of(before))
  gangs
}

// Has a new gang take over its cores from the gangs that had them.
fn gather(edit gang: Gang, before: [Gang], cores: ProofOnly<Int>) {
  proved require are_valid(before, cores), is_new(gang), gang.end() <= cores
  claim holds(gang, cores_of(before), times_of(before))
  claim (gang.first_core, gang.size) == (old gang.first_core, old gang.size)

  size = before[0].size
  for lane in 0..gang.size {
    invariant every other in 0..gang.size {
      id = gang.first_core + other
      if other < lane {
        gang.core(other) == cores_of(before)[id] and gang.time(other) == times_of(before)[id]
      } else {
        gang.core(other) == new_core()
      }
    }

    core = gang.first_core + lane
    proof found_by_division(before, cores, core)
    gang.adopt(lane, before[core / size], core % size)
  }
}
