// Why it doesn't matter how the cores are shared out.

part of crew

// Running each gang is running all the cores.
proof fn all_have_run(
  gangs: [Gang],
  before: [Gang],
  cores: [Core],
  times: [Time],
  world: World,
  allowance: Int,
) {
  require stand_for(before, cores, times), have_run(gangs, before, world, allowance)
  claim stand_for(gangs, run_all(cores, world, allowance), times)

  still_divided(gangs, before, cores.size)
  prove every i in 0..gangs.size { holds(gangs[i], run_all(cores, world, allowance), times) }
}

spec fn have_run(gangs: [Gang], before: [Gang], world: World, allowance: Int) -> Bool {
  gangs.size == before.size and every i in 0..gangs.size {
    gangs[i].is_valid() and gangs[i].has_run_from(before[i], world, allowance)
  }
}

spec fn can_run(gangs: [Gang], allowance: Int) -> Bool {
  every i in 0..gangs.size { gangs[i].is_valid() and gangs[i].longest <= allowance }
}

// The same as `are_active`, for the part of the crew's list from index `start` on.
spec fn are_active_from(start: Int, active: [Size], gangs: [Gang]) -> Bool {
  is_ascending(active)
    and (every k in 0..active.size { start <= active[k] < start + gangs.size })
    and every i in 0..gangs.size {
      (any k in 0..active.size { active[k] == start + i }) or gangs[i].is_idle()
    }
}

proof fn none_is_ready(gangs: [Gang], cores: [Core], times: [Time]) {
  require stand_for(gangs, cores, times), every gang in gangs { gang.ready() == 0 }
  claim every id in 0..cores.size { not cores[id].is_ready() } by {
    gang = gangs[gang_of(gangs, id)]
    prove cores[id] == gang.core(id - gang.first_core)
    prove not has_lane(gang.ready(), id - gang.first_core)
  }
}

spec fn is_new(gang: Gang) -> Bool {
  gang.is_valid()
    and every lane in 0..lane_count { gang.core(lane) == new_core() and gang.time(lane) == Time {} }
}

spec fn are_run_up_to(
  done: Int,
  gangs: [Gang],
  before: [Gang],
  world: World,
  allowance: Int,
) -> Bool {
  gangs.size == before.size and every i in 0..gangs.size {
    if i < done {
      gangs[i].is_valid() and gangs[i].has_run_from(before[i], world, allowance)
    } else {
      identical(gangs[i], before[i])
    }
  }
}

// The idle gangs before the next active one add nothing to a round's length.
proof fn gap_takes_no_turn(active: [Size], done: Int, gangs: [Gang], cores: [Core], times: [Time]) {
  require are_active(active, gangs), 0 <= done <= active.size, stand_for(gangs, cores, times)

  spec (from, to) = (gap_start(active, done), next_active(active, done, gangs))
  spec (start, end) = (cores_before(gangs, from), cores_before(gangs, to))
  claim 0 <= from <= to <= gangs.size and every i in from..to { gangs[i].longest == 0 }
  claim 0 <= start <= end <= cores.size and turns(cores[..end]) == turns(cores[..start])

  gap_has_stopped(active, done, gangs, cores, times)
}

// Nor does the end of a round change them, or the memory.
proof fn gap_ends_round(active: [Size], done: Int, gangs: [Gang], queue: Queue, times: [Time]) {
  require are_active(active, gangs), 0 <= done <= active.size, stand_for(gangs, queue.cores, times)

  spec (from, to) = (gap_start(active, done), next_active(active, done, gangs))
  claim 0 <= from <= to <= gangs.size
  claim queue.memory_for(cores_before(gangs, to)) == queue.memory_for(cores_before(gangs, from))
  claim every i in from..to {
    holds(gangs[i], queue.cores_after(), times_after(times, queue.cores))
  }

  gap_has_stopped(active, done, gangs, queue.cores, times)
  nothing_waits(queue, cores_before(gangs, from), cores_before(gangs, to))
}
