// Why it doesn't matter how the cores are shared out.

part of crew

// Running each gang is running all the cores.
proof fn all_have_run(
  gangs: [Gang],
  before: [Gang],
  cores: [Core],
  times: [Time],
  world: World,
  allowance: Int,
) {
  require stand_for(before, cores, times), have_run(gangs, before, world, allowance)
  claim stand_for(gangs, run_all(cores, world, allowance), times)

  still_divided(gangs, before, cores.size)
  prove every i in 0..gangs.size { holds(gangs[i], run_all(cores, world, allowance), times) }
}

spec fn have_run(gangs: [Gang], before: [Gang], world: World, allowance: Int) -> Bool {
  gangs.size == before.size and every i in 0..gangs.size {
    gangs[i].is_valid() and gangs[i].has_run_from(before[i], world, allowance)
  }
}

spec fn can_run(gangs: [Gang], allowance: Int) -> Bool {
  every i in 0..gangs.size { gangs[i].is_valid() and gangs[i].longest <= allowance }
}

proof fn none_is_ready(gangs: [Gang], cores: [Core], times: [Time]) {
  require stand_for(gangs, cores, times), every gang in gangs { gang.ready() == 0 }
  claim every id in 0..cores.size { not cores[id].is_ready() } by {
    gang = gangs[gang_of(gangs, id)]
    prove cores[id] == gang.core(id - gang.first_core)
    prove not has_lane(gang.ready(), id - gang.first_core)
  }
}

spec fn is_new(gang: Gang) -> Bool {
  gang.is_valid()
    and every lane in 0..lane_count { gang.core(lane) == new_core() and gang.time(lane) == Time {} }
}

spec fn are_run_up_to(
  done: Int,
  gangs: [Gang],
  before: [Gang],
  world: World,
  allowance: Int,
) -> Bool {
  gangs.size == before.size and every i in 0..gangs.size {
    if i < done {
      gangs[i].is_valid() and gangs[i].has_run_from(before[i], world, allowance)
    } else {
      identical(gangs[i], before[i])
    }
  }
}
