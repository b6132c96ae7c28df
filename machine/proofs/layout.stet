// How a list of gangs stands for the machine's cores, for the claims about them all.

import ../gang { Gang, GangSize }
import ../row { lane_count }
import ../rules { Core, Time, Writes, address_limit, new_core, writes_of }

// Each gang's cores follow those of the one before.
pub spec fn are_in_order(gangs: [Gang]) -> Bool {
  opaque

  claim if result {
    gangs.size > 0
      and gangs[0].first_core == 0
      and (every i in 0..gangs.size { gangs[i].end() <= core_count(gangs) })
      and every j in 0..gangs.size {
        every i in 0..j { gangs[i].end() <= gangs[j].first_core }
      }
  }

  gangs.size > 0
    and gangs[0].first_core == 0
    and (every i in 1..gangs.size { gangs[i].first_core == gangs[i - 1].end() })
    and every j in 0..gangs.size {
      every i in 0..j { gangs[i].end() <= gangs[j].first_core }
    }
}

pub spec fn core_count(gangs: [Gang]) -> Int { cores_before(gangs, gangs.size) }

pub spec fn cores_before(gangs: [Gang], index: Int) -> Int {
  if 0 < index <= gangs.size { gangs[index - 1].end() } else { 0 }
}

pub proof fn follows(gangs: [Gang], index: Int) {
  require are_in_order(gangs), 0 <= index < gangs.size
  claim gangs[index].first_core == cores_before(gangs, index)
}

// The index of the gang that has a core.
pub spec fn gang_of(gangs: [Gang], core: Int) -> Int {
  opaque

  claim if are_in_order(gangs) and 0 <= core < core_count(gangs) {
    0 <= result < gangs.size and gangs[result].first_core <= core < gangs[result].end()
  }

  found = gangs.find_where(gang => core < gang.end()) else 0
  proof if are_in_order(gangs) { follows(gangs, found) }
  found
}

// Whether each gang's writes are by its own cores, and inside memory.
pub spec fn writes_fit(gangs: [Gang], memory_size: Int) -> Bool {
  every i in 0..gangs.size { gangs[i].buffer.fits(gangs[i].size, memory_size) }
}

// What each core has stored in this round.
pub spec fn writes_by_core(gangs: [Gang]) -> List<Writes> {
  opaque

  require are_in_order(gangs)
  claim result.size == core_count(gangs)
  claim every core in 0..result.size {
    gang = gangs[gang_of(gangs, core)]
    result[core] == gang.buffer.writes(core - gang.first_core)
  }

  claim every i in 0..gangs.size {
    every lane in 0..gangs[i].size {
      result[gangs[i].first_core + lane] == gangs[i].buffer.writes(lane)
    }
  } by {
    prove gang_of(gangs, gangs[i].first_core + lane) == i
  }

  range_list(0, core_count(gangs)).map(core => {
    gang = gangs[gang_of(gangs, core)]
    gang.buffer.writes(core - gang.first_core)
  })
}

pub spec fn cores_of(gangs: [Gang]) -> List<Core> {
  opaque

  require are_in_order(gangs)
  claim result.size == core_count(gangs)
  claim every core in 0..result.size {
    gang = gangs[gang_of(gangs, core)]
    result[core] == gang.core(core - gang.first_core)
  }

  claim every i in 0..gangs.size {
    every lane in 0..gangs[i].size { result[gangs[i].first_core + lane] == gangs[i].core(lane) }
  } by {
    prove gang_of(gangs, gangs[i].first_core + lane) == i
  }

  range_list(0, core_count(gangs)).map(core => core_in(gangs, core))
}

spec fn core_in(gangs: [Gang], core: Int) -> Core {
  gang = gangs.get(gang_of(gangs, core)) else return new_core()
  if gang.first_core <= core < gang.end() { gang.core(core - gang.first_core) } else { new_core() }
}

pub spec fn times_of(gangs: [Gang]) -> List<Time> {
  opaque

  require are_in_order(gangs)
  claim result.size == core_count(gangs)
  claim every core in 0..result.size {
    gang = gangs[gang_of(gangs, core)]
    result[core] == gang.time(core - gang.first_core)
  }

  claim every i in 0..gangs.size {
    every lane in 0..gangs[i].size { result[gangs[i].first_core + lane] == gangs[i].time(lane) }
  } by {
    prove gang_of(gangs, gangs[i].first_core + lane) == i
  }

  range_list(0, core_count(gangs)).map(core => time_in(gangs, core))
}

spec fn time_in(gangs: [Gang], core: Int) -> Time {
  gang = gangs.get(gang_of(gangs, core)) else return Time {}
  if gang.first_core <= core < gang.end() { gang.time(core - gang.first_core) } else { Time {} }
}

// The gang is valid, and has its share of these cores and their times.
pub spec fn holds(gang: Gang, cores: [Core], times: [Time]) -> Bool {
  gang.is_valid() and gang.end() <= cores.size == times.size and every lane in 0..gang.size {
    gang.core(lane) == cores[gang.first_core + lane]
      and gang.time(lane) == times[gang.first_core + lane]
  }
}

// The gangs share out these cores. All but the last have the same size.
pub spec fn stand_for(gangs: [Gang], cores: [Core], times: [Time]) -> Bool {
  is_divided(gangs, cores.size) and every i in 0..gangs.size { holds(gangs[i], cores, times) }
}

pub spec fn is_divided(gangs: [Gang], cores: Int) -> Bool {
  opaque

  claim if result { are_in_order(gangs) and core_count(gangs) == cores } by {
    in_order(gangs, cores, gangs[0].size)
  }

  gangs.size > 0 and have_size(gangs, cores, gangs[0].size)
}

spec fn have_size(gangs: [Gang], cores: Int, size: GangSize) -> Bool {
  (gangs.size - 1) * size < cores <= gangs.size * size and every i in 0..gangs.size {
    gangs[i].first_core == i * size and gangs[i].size == min(size, cores - i * size)
  }
}

proof fn in_order(gangs: [Gang], cores: Int, size: GangSize) {
  require gangs.size > 0, have_size(gangs, cores, size)
  claim are_in_order(gangs) and core_count(gangs) == cores
}

// Division finds a core's gang and its lane.
pub proof fn found_by_division(gangs: [Gang], cores: Int, core: Int) {
  require is_divided(gangs, cores), 0 <= core < cores

  spec size = gangs[0].size
  claim core / size < gangs.size
    and gangs[core / size].first_core + core % size == core
    and core % size < gangs[core / size].size
}

pub spec fn have_places_of(gangs: [Gang], others: [Gang]) -> Bool {
  gangs.size == others.size and every i in 0..gangs.size {
    gangs[i].first_core == others[i].first_core and gangs[i].size == others[i].size
  }
}

pub proof fn still_divided(gangs: [Gang], before: [Gang], cores: Int) {
  require is_divided(before, cores), have_places_of(gangs, before)
  claim is_divided(gangs, cores)
}

pub spec fn are_valid(gangs: [Gang], cores: Int) -> Bool {
  opaque

  claim if result {
    is_divided(gangs, cores) and stand_for(gangs, cores_of(gangs), times_of(gangs))
  }

  is_divided(gangs, cores) and every i in 0..gangs.size { gangs[i].is_valid() }
}

// Gangs stand for just one list of cores.
pub proof fn only_cores(gangs: [Gang], cores: [Core], times: [Time]) {
  require stand_for(gangs, cores, times)
  claim are_valid(gangs, cores.size) and cores_of(gangs) == cores and times_of(gangs) == times
}

// The merge's view of the gangs is that of their cores.
pub proof fn ready_to_merge(gangs: [Gang], cores: Int, memory_size: Int) {
  require are_valid(gangs, cores), every core in cores_of(gangs) { core.writes.fit(memory_size) }
  claim writes_by_core(gangs) == writes_of(cores_of(gangs))
  claim every size in memory_size..address_limit + 1 { writes_fit(gangs, size) } by {
    prove every i in 0..gangs.size { gangs[i].buffer.fits(gangs[i].size, size) } by {
      gang_fits(gangs[i], cores_of(gangs), times_of(gangs), memory_size, size)
    }
  }
}

proof fn gang_fits(gang: Gang, cores: [Core], times: [Time], memory_size: Int, size: Int) {
  require holds(gang, cores, times),
    memory_size <= size,
    every core in cores { core.writes.fit(memory_size) }
  claim every lane in 0..lane_count {
    gang.buffer.writes(lane).fit(if lane < gang.size { size } else { 0 })
  }
}

pub proof fn same_cores(gangs: [Gang], before: [Gang], cores: Int) {
  require are_valid(before, cores), gangs.size == before.size
  require every i in 0..gangs.size { gangs[i].is_like(before[i]) }
  claim are_valid(gangs, cores)
    and cores_of(gangs) == cores_of(before)
    and times_of(gangs) == times_of(before)

  still_divided(gangs, before, cores)
  prove every i in 0..gangs.size { holds(gangs[i], cores_of(before), times_of(before)) }
  only_cores(gangs, cores_of(before), times_of(before))
}
