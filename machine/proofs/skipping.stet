// Why a loop over a crew's active gangs can skip all the others.

part of crew

// Whether these are indexes of gangs, in order, and all the other gangs are idle.
spec fn are_active(active: [Size], gangs: [Gang]) -> Bool { are_active_from(0, active, gangs) }

// The same, for the part of a crew's list from index `start` on.
spec fn are_active_from(start: Int, active: [Size], gangs: [Gang]) -> Bool {
  is_ascending(active)
    and (every k in 0..active.size { start <= active[k] < start + gangs.size })
    and every i in 0..gangs.size {
      gangs[i].is_idle() or any k in 0..active.size { active[k] == start + i }
    }
}

spec fn is_ascending(indexes: [Size]) -> Bool {
  opaque
  every k in 0..indexes.size {
    every j in 0..k { indexes[j] < indexes[k] }
  }
}

spec fn is_idle(core: Core) -> Bool {
  core.status is not :running
    and core.used == 0
    and not core.is_waiting
    and core.writes == no_writes()
}

proof fn has_idle_cores(gang: Gang) {
  require gang.is_valid()
  claim gang.is_idle() == every lane in 0..gang.size { is_idle(gang.core(lane)) }

  empty_log(gang.buffer)
}

// A gang stays idle if its cores do.
proof fn still_active(active: [Size], gangs: [Gang], before: [Gang]) {
  require are_active(active, before), have_places_of(gangs, before)
  require every i in 0..gangs.size {
    gangs[i].is_valid() and before[i].is_valid() and every lane in 0..gangs[i].size {
      not is_idle(before[i].core(lane)) or is_idle(gangs[i].core(lane))
    }
  }

  claim are_active(active, gangs)

  prove every i in 0..gangs.size { not before[i].is_idle() or gangs[i].is_idle() } by {
    has_idle_cores(before[i])
    has_idle_cores(gangs[i])
  }
}

// How many gangs a loop has run or skipped, once it has done this many of the active ones.
pub spec fn Crew.gangs_passed(self, done: Int) -> Int {
  if 0 < done <= @active.size { @active[done - 1] + 1 } else { 0 }
}

pub spec fn Crew.cores_passed(self, done: Int) -> Int { cores_before(@gangs, @gangs_passed(done)) }

// The index of the gang that it comes to next, or else the end.
pub spec fn Crew.next_active(self, done: Int) -> Int { @active.get(done) else @gangs.size }

// On its way there, it skips only idle gangs, whose cores have no writes and take no turns.
pub proof fn skips_only_idle(crew: Crew, done: Int) {
  require 0 <= done <= crew.active.size

  spec from = crew.gangs_passed(done)
  spec to = crew.next_active(done)
  spec start = crew.cores_passed(done)
  spec end = cores_before(crew.gangs, to)
  spec cores = crew.states()
  claim 0 <= from <= to <= crew.gangs.size and every i in from..to { crew.gangs[i].is_idle() }
  claim 0 <= start <= end <= cores.size
  claim every id in start..end { is_idle(cores[id]) }
  claim every id in start..end { writes_by_core(crew.gangs)[id] == no_writes() }
  claim turns(cores[..end]) == turns(cores[..start])

  prove every id in start..end { is_idle(cores[id]) } by {
    gang = crew.gangs[gang_of(crew.gangs, id)]
    has_idle_cores(gang)
    prove cores[id] == gang.core(id - gang.first_core)
  }
}

// So the end of a round changes neither those gangs nor the memory.
proof fn skips_no_update(crew: Crew, done: Int, queue: Queue) {
  require 0 <= done <= crew.active.size, queue.cores == crew.states()

  spec from = crew.gangs_passed(done)
  spec to = crew.next_active(done)
  claim 0 <= from <= to <= crew.gangs.size
  claim queue.memory_for(cores_before(crew.gangs, to)) == queue.memory_for(crew.cores_passed(done))
  claim every i in from..to {
    holds(crew.gangs[i], queue.cores_after(), times_after(crew.times(), queue.cores))
  }

  skips_only_idle(crew, done)
  nothing_waits(queue, crew.cores_passed(done), cores_before(crew.gangs, to))
}
