// Gives the cores' times, registers, faults and statuses in order of core, whichever gang has them.

part of crew

// Returns each core's time, and starts it again from zero.
pub fn Crew.take_times(edit self) -> List<CoreTime> {
  spec cores = (old self).states()
  spec times = (old self).times()
  claim @cores == old @cores and @states() == cores
  claim @times() == cores.map(_ => Time {})
  claim result.size == times.size and every id in 0..times.size { as_time(result[id]) == times[id] }

  var taken = List<CoreTime>()
  taken.reserve_exact(@cores)
  spec before = @gangs
  for done, edit gang in @gangs {
    invariant have_places_of(@gangs, before) and taken.size == cores_before(before, done)
    invariant every i in 0..@gangs.size {
      if i < done {
        holds(@gangs[i], cores, cores.map(_ => Time {}))
      } else {
        identical(@gangs[i], before[i])
      }
    }

    proof follows(before, done)
    prove holds(gang, cores, times)
    for lane in 0..gang.size {
      invariant taken.size == gang.first_core + lane
      invariant every id in 0..taken.size { as_time(taken[id]) == times[id] }

      taken.push(gang.times.of(lane))
    }

    gang.times = Times {}
    prove holds(gang, cores, cores.map(_ => Time {}))
  }

  proof only_cores(@gangs, cores, cores.map(_ => Time {}))
  taken
}

// Copies some of each core's registers to its item of `copies`.
pub fn Crew.copy_registers(self, numbers: [u8], edit copies: [[u64; 256]]) {
  proved require copies.size == @cores
  spec cores = @states()
  claim every id in 0..copies.size { is_copied(copies[id], cores[id], numbers, (old copies)[id]) }

  for done, gang in @gangs {
    invariant are_copied(copies, cores, numbers, old copies, cores_before(@gangs, done))

    for lane in 0..gang.size {
      invariant are_copied(copies, cores, numbers, old copies, gang.first_core + lane)

      copy_lane(gang, lane, numbers, edit copies[gang.first_core + lane])
    }
  }
}

inline fn copy_lane(gang: Gang, lane: Lane, numbers: [u8], edit registers: [u64; 256]) {
  claim is_copied(registers, gang.core(lane), numbers, old registers)

  for number in numbers { registers[number] = gang.register(lane, register(number)) }
}

// Returns the faults of the cores that aren't marked in `is_listed`, and marks those.
pub fn Crew.list_faults(
  self,
  edit is_listed: [Bool],
  before: ProofOnly<List<Core>>,
) -> List<CoreFault> {
  spec cores = @states()
  proved require stay_stopped(before, cores), marks_faults(is_listed, before)
  claim result == faults_between(before, cores, @cores) and marks_faults(is_listed, cores)

  var faults = List<CoreFault>()
  proof unfold faults_between(before, cores, 0)
  for done, gang in @gangs {
    invariant faults == faults_between(before, cores, cores_before(@gangs, done))
    invariant are_marked_up_to(cores_before(@gangs, done), is_listed, before, cores)

    for lane in 0..gang.size {
      invariant faults == faults_between(before, cores, gang.first_core + lane)
      invariant are_marked_up_to(gang.first_core + lane, is_listed, before, cores)

      core = gang.first_core + lane
      proof unfold faults_between(before, cores, core + 1)
      if gang.statuses[lane] is :faulted(fault) and not is_listed[core] {
        faults.push(CoreFault { core, fault })
        is_listed[core] = true
      }
    }
  }

  faults
}

// The lowest core that has faulted, and its fault.
pub fn Crew.first_fault(self) -> (Size, Fault)? {
  spec cores = @states()
  claim if result is some((core, fault)) {
    first_faulted(cores) == core and cores[core].status == :faulted(fault)
  } else {
    first_faulted(cores) is none
  }

  for done, gang in @gangs {
    invariant every id in 0..cores_before(@gangs, done) { cores[id].status is not :faulted(_) }

    for lane in 0..gang.size {
      invariant every id in 0..gang.first_core + lane { cores[id].status is not :faulted(_) }

      if gang.statuses[lane] is :faulted(fault) { return (gang.first_core + lane, fault) }
    }
  }

  none
}

pub fn Crew.is_running(self) -> Bool {
  claim result == any core in @states() { core.status is :running }

  proof who_is_running(@gangs, @states(), @times())
  @active.any(index => @gangs[index].running != 0)
}

pub fn Crew.status(self, core: Size) -> Status {
  proved require core < @cores
  claim result == @states()[core].status

  proof found_by_division(@gangs, @cores, core)
  size = @gangs[0].size
  @gangs[core / size].statuses[core % size]
}

pub fn Crew.next_instruction(self, core: Size) -> u64 {
  proved require core < @cores
  claim result == @states()[core].next

  proof found_by_division(@gangs, @cores, core)
  size = @gangs[0].size
  @gangs[core / size].next[core % size]
}
