// Makes a crew from the cores of a checkpoint.

part of crew

pub fn Crew.restore(saved: [SavedCore]) -> Crew {
  require saved.size > 0
  spec cores = saved.map(core => core.core())
  claim result.cores == saved.size
  claim result.states() == cores and result.times() == cores.map(_ => Time {})

  var gangs = new_gangs(saved.size, lane_count)
  spec empty = gangs
  for edit gang in gangs { restore_gang(edit gang, saved) }

  proof still_divided(gangs, empty, saved.size)
  proof only_cores(gangs, cores, cores.map(_ => Time {}))
  Crew.of(gangs, saved.size)
}

fn restore_gang(edit gang: Gang, saved: [SavedCore]) {
  spec cores = saved.map(core => core.core())
  proved require is_new(gang), gang.end() <= saved.size
  claim holds(gang, cores, cores.map(_ => Time {}))
  claim (gang.first_core, gang.size) == (old gang.first_core, old gang.size)

  for lane in 0..gang.size {
    invariant every other in 0..gang.size {
      gang.core(other) == if other < lane { cores[gang.first_core + other] } else { new_core() }
    }

    gang.restore(lane, saved[gang.first_core + lane])
  }
}
