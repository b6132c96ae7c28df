// What the whole machine does in a round, and in a run.

part of rules

// How a core has spent its ticks.
pub spec data Time { working: Int = 0, waiting_for_merge: Int = 0, waiting_for_turns: Int = 0 }

// No core's round depends on another's.
pub spec fn run_all(cores: [Core], world: World, allowance: Int) -> List<Core> {
  opaque

  claim result.size == cores.size
  claim every id in 0..cores.size { result[id] == cores[id].run(id, world, allowance) }

  range_list(0, cores.size).map(id => cores[id].run(id, world, allowance))
}
