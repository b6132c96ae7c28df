// How a list of gangs stands for the machine's cores, for the claims about them all.

import ./gang { Gang }
import ./row { lane_count }
import ./rules { Writes }

// Each gang's cores follow those of the one before.
pub spec fn are_in_order(gangs: [Gang]) -> Bool {
  opaque

  claim if result {
    gangs.size > 0
      and gangs[0].first_core == 0
      and (every i in 0..gangs.size { gangs[i].end() <= core_count(gangs) })
      and every j in 0..gangs.size {
        every i in 0..j { gangs[i].end() <= gangs[j].first_core }
      }
  }

  gangs.size > 0
    and gangs[0].first_core == 0
    and (every i in 1..gangs.size { gangs[i].first_core == gangs[i - 1].end() })
    and every j in 0..gangs.size {
      every i in 0..j { gangs[i].end() <= gangs[j].first_core }
    }
}

pub spec fn core_count(gangs: [Gang]) -> Int { cores_before(gangs, gangs.size) }

pub spec fn cores_before(gangs: [Gang], index: Int) -> Int {
  if 0 < index <= gangs.size { gangs[index - 1].end() } else { 0 }
}

pub proof fn follows(gangs: [Gang], index: Int) {
  require are_in_order(gangs), 0 <= index < gangs.size
  claim gangs[index].first_core == cores_before(gangs, index)

  unfold are_in_order(gangs)
}

// The index of the gang that has a core.
pub spec fn gang_of(gangs: [Gang], core: Int) -> Int {
  opaque

  claim if are_in_order(gangs) and 0 <= core < core_count(gangs) {
    0 <= result < gangs.size and gangs[result].first_core <= core < gangs[result].end()
  }

  found = gangs.find_where(gang => core < gang.end()) else 0
  proof if are_in_order(gangs) { follows(gangs, found) }
  found
}

// Whether each gang's writes are by its own cores, and inside memory.
pub spec fn writes_fit(gangs: [Gang], memory_size: Int) -> Bool {
  every i in 0..gangs.size { gangs[i].buffer.fits(gangs[i].size, memory_size) }
}

// What each core has stored in this round.
pub spec fn writes_by_core(gangs: [Gang]) -> List<Writes> {
  opaque

  require are_in_order(gangs)
  claim result.size == core_count(gangs)
  claim every core in 0..result.size {
    gang = gangs[gang_of(gangs, core)]
    result[core] == gang.buffer.writes(core - gang.first_core)
  }

  claim every i in 0..gangs.size {
    every lane in 0..gangs[i].size {
      result[gangs[i].first_core + lane] == gangs[i].buffer.writes(lane)
    }
  } by {
    prove gang_of(gangs, gangs[i].first_core + lane) == i
  }

  range_list(0, core_count(gangs)).map(core => {
    gang = gangs[gang_of(gangs, core)]
    gang.buffer.writes(core - gang.first_core)
  })
}
