// Ends a round, once the cores have run and their writes have been merged.

part of crew

// The most instructions that any core ran in this round, and how many cores synchronize.
pub inline fn Crew.round_length(self) -> (Size, Size) {
  spec cores = @states()
  claim result == (longest(cores), turns(cores))

  var most: Size = 0, all_turns: Size = 0
  for done, index in @active {
    invariant all_turns == turns(cores[..@cores_passed(done)])
    invariant most <= longest(cores)
      and every i in 0..@gangs_passed(done) { @gangs[i].longest <= most }

    proof skips_only_idle(self, done)
    gang = @gangs[index]
    proof follows(@gangs, index)
    prove holds(gang, cores, @times())
    proof counts_turns(gang, cores, lane_count)
    most = max(most, gang.longest)
    all_turns += gang.synchronizing.count_ones()
  }

  proof skips_only_idle(self, @active.size)
  prove every id in 0..cores.size { cores[id].used <= most } by {
    gang = @gangs[gang_of(@gangs, id)]
    prove cores[id] == gang.core(id - gang.first_core) and gang.is_valid()
  }

  (most, all_turns)
}

// Performs the synchronizing instructions on the merged memory. The other two numbers are those of
// `round_length`.
pub inline fn Crew.end_round(
  edit self,
  program: [Step],
  edit memory: [u8],
  most: Size,
  all_turns: Size,
  queue: ProofOnly<Queue>,
  memory_size: ProofOnly<Int>,
) {
  proved require most == longest(queue.cores), all_turns == turns(queue.cores)
  proved require every time in times_after(@times(), queue.cores) { time.fits() }
  proved require queue.cores == @states(), queue.memory == memory
  proved require are_steps_for(program, queue.program), memory_size <= memory.size <= address_limit
  proved require every core in queue.cores { core.is_sound(queue.program, memory_size) }
  claim @cores == old @cores
  claim @states() == queue.cores_after() and memory == queue.memory_for(@cores)
  claim @times() == times_after((old self).times(), queue.cores)

  // No gang whose cores have all stopped is active in the next round.
  claim every index in @active { @gangs[index].running != 0 }

  spec times = times_after(@times(), queue.cores)
  spec (start, before) = (@times(), @gangs)
  var has_any_stopped = false
  for done, index in @active {
    invariant have_places_of(@gangs, before)
      and memory == queue.memory_for((old self).cores_passed(done))
    invariant every i in 0..@gangs.size {
      if i < (old self).gangs_passed(done) {
        holds(@gangs[i], queue.cores_after(), times)
      } else {
        identical(@gangs[i], before[i])
      }
    }

    proof skips_no_update(old self, done, queue)
    edit gang = @gangs[index]
    proof follows(before, index)
    prove holds(gang, queue.cores, start)
    prove every lane in 0..gang.size {
      gang.core(lane).used <= most and times[gang.first_core + lane].fits()
    }

    gang.end_round(program, edit memory, most, all_turns, queue, memory_size)
    prove holds(gang, queue.cores_after(), times)
    has_any_stopped |= gang.running == 0
  }

  proof skips_no_update(old self, @active.size, queue)
  proof still_divided(@gangs, before, @cores)
  proof only_cores(@gangs, queue.cores_after(), times)
  prove every gang in @gangs { gang.running != 0 or gang.is_idle() } by { has_idle_cores(gang) }
  if has_any_stopped { @active = without_idle(@active, @gangs) }
}

fn without_idle(active: [Size], gangs: [Gang]) -> List<Size> {
  proved require are_active(active, gangs)
  claim are_active(result, gangs) and every index in result { not gangs[index].is_idle() }

  active.filter(index => not gangs[index].is_idle())
}
