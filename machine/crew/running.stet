// Runs the gangs, on the caller's thread or on several.

part of crew

// Whether any core would go on in this round, if its allowance let it.
pub inline fn Crew.is_any_ready(self) -> Bool {
  claim result or every core in @states() { not core.is_ready() } by {
    if not result { none_is_ready(@gangs, @states(), @times()) }
  }

  for index in @active {
    if @gangs[index].ready() != 0 { return true }
  }

  false
}

// Runs each core until it has used `allowance` in this round, or can't go on. It uses this many
// threads, or else the caller's. Another call with a larger allowance carries on.
pub inline fn Crew.run(edit self, shared: Shared, allowance: Size, threads: Count?) {
  proved require shared.is_valid(), every core in @states() { core.used <= allowance }
  proved require threads is none or @active.size > 0
  claim @cores == old @cores and @times() == (old self).times()
  claim @states() == run_all((old self).states(), shared.world(), allowance)

  spec (cores, times) = (@states(), @times())
  if threads is some(count) {
    // Finding each thread's active gangs can make a round half as long again. So it's only done
    // when so many are idle that equal shares of the whole list would be unfair.
    if 4 * @active.size > 3 * @gangs.size {
      share_all(edit @gangs, shared, allowance, count)
    } else {
      share_active(edit @gangs, @active, shared, allowance, count)
    }
  } else {
    run_active(edit @gangs, 0, @active, shared, allowance)
  }

  proof all_have_run(@gangs, old @gangs, cores, times, shared.world(), allowance)
  proof only_cores(@gangs, run_all(cores, shared.world(), allowance), times)
  proof still_active(@active, @gangs, old @gangs)
}

// `gangs` is the part of the crew's list from index `start` on, and `active` is that part's. An
// idle gang has run as the rules say by doing nothing.
inline fn run_active(
  edit gangs: [Gang],
  start: Size,
  active: [Size],
  shared: Shared,
  allowance: Size,
) {
  proved require shared.is_valid(), can_run(gangs, allowance), are_active_from(start, active, gangs)
  claim have_run(gangs, old gangs, shared.world(), allowance)

  for done, index in active {
    spec reached = if done < active.size { active[done] - start } else { gangs.size }

    invariant are_run_up_to(reached, gangs, old gangs, shared.world(), allowance)

    gangs[index - start].run(shared, allowance)
  }
}

// Each thread gets an equal number of the gangs, idle or not.
fn share_all(edit gangs: [Gang], shared: Shared, allowance: Size, threads: Count) {
  require gangs.size > 0
  proved require shared.is_valid(), can_run(gangs, allowance)
  claim have_run(gangs, old gangs, shared.world(), allowance)

  gangs.parallel_chunks(gangs.size.ceil_div(threads), (start, edit share) => {
    // No other thread has touched this share, whichever of them starts first.
    prove every i in 0..share.size { identical(share[i], (old gangs)[start + i]) }
    for edit gang in share { gang.run(shared, allowance) }
  })
}

// Each thread gets an equal number of the active gangs, wherever in the list they are.
fn share_active(
  edit gangs: [Gang],
  active: [Size],
  shared: Shared,
  allowance: Size,
  threads: Count,
) {
  require active.size > 0
  proved require shared.is_valid(), can_run(gangs, allowance), are_active(active, gangs)
  claim have_run(gangs, old gangs, shared.world(), allowance)

  bounds = bounds_for(active, active.size.ceil_div(threads))
  parallel.parts(edit gangs, bounds, (k, edit share) => {
    invariant are_run_up_to(bounds[k], gangs, old gangs, shared.world(), allowance)

    // The shares don't overlap, so this one is still as it was.
    prove every i in 0..share.size { identical(share[i], (old gangs)[bounds[k] + i]) }
    own = active_between(active, bounds[k], bounds[k + 1])
    run_active(edit share, bounds[k], own, shared, allowance)
  })
}

// Where each share starts if it's to have this many active gangs, and then where the last one ends.
fn bounds_for(active: [Size], share_size: Count) -> List<Int> {
  proved require active.size > 0, is_ascending(active)
  claim result.size >= 2
    and result[0] == active[0]
    and result[result.size - 1] == active[active.size - 1] + 1
  claim every k in 0..result.size {
    every j in 0..=k { 0 <= result[j] <= result[k] }
  }

  var bounds = List.filled_by(active.size.ceil_div(share_size), k => Int(active[k * share_size]))
  bounds.push(active[active.size - 1] + 1)
  bounds
}

fn active_between(active: [Size], start: Int, end: Int) -> [Size] {
  proved require is_ascending(active), start <= end
  claim is_ascending(result)
  claim every index: Size {
    result.has(index) == (start <= index < end and active.has(index))
  }

  later = active[active.partition_point(index => index < start)..]
  later[..later.partition_point(index => index < end)]
}
