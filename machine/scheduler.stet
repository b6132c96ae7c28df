// Chooses the threads for each round, and the size of the gangs. It changes only the speed.
//
// Handing work to another thread takes microseconds, and a whole round often takes less. So the
// cores start in full gangs on the caller's thread, and spread out only for long rounds.

import ../lockstep { Count }
import ./convoy { break_even }
import ./crew { Crew }
import ./gang { Shared }
import ./row { lane_count }
import ./rules { all_carry_on, all_finished, run_all }

// The effort that's worth other threads, in instructions on one core at a time.
const long_round = 20_000

// A round that may be short runs this far on the caller's thread, and then in ever longer slices.
pub const first_slice = 1024
const slice_growth = 16

// Small gangs can't tell how well the cores would run together, so full ones get another try this
// often. Regrouping moves the stopped cores as well, so it's rarer by the share of idle gangs.
const rounds_between_tries = 256

// Gangs are made smaller only until there are this many, since each has room for sixteen cores.
const most_small_gangs = 64

// A package can't ask how many threads are free, so it's a guess for a caller who gives no limit.
const usual_threads = 4

// `expected` is the last round's effort, until a slice of this one says more. `small_gang_runs`
// adds up the active gangs of each round since the gangs were made small.
pub type Scheduler { expected: Effort = Effort {}, small_gang_runs: Int = 0 }

// The host's work for a round. The part `by_gang` is the same however few cores a gang has.
// It's only an estimate, which changes no result, so its arithmetic wraps.
type Effort { by_core: Int = 0, by_gang: Int = 0 }

pub fn Scheduler.new() -> Scheduler { Scheduler {} }

// Runs every core to the end of its round, on at most `max_threads` threads if that's given.
pub inline fn Scheduler.run(
  edit self,
  edit crew: Crew,
  shared: Shared,
  allowance: Size,
  max_threads: Count?,
) {
  spec start = (old crew).states()
  proved require shared.is_valid(), every core in start { core.used == 0 }

  // Nothing here depends on the threads, or on how the cores are shared out.
  claim crew.cores == old crew.cores and crew.times() == (old crew).times()
  claim crew.states() == run_all(start, shared.world(), allowance)

  if max_threads == 1 or crew.cores == 1 {
    if crew.cores > 1 { crew.regroup(lane_count) }
    crew.run(shared, allowance, none)
    return
  }

  @run_in_slices(edit crew, shared, allowance, max_threads)
  @expected = effort_of(crew, 1)
  @retry_full_gangs(edit crew)
}

// Each slice shows how long the next is likely to be, and so how it should be shared out.
inline fn Scheduler.run_in_slices(
  edit self,
  edit crew: Crew,
  shared: Shared,
  allowance: Size,
  max_threads: Count?,
) {
  spec start = (old crew).states()
  spec world = shared.world()
  proved require shared.is_valid(), every core in start { core.used == 0 }
  claim crew.cores == old crew.cores and crew.times() == (old crew).times()
  claim crew.states() == run_all(start, world, allowance)

  var limit = 0
  while limit < allowance and (limit == 0 or crew.is_any_ready()) {
    // Running in slices comes to the same as running once, as far as the last slice went.
    invariant crew.states() == run_all(start, world, limit) and crew.times() == (old crew).times()
    decreases allowance - limit

    done = limit
    limit = min(allowance, max(first_slice, done * slice_growth))
    if done > 0 { @expected = effort_of(crew, limit / done) }
    @split_gangs(edit crew, max_threads)
    threads = @threads_for(crew.active.size, max_threads)

    // A first slice is too short to be worth waking them for.
    if threads is not none {
      limit = min(allowance, max(limit, first_slice * slice_growth))
    }

    crew.run(shared, limit, threads)
    proof all_carry_on(start, world, done, limit)
  }

  proof if limit < allowance {
    all_finished(crew.states(), world, allowance)
    all_carry_on(start, world, limit, allowance)
  }
}

// Returns none if the caller's thread should run all the gangs.
inline fn Scheduler.threads_for(self, active_gangs: Size, max_threads: Count?) -> Count? {
  is_long = max(@expected.by_core, 0) +% @expected.by_gang >= long_round
  if active_gangs > 1 and is_long { max_threads else active_gangs } else { none }
}

// Makes a gang for each thread, if the cores are expected to run long one at a time.
inline fn Scheduler.split_gangs(self, edit crew: Crew, max_threads: Count?) {
  claim crew.is_regrouping_of(old crew)

  // With a thread for every core or two, threads are faster than vector instructions too.
  are_few = crew.cores < break_even * (max_threads else usual_threads)
  if @expected.by_core +% (if are_few { @expected.by_gang } else { 0 }) >= long_round {
    gang_count = min(max_threads else lane_count, most_small_gangs)
    crew.regroup(min(crew.cores.ceil_div(gang_count), lane_count))
  }
}

// Counts a round in small gangs, and goes back to full ones after enough of those.
inline fn Scheduler.retry_full_gangs(edit self, edit crew: Crew) {
  claim crew.is_regrouping_of(old crew)

  if crew.gangs[0].size == min(crew.cores, lane_count) { return }
  @small_gang_runs +%= crew.active.size
  if @small_gang_runs / crew.gangs.size >= rounds_between_tries {
    crew.regroup(lane_count)
    (@expected, @small_gang_runs) = (Effort {}, 0)
  }
}

// The effort of this round so far, times `factor`.
inline fn effort_of(crew: Crew, factor: Int) -> Effort {
  var effort = Effort {}
  for index in crew.active {
    gang = crew.gangs[index]
    effort.by_core +%= factor *% gang.effort_by_core()
    effort.by_gang +%= factor *% gang.effort_by_gang()
  }

  effort
}
