// Shares the cores out among gangs, and the gangs among host threads. It changes only the speed.
//
// Handing work to another thread takes microseconds, and a whole round often takes less. So the
// cores start in full gangs on the caller's thread, and spread out only for long rounds.

import ./convoy { break_even }
import ./gang { Gang, GangSize, Shared }
import ./row { lane_count }
import ./status { Status }
import ./step { Step }

// The effort that's worth other threads, in instructions on one core at a time.
const long_round = 20_000

// A round that may be short runs this far on the caller's thread, and then in ever longer slices.
pub const first_slice = 1024
const slice_growth = 16

// Small gangs can't tell how well the cores would run together, so full ones get another try this
// often.
const rounds_between_tries = 256

// Gangs are made smaller only until there are this many, since each has room for sixteen cores.
const most_small_gangs = 64

// A package can't ask how many threads are free, so it's a guess for a caller who gives no limit.
const usual_threads = 4

// All the gangs but the last have the same size. `expected` is the last round's effort.
pub type Crew {
  cores: Size,
  pub gangs: List<Gang>,
  expected: Effort = Effort {},
  rounds_spread: Size = 0,
}

// The host's work for a round. The part `by_gang` is the same however few cores a gang has.
type Effort { by_core: Int = 0, by_gang: Int = 0 }

pub fn Crew.new(cores: Size) -> Crew { Crew { cores, gangs: new_gangs(cores, lane_count) } }

fn new_gangs(cores: Size, size: GangSize) -> List<Gang> {
  List.filled_by(cores.ceil_div(size), i => Gang(i * size, min(size, cores - i * size)))
}

// Runs every core to the end of its round, on at most `max_threads` threads if that's given.
pub inline fn Crew.run(edit self, shared: Shared, allowance: Size, max_threads: Size?) {
  if max_threads == 1 or @cores == 1 {
    @regroup(lane_count)
    for edit gang in @gangs { gang.run(shared, allowance) }
    return
  }

  var limit = 0
  while limit < allowance and (limit == 0 or @gangs.any(gang => gang.ready() != 0)) {
    done = limit
    limit = min(allowance, max(first_slice, done * slice_growth))
    if done > 0 { @expected = @effort(limit / done) }
    if @wants_small_gangs(max_threads) {
      @regroup(min(@cores.ceil_div(min(max_threads else lane_count, most_small_gangs)), lane_count))
    }

    if @gangs.size > 1 and max(@expected.by_core, 0) + @expected.by_gang >= long_round {
      limit = min(allowance, max(limit, first_slice * slice_growth))
      @run_on_threads(shared, limit, max_threads else @gangs.size)
    } else {
      for edit gang in @gangs { gang.run(shared, limit) }
    }
  }

  @expected = @effort(1)
  if @gangs[0].size < min(@cores, lane_count) { @rounds_spread += 1 }
  if @rounds_spread == rounds_between_tries {
    @regroup(lane_count)
    (@expected, @rounds_spread) = (Effort {}, 0)
  }
}

// With a thread for every core or two, threads are faster than vector instructions too.
inline fn Crew.wants_small_gangs(self, max_threads: Size?) -> Bool {
  are_few = @cores < break_even * (max_threads else usual_threads)
  @expected.by_core + (if are_few { @expected.by_gang } else { 0 }) >= long_round
}

fn Crew.run_on_threads(edit self, shared: Shared, allowance: Size, threads: Size) {
  @gangs.parallel_chunks(@gangs.size.ceil_div(threads), (_, edit gangs) => {
    for edit gang in gangs { gang.run(shared, allowance) }
  })
}

// The effort of this round so far, times `factor`.
inline fn Crew.effort(self, factor: Int) -> Effort {
  var effort = Effort {}
  for gang in @gangs {
    effort.by_core += factor * gang.effort_by_core()
    effort.by_gang += factor * gang.effort_by_gang()
  }

  effort
}

inline fn Crew.regroup(edit self, size: GangSize) {
  if min(size, @cores) != @gangs[0].size { @gangs = regrouped(@gangs, @cores, size) }
}

// This works even in the middle of a round.
fn regrouped(before: [Gang], cores: Size, size: GangSize) -> List<Gang> {
  var gangs = new_gangs(cores, size)
  for from in before {
    for lane in 0..from.size {
      core = from.first_core + lane
      gangs[core / size].adopt(core % size, from, lane)
    }

    from.buffer.each_write((_, write) => {
      core = from.first_core + write.lane()
      gangs[core / size].buffer.add(write.in_lane(core % size))
    })
  }

  gangs
}

// Performs the synchronizing instructions on the merged memory. Returns the round's ticks.
pub inline fn Crew.end_round(edit self, program: [Step], edit memory: [u8]) -> Int {
  var longest = 0, turns = 0
  for gang in @gangs {
    longest = max(longest, gang.longest)
    turns += gang.synchronizing.count_ones()
  }

  for edit gang in @gangs { gang.end_round(program, edit memory, longest, turns) }
  longest + turns
}

pub fn Crew.is_running(self) -> Bool { @gangs.any(gang => gang.running != 0) }

pub fn Crew.status(self, core: Size) -> Status {
  size = @gangs[0].size
  @gangs[core / size].statuses[core % size]
}
