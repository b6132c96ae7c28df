// The rules that a payment network relies on, stated from outside the package.

import ./instruction { decode }
import ./lockstep {
  Config, Count, Machine, Report, Segment, most_rounds, most_ticks, restores_what_was_saved,
  starts_level,
}

// Some input, and then a run. The two replicas differ only in their threads.
pub data Call {
  address: Int,
  input: List<u8>,
  max_rounds: Size,
  max_overlaps: Count,
  primary_threads: Count?,
  standby_threads: Count?,
}

// A standby never drifts from its primary, whatever the program, the input and the threads.
pub fn standby_keeps_up(program: [u8], config: Config, calls: [Call]) -> Bool {
  claim if succeeds { result }

  var primary = Machine(program, config), standby = Machine(program, config)
  for call in calls {
    invariant standby.is_replica_of(primary)

    if make(call, edit primary, call.primary_threads)
        != make(call, edit standby, call.standby_threads) {
      return false
    }

    if not look_the_same(primary, standby) { return false }
  }

  true
}

// A host hears of a core's fault exactly once, in the report of the run in which it happens,
// however it splits the rounds into runs. From then on, it's never told that the machine has
// halted.
pub fn hears_of_a_fault_once(program: [u8], config: Config, calls: [Call], core: Size) -> Bool {
  require core < config.cores
  claim if succeeds { result }

  var machine = Machine(program, config), times_listed = 0
  for call in calls {
    invariant times_listed == Int(machine.status(core) is :faulted(_))

    report = make(call, edit machine, call.primary_threads)
    times_listed += report.faults.count(listed => listed.core == core)
    if machine.status(core) is :faulted(fault) {
      if times_listed != 1 or report.outcome is :halted { return false }
      if report.faults.any(listed => listed.core == core and listed.fault != fault) { return false }
    } else if times_listed != 0 {
      return false
    }
  }

  true
}

// The clock starts at 0, and is always the total of the ticks in all the reports so far, however
// the rounds are split into runs and whatever is written between them.
pub fn clock_adds_up(program: [u8], config: Config, calls: [Call]) -> Bool {
  claim if succeeds { result }

  var machine = Machine(program, config), total = 0
  has_clock = decode(program).any(found => found.operation is :clock)
  for call in calls {
    invariant not has_clock or machine.clock == total

    total += make(call, edit machine, call.primary_threads).ticks
  }

  not has_clock or machine.clock == total
}

// A standby can join any primary, at any point in a segment, with nothing but bytes. Neither the
// checkpoint nor the segment is refused. However the standby splits its following into calls, it's
// in the primary's state whenever it says that it has caught up.
pub fn standby_catches_up(take original: Machine, calls: [Call], follows: [Call]) -> Bool {
  require original.rounds_run <= most_rounds, original.clock <= most_ticks
  claim succeeds and result

  var primary = original
  primary.start_recording()
  proof restores_what_was_saved(primary)
  var standby = Machine.restore(primary.save(), primary.config)
  proof starts_level(standby, primary)
  for call in calls {
    invariant standby.is_behind(primary)

    _ = make(call, edit primary, call.primary_threads)
  }

  segment = Segment(primary.take_segment())
  for call in follows {
    invariant standby.is_led_to(primary, segment)

    progress = standby.follow(segment, call.max_rounds, call.standby_threads, call.max_overlaps)
    if progress.is_caught_up {
      // This includes what a caller can't look at, such as each core's next instruction.
      prove standby.is_replica_of(primary)
      if not look_the_same(primary, standby) { return false }
    }
  }

  true
}

// Input that doesn't fit is refused by both, and the run goes ahead without it.
inline fn make(call: Call, edit machine: Machine, threads: Count?) -> Report {
  machine.write(call.address, call.input) catch _ {}
  machine.run(call.max_rounds, threads, call.max_overlaps)
}

fn look_the_same(a: Machine, b: Machine) -> Bool {
  claim if a.is_replica_of(b) { result }

  if a.config != b.config or a.rounds_run != b.rounds_run or a.memory() != b.memory() {
    return false
  }

  for core in 0..a.config.cores {
    if a.registers(core) != b.registers(core) or a.status(core) != b.status(core) { return false }
  }

  true
}
