// How a gang's lanes stand for cores, and what each way of running them has to keep true.

part of gang

pub spec fn Shared.world(self) -> World {
  World {
    program: @instructions,
    memory: @memory,
    memory_size: @memory_size,
    core_count: @core_count,
    clock: Int(@clock),
  }
}

pub spec fn Shared.is_valid(self) -> Bool { are_steps_for(@program, @instructions) }

pub spec fn Gang.core(self, lane: Lane) -> Core {
  Core {
    registers: column(@registers, lane),
    next: @next[lane],
    status: @statuses[lane],
    used: Int(@used[lane]),
    is_waiting: has_lane(@synchronizing, lane),
    writes: @buffer.writes(lane),
  }
}

pub spec fn Gang.time(self, lane: Lane) -> Time { @times.time(lane) }

// Its sets of lanes agree with its cores, and its spare lanes have done nothing.
pub spec fn Gang.is_consistent(self) -> Bool {
  every lane in 0..lane_count {
    has_lane(@running, lane) == (lane < @size and @statuses[lane] is :running)
      and (has_lane(@running, lane) or not has_lane(@synchronizing, lane))
      and (lane < @size or (@used[lane] == 0 and @buffer.writes(lane) == no_writes()))
  }
}

pub spec fn Gang.is_valid(self) -> Bool {
  @is_consistent()
    and (every lane in 0..lane_count { Int(@used[lane]) <= @longest })
    and (@longest == 0 or any lane in 0..@size { Int(@used[lane]) == @longest })
}

// Each of its cores has run as the rules say.
pub spec fn Gang.has_run_from(self, before: Gang, world: World, allowance: Int) -> Bool {
  (@first_core, @size, @times) == (before.first_core, before.size, before.times)
    and @longest <= allowance
    and every lane in 0..@size {
      @core(lane) == before.core(lane).run(@first_core + lane, world, allowance)
    }
}

// Some of the cores in `lanes` have gone on, each as the rules say, and the others are as they
// were.
spec fn Gang.goes_on_from(self, before: Gang, lanes: Lanes, world: World, allowance: Int) -> Bool {
  @is_consistent()
    and (@first_core, @size, @times, @longest)
      == (before.first_core, before.size, before.times, before.longest)
    and every lane in 0..lane_count {
      if has_lane(lanes, lane) {
        is_on_course(@core(lane), before.core(lane), @first_core + lane, world, allowance)
      } else {
        @core(lane) == before.core(lane)
      }
    }
}

// Whether a core that was `start` will still end its round as it would have.
spec fn is_on_course(core: Core, start: Core, id: Int, world: World, allowance: Int) -> Bool {
  start.used <= core.used <= allowance
    and core.run(id, world, allowance) == start.run(id, world, allowance)
}

spec fn running_core(registers: [u64], next: u64, used: Int, writes: Writes) -> Core {
  Core { registers, next, status: :running, used, is_waiting: false, writes }
}

// The core that the lone interpreter is running.
spec fn lone_core(at: Cursor, ending: Ending?, r: [u64], writes: Writes, allowance: Int) -> Core {
  is_waiting = ending == :synchronizing
  Core {
    registers: column(r, 0),
    next: at.next,
    status: match ending {
      some(:halted) => :halted
      some(:faulted(cause)) => :faulted(Fault { instruction: at.next, cause })
      else => :running
    },
    used: allowance - Int(at.remaining()) - Int(is_waiting),
    is_waiting,
    writes,
  }
}

// Nothing has changed between one core's registers.
spec fn has_same_gaps(r: [u64], before: [u64]) -> Bool {
  opaque

  r.size == before.size and every i in 0..r.size { i % lane_count == 0 or r[i] == before[i] }
}

proof fn own_registers(all: Registers, before: Registers, lane: Lane) {
  spec end = lane + own_registers_size

  require has_same_gaps(all[lane..end], before[lane..end])
  require all[..lane] == before[..lane], all[end..] == before[end..]

  claim column(all, lane) == column(all[lane..end], 0)
  claim column(before, lane) == column(before[lane..end], 0)
  claim every other in 0..lane_count {
    other == lane or column(all, other) == column(before, other)
  }
}
