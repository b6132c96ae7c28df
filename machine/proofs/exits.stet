// What the vector interpreter does to each of its cores.

part of gang

// Whether the cores' exit, if they take one, is what this effect means for one of them.
spec fn is_exit_for(exit: Exit?, effect: Effect, lane: Lane, target: u64, own_target: u64) -> Bool {
  match exit {
    none => effect is :set(_) | :load(_, _) | :store(_, _, _)
    some(:branch(lanes)) => if has_lane(lanes, lane) {
      effect.target() == target
    } else {
      effect is :go_on
    }
    some(:branch_each) => effect == :jump(own_target)
    some(:synchronize) => effect is :synchronize
    else => false
  }
}

// A core that was at this step, once it has taken that exit or else gone straight on.
spec fn after_exit(core: Core, exit: Exit?, lane: Lane, program: [Step], own_target: u64) -> Core {
  following = core.next +% 1
  target = if program.get(Int(core.next)) is some(step) { step.n } else { 0 }
  match exit {
    none => Core { ..core, next: following, used: core.used + 1 }
    some(:branch(lanes)) => {
      Core {
        ..core,
        next: if has_lane(lanes, lane) { target } else { following },
        used: core.used + 1,
      }
    }
    some(:branch_each) => Core { ..core, next: own_target, used: core.used + 1 }
    some(:synchronize) => Core { ..core, next: following, is_waiting: true }
    else => core
  }
}

spec fn lane_core(r: Registers, buffer: WriteBuffer, lane: Lane, at: Int, used: Int) -> Core {
  running_core(column(r, lane), u64.wrap(at), used, buffer.writes(lane))
}

// The parts of a gang that the vector interpreter edits.
spec data Rows { r: Registers, buffer: WriteBuffer, next: Row }

spec fn Rows.has_lane_of(self, other: Rows, lane: Lane) -> Bool {
  column(@r, lane) == column(other.r, lane)
    and @buffer.writes(lane) == other.buffer.writes(lane)
    and @next[lane] == other.next[lane]
}

// A core of a group, while its convoy has its position and its count.
spec fn Gang.moving_core(self, convoy: Convoy, route: Route, lane: Lane) -> Core {
  next = convoy.place(@next, lane)
  Core { ..@core(lane), next, used: route.used(lane, next) - Int(has_lane(@synchronizing, lane)) }
}

// The same as `goes_on_from`, while a convoy is running.
spec fn Gang.moves_on_from(
  self,
  convoy: Convoy,
  route: Route,
  before: Gang,
  group: Lanes,
  world: World,
  allowance: Int,
) -> Bool {
  @is_consistent()
    and (@first_core, @size, @times, @longest)
      == (before.first_core, before.size, before.times, before.longest)
    and convoy.is_valid(route, allowance)
    and every lane in 0..lane_count {
      if has_lane(group, lane) {
        is_on_course(
          @moving_core(convoy, route, lane),
          before.core(lane),
          @first_core + lane,
          world,
          allowance,
        )
          and lane < @size
          and (has_lane(@ready(), lane) or not has_lane(convoy.members, lane))
      } else {
        @core(lane) == before.core(lane) and not has_lane(convoy.members, lane)
      }
    }
}

spec fn quotient(x: u64, y: u64, wants_remainder: Bool) -> u64 {
  if y == 0 { 0 } else if wants_remainder { x % y } else { x / y }
}

// Each lane's instructions before a straight run, and how many they have all run since.
spec data LanesUsed { first: List<Int>, since: Int }

spec fn LanesUsed.of(self, lane: Lane) -> Int { (@first.get(lane) else 0) + @since }
