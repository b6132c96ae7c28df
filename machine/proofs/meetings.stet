// What a Convoy's meetings and deadline say about its cores.

part of convoy

// Where a member is in the program.
pub spec fn Convoy.position(self, lane: Lane) -> u64 {
  if has_lane(@active, lane) { @next } else { @waits[lane] }
}

// The same for any lane, where `positions` has those of the others.
pub spec fn Convoy.place(self, positions: Row, lane: Lane) -> u64 {
  if has_lane(@members, lane) { @position(lane) } else { positions[lane] }
}

// The instructions that a core has used, if it's at this position.
pub spec fn Route.used(self, lane: Lane, position: u64) -> Int { Int(position -% @origins[lane]) }

pub spec fn Convoy.is_valid(self, route: Route, allowance: Int) -> Bool {
  opaque

  claim if result { is_subset(@active, @members) and @next <= @nearest.at }

  @is_stack(route.later) and @next <= @nearest.at and @is_within(route.origins, allowance)
}

// No member would go past its allowance by going straight on to the deadline.
spec fn Convoy.is_within(self, origins: Row, allowance: Int) -> Bool {
  0 <= allowance <= Size.largest()
    and @credit <= patience
    and (@credit >= 0 or @deadline == 0)
    and every lane in 0..lane_count {
      used = Int(@position(lane) -% origins[lane])
      not has_lane(@members, lane)
        or (used <= allowance and used + Int(@deadline) - Int(@position(lane)) <= allowance)
    }
}

// The meetings by level, from the farthest at 0 to the nearest at `depth`.
spec fn Convoy.meeting(self, later: Meetings, level: Int) -> Meeting {
  if 0 <= level < min(@depth, later.size) { later[level] } else { @nearest }
}

spec fn Convoy.is_stack(self, later: Meetings) -> Bool {
  opaque

  claim if result { @depth <= later.size and is_subset(@active, @members) }

  @is_sorted(later)
    and @has_room(later)
    and is_subset(@active, @members)
    and every lane in 0..lane_count {
      not has_lane(@members, lane) or has_lane(@active, lane) or @is_waiting(later, lane)
    }
}

spec fn Convoy.is_sorted(self, later: Meetings) -> Bool {
  @meeting(later, 0).at == u64.max_value()
    and (every level in 0..@depth + 1 { is_subset(@active, @meeting(later, level).lanes) })
    and every b in 0..@depth + 1 {
      every a in 0..b { @meeting(later, a).at > @meeting(later, b).at }
    }
}

// Apart from the spare ones, each meeting has a core of its own, which no nearer one has.
spec fn Convoy.has_room(self, later: Meetings) -> Bool {
  @depth <= spare_meetings + missing(@active) and every level in 0..@depth + 1 {
    level <= spare_meetings + 1 + missing(@meeting(later, level).lanes)
  }
}

// The core waits at one of the meetings, and is in that one and all the farther ones.
spec fn Convoy.is_waiting(self, later: Meetings, lane: Lane) -> Bool {
  at = @waits[lane]
  at >= @nearest.at and every level in 0..@depth + 1 {
    meeting = @meeting(later, level)
    has_lane(meeting.lanes, lane) == (at <= meeting.at)
      and (at >= meeting.at or at <= @meeting(later, level + 1).at)
  }
}

spec fn missing(lanes: Lanes) -> Int {
  opaque

  claim 0 <= result <= lane_count and (lanes == 0 or result < lane_count)

  (~lanes).count_ones()
}

proof fn fewer_lanes(lanes: Lanes) {
  claim every all: Lanes {
    missing(all & ~lanes) >= missing(all) + Int(lanes != 0 and is_subset(lanes, all))
      and missing(all & lanes) >= missing(all)
  }
}

spec fn with_lanes(row: Row, lanes: Lanes, value: u64) -> Row {
  opaque

  claim every lane in 0..lane_count {
    result[lane] == if has_lane(lanes, lane) { value } else { row[lane] }
  }

  row_of(lane => if has_lane(lanes, lane) { value } else { row[lane] })
}

// Only its meetings have changed, and some of its active cores now wait at one.
spec fn Convoy.has_parked(self, before: Convoy, lanes: Lanes, at: u64) -> Bool {
  identical(self, Convoy {
    ..before,
    active: before.active & ~lanes,
    nearest: @nearest,
    depth: @depth,
    waits: with_lanes(before.waits, lanes, at),
  }) and @nearest.at >= min(at, before.nearest.at)
}

// The cores in `lanes` are at their targets without having used anything, and the others are where
// they were.
pub spec fn Convoy.has_sent(
  self,
  route: Route,
  before: Convoy,
  start: Route,
  lanes: Lanes,
  targets: Row,
) -> Bool {
  @members == before.members and every lane in 0..lane_count {
    if has_lane(lanes, lane) {
      @position(lane) == targets[lane]
        and route.used(lane, targets[lane]) == start.used(lane, before.next)
    } else {
      route.origins[lane] == start.origins[lane]
        and (not has_lane(@members, lane) or @position(lane) == before.position(lane))
    }
  }
}

// Some cores may have left, but none has moved.
pub spec fn Convoy.has_places_of(self, positions: Row, before: Convoy, start: Row) -> Bool {
  is_subset(@members, before.members)
    and every lane in 0..lane_count { @place(positions, lane) == before.place(start, lane) }
}

// This falls whenever the convoy does something other than run a core or lose one.
pub spec fn Convoy.lag(self, program_end: u64) -> Int {
  64 * (Int(u64.max_value()) - Int(@next))
    + 2 * min(@depth, 31)
    + Int(@next >= min(@deadline, program_end))
}

pub proof fn can_go_to_end(convoy: Convoy, route: Route, allowance: Int) {
  require convoy.is_valid(route, allowance), convoy.next < convoy.end()
  claim every lane in 0..lane_count {
    not has_lane(convoy.members, lane)
      or route.used(lane, convoy.position(lane))
          + max(Int(convoy.end()) - Int(convoy.position(lane)), 0)
        <= allowance
  }
}

// The stack depends on nothing but these fields, and stays right when cores leave.
proof fn same_stack(convoy: Convoy, before: Convoy, later: Meetings) {
  require before.is_stack(later)
  require (convoy.nearest, convoy.depth, convoy.waits)
    == (before.nearest, before.depth, before.waits)
  require is_subset(convoy.members, before.members), convoy.active == before.active & convoy.members
  claim convoy.is_stack(later)

  prove every level in 0..convoy.depth + 1 {
    convoy.meeting(later, level) == before.meeting(later, level)
  }

  prove convoy.is_sorted(later)
  prove convoy.has_room(later)
}

// The cores in `lanes` have left the meetings from `place` on. If the one before that isn't theirs,
// theirs has been put there.
proof fn parked(
  convoy: Convoy,
  later: Meetings,
  before: Convoy,
  earlier: Meetings,
  lanes: Lanes,
  at: u64,
  place: Int,
) {
  require before.is_stack(earlier),
    is_subset(lanes, before.active),
    convoy.has_parked(before, lanes, at)
  require 1 <= place <= before.depth + 1
  require place > before.depth or before.meeting(earlier, place).at < at

  spec added = convoy.depth - before.depth

  require if added == 0 {
    lanes == 0 or at == before.meeting(earlier, place - 1).at
  } else {
    added == 1
      and at < before.meeting(earlier, place - 1).at
      and (lanes != 0 or (place > before.depth and before.depth < spare_meetings))
      and convoy.meeting(later, place) == Meeting {
        at,
        lanes: if place > before.depth {
          before.active
        } else {
          before.meeting(earlier, place).lanes
        },
      }
  }

  require every level in 0..place {
    convoy.meeting(later, level) == before.meeting(earlier, level)
  }

  require every level in place + added..convoy.depth + 1 {
    meeting = before.meeting(earlier, level - added)
    convoy.meeting(later, level) == Meeting { at: meeting.at, lanes: meeting.lanes & ~lanes }
  }

  claim convoy.is_stack(later)

  unfold before.is_stack(earlier)
  fewer_lanes(lanes)
  prove convoy.is_sorted(later)
  prove convoy.has_room(later)
  prove every lane in 0..lane_count {
    not has_lane(lanes, lane) or convoy.is_waiting(later, lane)
  } by {
    prove every level in 0..convoy.depth + 1 {
      has_lane(convoy.meeting(later, level).lanes, lane) == (level < place + added)
    }

    prove convoy.nearest == convoy.meeting(later, convoy.depth)
  }

  prove every lane in 0..lane_count {
    not has_lane(before.members, lane)
      or has_lane(before.active, lane)
      or convoy.is_waiting(later, lane)
  } by {
    prove not has_lane(lanes, lane) and before.is_waiting(earlier, lane)
    own = before.waits[lane]
    prove before.nearest == before.meeting(earlier, before.depth)
    prove every level in 0..convoy.depth + 1 {
      has_lane(convoy.meeting(later, level).lanes, lane) == (own <= convoy.meeting(later, level).at)
    }
  }
}

proof fn has_met(convoy: Convoy, before: Convoy, later: Meetings) {
  require before.is_stack(later), (convoy.members, convoy.waits) == (before.members, before.waits)
  require convoy.active == before.nearest.lanes & before.members,
    convoy.depth == max(before.depth - 1, 0)
  require convoy.nearest == before.meeting(later, convoy.depth)
  claim convoy.is_stack(later) and convoy.nearest.at >= before.nearest.at
  claim before.depth > 0 or before.nearest.at == u64.max_value()
  claim every lane in 0..lane_count {
    not has_lane(before.members, lane)
      or has_lane(convoy.active, lane)
        == (has_lane(before.active, lane) or before.waits[lane] == before.nearest.at)
  }

  unfold before.is_stack(later)
  prove before.nearest == before.meeting(later, before.depth)
  prove every level in 0..convoy.depth + 1 {
    convoy.meeting(later, level) == before.meeting(later, level)
  }

  prove every lane in 0..lane_count {
    has_lane(convoy.active, lane)
      == (has_lane(before.members, lane)
        and (has_lane(before.active, lane) or before.waits[lane] == before.nearest.at))
  }

  prove every level in 0..convoy.depth + 1 {
    every lane in 0..lane_count {
      not has_lane(convoy.active, lane) or has_lane(before.meeting(later, level).lanes, lane)
    }
  }

  prove convoy.has_room(later)
}

// How many instructions the first `count` lanes have left, if they're members.
pub spec fn Convoy.left(self, route: Route, allowance: Int, count: Int) -> Int {
  require 0 <= count <= lane_count
  decreases count
  claim result >= 0

  if count == 0 { return 0 }
  lane = count - 1
  own = if has_lane(@members, lane) {
    max(allowance - route.used(lane, @position(lane)), 0)
  } else {
    0
  }

  @left(route, allowance, lane) + own
}

// Each core in `lanes` has used more, and the other members just as much.
pub proof fn less_left(
  convoy: Convoy,
  route: Route,
  before: Convoy,
  start: Route,
  lanes: Lanes,
  allowance: Int,
  count: Int,
) {
  require 0 <= count <= lane_count, convoy.members == before.members
  require every lane in 0..lane_count {
    (used, earlier) =
      (route.used(lane, convoy.position(lane)), start.used(lane, before.position(lane)))
    if has_lane(lanes, lane) {
      has_lane(convoy.members, lane) and earlier < used <= allowance
    } else {
      not has_lane(convoy.members, lane) or used == earlier
    }
  }

  claim convoy.left(route, allowance, count) <= before.left(start, allowance, count)
  claim every lane in 0..count {
    not has_lane(lanes, lane)
      or convoy.left(route, allowance, count) < before.left(start, allowance, count)
  }

  if count > 0 {
    less_left(convoy, route, before, start, lanes, allowance, count - 1)
  }
}
