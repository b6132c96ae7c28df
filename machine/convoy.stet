// Keeps track of cores that run one instruction at a time together, as branches part them.
//
// The cores that are furthest back in the program run, and the others wait for them to catch up.
// That brings them together again after most ifs and loops. No core can see another's writes during
// a round, so the order changes only the speed.

import ./row { Lanes, Row, first_lane, lane_count, lanes_where }

// `lanes` has the cores that wait at this instruction, and also all those that are further back. So
// the host knows which will go on from here before it knows which way each of them branched.
type Meeting { at: u64, lanes: Lanes }

// While there are fewer meetings than this, one is made even for no cores. That saves the host a
// branch that it couldn't predict.
const spare_meetings = 8

// The `active` cores are at `next`, and the rest of `members` wait at meetings. `nearest` is the
// first of those, and `later` is a stack of the others.
pub type Convoy {
  pub next: u64,
  pub readonly active: Lanes,
  pub readonly members: Lanes,
  nearest: Meeting,
  depth: Size = 0,
}

pub type Meetings = [Meeting; spare_meetings + lane_count]

pub inline fn no_meetings() -> Meetings {
  [Meeting { at: 0, lanes: 0 }; spare_meetings + lane_count]
}

pub inline fn Convoy.new(members: Lanes) -> Convoy {
  Convoy {
    next: 0,
    active: members,
    members,
    nearest: Meeting { at: u64.max_value(), lanes: members },
  }
}

// Where the active cores have to stop for others to join them.
pub inline fn Convoy.next_meeting(self) -> u64 { @nearest.at }

// Has some of the active cores wait at an instruction for the rest.
pub inline fn Convoy.wait(edit self, edit later: Meetings, lanes: Lanes, at: u64) {
  if at < @nearest.at {
    if @depth < spare_meetings or lanes != 0 {
      later[@depth] = @nearest
      @depth += 1
      @nearest = Meeting { at, lanes: @active }
    }
  } else if at > @nearest.at and lanes != 0 {
    @depth = wait_later(edit later, @depth, Meeting { at, lanes: @nearest.lanes }, lanes)
    @nearest.lanes &= ~lanes
  }

  @active &= ~lanes
}

// Has each active core wait at its own target.
pub inline fn Convoy.scatter(edit self, edit later: Meetings, targets: Row) {
  while @active != 0 {
    target = targets[first_lane(@active)]
    @wait(edit later, lanes_where(lane => targets[lane] == target) & @active, target)
  }
}

// Takes `lanes` out of the meetings that they skip, and adds theirs if it's new. Returns the depth.
inline fn wait_later(
  edit later: Meetings,
  depth: Size,
  take meeting: Meeting,
  lanes: Lanes,
) -> Size {
  var place = depth
  while later[place - 1].at < meeting.at {
    place -= 1
    meeting.lanes = later[place].lanes
    later[place].lanes &= ~lanes
  }

  if later[place - 1].at == meeting.at { return depth }
  for i in place..=depth { meeting = replace(edit later[i], meeting) }
  depth + 1
}

// Goes on from the nearest meeting, once the active cores are there or there are none.
pub inline fn Convoy.meet(edit self, later: Meetings) {
  (@next, @active) = (@nearest.at, @nearest.lanes & @members)
  if @depth > 0 {
    @depth -= 1
    @nearest = later[@depth]
  }
}

pub inline fn Convoy.leave(edit self, lanes: Lanes) {
  @members &= ~lanes
  @active &= ~lanes
}
