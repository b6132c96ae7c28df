// Keeps track of cores that run one instruction at a time together, as branches part them.
//
// The cores that are furthest back in the program run, and the others wait for them to catch up.
// That brings them together again after most ifs and loops. No core can see another's writes during
// a round, so the order changes only the speed.

import ./row {
  Lanes, Row, first_lane, lane_count, lanes_where, lowest, row_of, set_lanes, update_lanes,
}

// An instruction takes a convoy about as long as it takes this many cores, one at a time.
pub const break_even = 3

// When too few cores are active, they leave once they've lost the time of this many instructions.
const patience = 200

// A core leaves when it has fewer instructions than this left, since each stop to count is slow.
const last_few = 8

// While there are fewer meetings than this, one is made even for no cores. That saves the host a
// branch that it couldn't predict.
const spare_meetings = 8

// For the same reason, a jump ahead over this few instructions runs them even if no core is left
// to.
const short_jump = 3

// `lanes` has the cores that wait at this instruction, and also all those that are further back. So
// the host knows which will go on from here before it knows which way each of them branched.
type Meeting { at: u64, lanes: Lanes }

// A Convoy's arrays, which are kept apart so that the rest of it can stay in the host's registers.
//
// `later` is a stack of the meetings after the nearest one. A core has used as many instructions as
// it's past its origin, so only a jump has to count. A jump can go anywhere, so an origin may wrap.
pub type Route { pub readonly origins: Row, later: Meetings }

type Meetings = [Meeting; spare_meetings + lane_count]

pub inline fn Route.new(positions: Row, used: Row) -> Route {
  Route {
    origins: row_of(lane => positions[lane] -% used[lane]),
    later: [Meeting { at: 0, lanes: 0 }; spare_meetings + lane_count],
  }
}

// The `active` cores are at `next`, and the rest of `members` wait at meetings. No member's
// allowance runs out before `deadline`. If none is active, `next` skips to the nearest meeting.
pub type Convoy {
  pub next: u64,
  pub readonly active: Lanes,
  pub readonly members: Lanes,
  deadline: u64 = 0,
  credit: Int = patience,
  nearest: Meeting,
  depth: Size = 0,
}

// Each core is at its position, and has at least `remaining` instructions left.
pub inline fn Convoy.new(
  members: Lanes,
  positions: Row,
  remaining: u64,
  edit route: Route,
) -> Convoy {
  next = positions[first_lane(members)]
  var convoy = Convoy {
    next,
    active: members,
    members,
    nearest: Meeting { at: u64.max_value(), lanes: members },
  }

  if lanes_where(lane => positions[lane] != next) & members != 0 {
    convoy.scatter(edit route, positions)
  }

  convoy.deadline = convoy.next.saturating_add(remaining)
  convoy
}

// The active cores can go straight on as far as this.
pub inline fn Convoy.end(self) -> u64 { min(@deadline, @nearest.at) }

// Gets going again once the active cores have reached `end`, or the end of the program.
pub inline fn Convoy.resume(
  edit self,
  route: Route,
  edit positions: Row,
  allowance: u64,
  program_end: u64,
) {
  if @next == @nearest.at and @next < program_end {
    @meet(route)
  } else {
    @recount(route, edit positions, allowance, program_end)
  }
}

// Sends the active cores that are in `lanes` to `target`.
pub inline fn Convoy.branch(edit self, edit route: Route, lanes: Lanes, target: u64) {
  (taken, distance) = (@active & lanes, target -% @next)
  update_lanes(edit route.origins, taken, (_, origin) => origin +% distance)
  if target >= @next {
    @wait(edit route, taken, target)
    if distance > short_jump and @active == 0 { @next = @nearest.at }
  } else if taken != 0 {
    @go_back(@next - target, taken)
    @wait(edit route, @active & ~lanes, @next)
    @next = target
  }
}

// Sends each active core to its own target.
pub inline fn Convoy.branch_each(edit self, edit route: Route, targets: Row) {
  (from, lanes) = (@next, @active)
  update_lanes(edit route.origins, lanes, (lane, origin) => origin +% (targets[lane] -% from))
  @scatter(edit route, targets)
  if @next < from { @go_back(from - @next, lanes) }
}

// Accounts for a stretch of the program that some cores may run again.
inline fn Convoy.go_back(edit self, length: u64, lanes: Lanes) {
  @credit = min(@credit + Int(length) * (lanes.count_ones() - break_even), patience)
  @deadline = if @credit < 0 { 0 } else { @deadline - length }
}

// Has each active core wait at its own target, and goes on from the first.
inline fn Convoy.scatter(edit self, edit route: Route, targets: Row) {
  while @active != 0 {
    target = targets[first_lane(@active)]
    @wait(edit route, lanes_where(lane => targets[lane] == target) & @active, target)
  }

  @meet(route)
}

// Has some of the active cores wait at an instruction for the rest.
inline fn Convoy.wait(edit self, edit route: Route, lanes: Lanes, at: u64) {
  if at < @nearest.at {
    if @depth < spare_meetings or lanes != 0 {
      route.later[@depth] = @nearest
      @depth += 1
      @nearest = Meeting { at, lanes: @active }
    }
  } else if at > @nearest.at and lanes != 0 {
    @depth = wait_later(edit route.later, @depth, Meeting { at, lanes: @nearest.lanes }, lanes)
    @nearest.lanes &= ~lanes
  }

  @active &= ~lanes
}

// Takes `lanes` out of the meetings that they skip, and adds theirs if it's new. Returns the depth.
inline fn wait_later(
  edit later: Meetings,
  depth: Size,
  take meeting: Meeting,
  lanes: Lanes,
) -> Size {
  var place = depth
  while later[place - 1].at < meeting.at {
    place -= 1
    meeting.lanes = later[place].lanes
    later[place].lanes &= ~lanes
  }

  if later[place - 1].at == meeting.at { return depth }
  for i in place..=depth { meeting = replace(edit later[i], meeting) }
  depth + 1
}

// Goes on from the nearest meeting.
inline fn Convoy.meet(edit self, route: Route) {
  (@next, @active) = (@nearest.at, @nearest.lanes & @members)
  if @depth > 0 {
    @depth -= 1
    @nearest = route.later[@depth]
  }

  if @active == 0 { @next = @nearest.at }
}

// Takes the active cores out, and sets their positions.
pub inline fn Convoy.leave(edit self, edit positions: Row) {
  set_lanes(edit positions, @active, @next)
  (@members, @active, @next) = (@members & ~@active, 0, @nearest.at)
}

// Takes out the cores that have gone far enough, and finds the deadline of the rest.
inline fn Convoy.recount(
  edit self,
  route: Route,
  edit positions: Row,
  allowance: u64,
  program_end: u64,
) {
  if @credit < 0 { @leave(edit positions) }
  @credit = patience
  for meeting in route.later[..@depth] {
    set_lanes(edit positions, meeting.lanes & @members, meeting.at)
  }

  set_lanes(edit positions, @nearest.lanes & @members, @nearest.at)
  set_lanes(edit positions, @active, @next)

  deadlines = row_of(lane => route.origins[lane] +% allowance)
  @members &= lanes_where(
    lane => (positions[lane] < program_end) & (deadlines[lane] -% positions[lane] >= last_few)
  )
  @active &= @members
  if @active == 0 { @next = @nearest.at }
  @deadline = lowest(deadlines, @members)
}
