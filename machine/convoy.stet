// Keeps track of cores that run one instruction at a time together, as branches part them.
//
// The cores that are furthest back in the program run, and the others wait for them to catch up.
// That brings them together again after most ifs and loops. No core can see another's writes during
// a round, so the order changes only the speed.
//
// Positions are u64s, since a jump can go anywhere. A program's end and an allowance are Sizes, so
// sums of those can't wrap, and `Size.largest()` says so where the type can't.

part proofs/meetings

import ./row {
  Lane, Lanes, Row, first_lane, has_lane, is_subset, lane_count, lanes_where, lowest, row_of,
  set_lanes, update_lanes,
}

// An instruction takes a convoy about as long as it takes this many cores, one at a time.
pub const break_even = 3

// When too few cores are active, they leave once they've lost the time of this many instructions.
const patience = 200

// A core leaves when it has fewer instructions than this left, since each stop to count is slow.
const last_few = 8

// While there are fewer meetings than this, one is made even for no cores. That saves the host a
// branch that it couldn't predict.
const spare_meetings = 8

// For the same reason, a jump ahead over this few instructions runs them even if no core is left
// to.
const short_jump = 3

// `lanes` has the cores that wait at this instruction, and also all those that are further back. So
// the host knows which will go on from here before it knows which way each of them branched.
type Meeting { at: u64, lanes: Lanes }

// A Convoy's arrays, which are kept apart so that the rest of it can stay in the host's registers.
//
// `later` is a stack of the meetings after the nearest one. A core has used as many instructions as
// it's past its origin, so only a jump has to count. A jump can go anywhere, so an origin may wrap.
pub type Route { pub readonly origins: Row, later: Meetings }

type Meetings = [Meeting; spare_meetings + lane_count]

pub inline fn Route.new(positions: Row, used: Row) -> Route {
  claim every lane in 0..lane_count { result.used(lane, positions[lane]) == Int(used[lane]) }

  Route {
    origins: row_of(lane => positions[lane] -% used[lane]),
    later: [Meeting { at: 0, lanes: 0 }; spare_meetings + lane_count],
  }
}

// The `active` cores are at `next`, and the rest of `members` wait at meetings. No member's
// allowance runs out before `deadline`. If none is active, `next` skips to the nearest meeting.
// For the proofs, `waits` has the instruction at which each of the rest is waiting.
pub type Convoy {
  pub readonly next: u64,
  pub readonly active: Lanes,
  pub readonly members: Lanes,
  deadline: u64 = 0,
  credit: Int = patience,
  nearest: Meeting,
  depth: Size = 0,
  waits: ProofOnly<Row> = proof_only([0; lane_count]),
}

// Each core is at its position, and has at least `remaining` instructions left.
pub inline fn Convoy.new(
  members: Lanes,
  positions: Row,
  remaining: u64,
  edit route: Route,
  allowance: ProofOnly<Int>,
) -> Convoy {
  require members != 0
  proved require 0 <= allowance <= Size.largest()
  proved require every lane in 0..lane_count {
    not has_lane(members, lane) or route.used(lane, positions[lane]) + Int(remaining) <= allowance
  }

  claim result.is_valid(route, allowance) and result.members == members
  claim route.origins == old route.origins
  claim every lane in 0..lane_count { result.place(positions, lane) == positions[lane] }

  next = positions[first_lane(members)]
  var convoy = Convoy {
    next,
    active: members,
    members,
    nearest: Meeting { at: u64.max_value(), lanes: members },
  }

  if lanes_where(lane => positions[lane] != next) & members != 0 {
    convoy.scatter(edit route, positions)
  }

  convoy.deadline = convoy.next.saturating_add(remaining)
  convoy
}

// The active cores can go straight on as far as this.
pub inline fn Convoy.end(self) -> u64 { min(@deadline, @nearest.at) }

// Records that the active cores have gone straight on.
pub inline fn Convoy.advance(edit self, next: u64, route: Route, allowance: ProofOnly<Int>) {
  proved require @is_valid(route, allowance), @next <= next <= @end()
  claim @is_valid(route, allowance) and identical(self, Convoy { ..old self, next })
  claim every lane in 0..lane_count {
    not has_lane(@active, lane)
      or route.used(lane, next) == route.used(lane, old @next) + Int(next) - Int(old @next)
  }

  @next = next
}

// Gets going again once the active cores have reached `end`, or the end of the program.
pub inline fn Convoy.resume(
  edit self,
  route: Route,
  edit positions: Row,
  allowance: u64,
  program_end: u64,
) {
  proved require @is_valid(route, Int(allowance)), @next >= min(@end(), program_end)
  proved require program_end <= Size.largest(), @members != 0
  claim @is_valid(route, Int(allowance)) and @has_places_of(positions, old self, old positions)
  claim @members != old @members or @lag(program_end) < (old self).lag(program_end)

  if @next == @nearest.at and @next < program_end {
    @meet(route)
  } else {
    @recount(route, edit positions, allowance, program_end)
  }
}

// Sends the active cores that are in `lanes` to `target`.
pub inline fn Convoy.branch(
  edit self,
  edit route: Route,
  lanes: Lanes,
  target: u64,
  allowance: ProofOnly<Int>,
) {
  proved require @is_valid(route, allowance), 0 < @next <= min(@end(), Size.largest())
  claim @is_valid(route, allowance) and (old @active != 0 or @next >= old @next)
  claim @has_sent(route, old self, old route, old @active & lanes, [target; lane_count])

  (taken, distance) = (@active & lanes, target -% @next)
  update_lanes(edit route.origins, taken, (_, origin) => origin +% distance)
  if target >= @next {
    @wait(edit route, taken, target)
    spec before = self
    if distance > short_jump and @active == 0 { @next = @nearest.at }
    proof same_stack(self, before, route.later)
  } else if taken != 0 {
    @wait(edit route, @active & ~lanes, @next)
    spec before = self
    @go_back(@next - target, taken)
    @next = target
    proof same_stack(self, before, route.later)
  }

  prove @has_sent(route, old self, old route, taken, [target; lane_count])
}

// Sends each active core to its own target.
pub inline fn Convoy.branch_each(
  edit self,
  edit route: Route,
  targets: Row,
  allowance: ProofOnly<Int>,
) {
  proved require @is_valid(route, allowance), 0 < @next <= min(@end(), Size.largest())
  claim @is_valid(route, allowance) and (old @active != 0 or @next >= old @next)
  claim @has_sent(route, old self, old route, old @active, targets)

  (from, lanes) = (@next, @active)
  update_lanes(edit route.origins, lanes, (lane, origin) => origin +% (targets[lane] -% from))
  @scatter(edit route, targets)
  if @next < from { @go_back(from - @next, lanes) }
}

// Accounts for a stretch of the program that some cores may run again.
inline fn Convoy.go_back(edit self, length: u64, lanes: Lanes) {
  proved require length <= min(@deadline, Size.largest()), 0 <= @credit <= patience
  claim identical(self, Convoy { ..old self, credit: @credit, deadline: @deadline })
  claim @credit <= patience and @deadline == if @credit < 0 { 0 } else { old @deadline - length }

  @credit = min(@credit + Int(length) * (lanes.count_ones() - break_even), patience)
  @deadline = if @credit < 0 { 0 } else { @deadline - length }
}

// Has each active core wait at its own target, and goes on from the first.
inline fn Convoy.scatter(edit self, edit route: Route, targets: Row) {
  proved require @is_stack(route.later)
  claim @is_stack(route.later) and @next <= @nearest.at and route.origins == old route.origins
  claim (@members, @deadline, @credit) == (old @members, old @deadline, old @credit)
  claim old @active != 0 or @next >= old @nearest.at
  claim every lane in 0..lane_count {
    not has_lane(@members, lane)
      or @position(lane)
        == if has_lane(old @active, lane) { targets[lane] } else { (old @waits)[lane] }
  }

  while @active != 0 {
    invariant is_subset(@active, old @active) and (old @active != 0 or @nearest == old @nearest)
    invariant every lane in 0..lane_count {
      has_lane(@active, lane)
        or @waits[lane]
          == if has_lane(old @active, lane) { targets[lane] } else { (old @waits)[lane] }
    }

    decreases @active

    target = targets[first_lane(@active)]
    alike = lanes_where(lane => targets[lane] == target) & @active
    @wait(edit route, alike, target)
  }

  @meet(route)
}

// Has some of the active cores wait at an instruction for the rest.
inline fn Convoy.wait(edit self, edit route: Route, lanes: Lanes, at: u64) {
  proved require @is_stack(route.later), is_subset(lanes, @active)
  claim @is_stack(route.later) and route.origins == old route.origins
  claim @has_parked(old self, lanes, at)

  spec var place = @depth + 1
  if at < @nearest.at {
    if @depth < spare_meetings or lanes != 0 {
      route.later[@depth] = @nearest
      @depth += 1
      @nearest = Meeting { at, lanes: @active }
    }
  } else if at > @nearest.at and lanes != 0 {
    (depth, level) =
      wait_later(edit route.later, @depth, Meeting { at, lanes: @nearest.lanes }, lanes)
    spec place = level
    @depth = depth
    @nearest.lanes &= ~lanes
  }

  @active &= ~lanes
  @waits = proof_only(with_lanes(@waits, lanes, at))
  proof parked(self, route.later, old self, old route.later, lanes, at, place)
}

// Takes `lanes` out of the meetings that they skip, and adds theirs if it's new. Returns the depth,
// and the first level that changed.
inline fn wait_later(
  edit later: Meetings,
  depth: Size,
  take meeting: Meeting,
  lanes: Lanes,
) -> (Size, ProofOnly<Int>) {
  proved require 0 < depth < later.size, later[0].at >= meeting.at
  spec at = old meeting.at
  claim 1 <= result.1 <= depth and at <= (old later)[result.1 - 1].at
  claim result.0 == depth + Int(at < (old later)[result.1 - 1].at)
  claim result.1 == depth or (old later)[result.1].at < at
  claim result.0 == depth
    or later[result.1] == Meeting {
      at,
      lanes: if result.1 == depth { old meeting.lanes } else { (old later)[result.1].lanes },
    }

  claim every level in 0..result.1 { later[level] == (old later)[level] }
  claim every level in result.1 + result.0 - depth..result.0 {
    skipped = (old later)[level - (result.0 - depth)]
    later[level] == Meeting { at: skipped.at, lanes: skipped.lanes & ~lanes }
  }

  var place = depth
  while later[place - 1].at < meeting.at {
    invariant place == depth or (old later)[place].at < at

    place -= 1
    meeting.lanes = later[place].lanes
    later[place].lanes &= ~lanes
  }

  if later[place - 1].at == meeting.at { return (depth, proof_only(place)) }
  spec (before, added) = (later, meeting)
  for i in place..depth + 1 {
    invariant meeting == if i == place { added } else { before[i - 1] }
    invariant every level in 0..later.size {
      later[level]
        == if level < place or level >= i {
          before[level]
        } else if level == place {
          added
        } else {
          before[level - 1]
        }
    }

    meeting = replace(edit later[i], meeting)
  }

  (depth + 1, proof_only(place))
}

// Goes on from the nearest meeting.
inline fn Convoy.meet(edit self, route: Route) {
  proved require @is_stack(route.later), @active == 0 or @next == @nearest.at
  claim @is_stack(route.later) and old @nearest.at <= @next <= @nearest.at
  claim (@members, @deadline, @credit) == (old @members, old @deadline, old @credit)
  claim @depth < old @depth or old @nearest.at == u64.max_value()
  claim every lane in 0..lane_count {
    not has_lane(@members, lane) or @position(lane) == (old self).position(lane)
  }

  (@next, @active) = (@nearest.at, @nearest.lanes & @members)
  if @depth > 0 {
    @depth -= 1
    @nearest = route.later[@depth]
  }

  if @active == 0 { @next = @nearest.at }
  proof has_met(self, old self, route.later)
}

// Takes the active cores out, and sets their positions.
pub inline fn Convoy.leave(
  edit self,
  edit positions: Row,
  route: Route,
  allowance: ProofOnly<Int>,
) {
  proved require @is_valid(route, allowance)
  claim @is_valid(route, allowance) and @has_places_of(positions, old self, old positions)
  claim @members == old @members & ~old @active and @next >= (old self).end()
  claim @next >= old @next and (@depth, @deadline) == (old @depth, old @deadline)

  set_lanes(edit positions, @active, @next)
  (@members, @active, @next) = (@members & ~@active, 0, @nearest.at)
  proof same_stack(self, old self, route.later)
}

// Takes out the cores that have gone far enough, and finds the deadline of the rest.
inline fn Convoy.recount(
  edit self,
  route: Route,
  edit positions: Row,
  allowance: u64,
  program_end: u64,
) {
  proved require @is_valid(route, Int(allowance)), program_end <= Size.largest()
  claim @is_valid(route, Int(allowance)) and @has_places_of(positions, old self, old positions)
  claim @next >= old @next and @depth == old @depth
  claim @members == 0 or @next < min(@deadline, program_end)

  if @credit < 0 { @leave(edit positions, route, proof_only(Int(allowance))) }
  spec before = self
  @write_positions(route, edit positions)

  @credit = patience
  deadlines = row_of(lane => route.origins[lane] +% allowance)
  @members &= lanes_where(
    lane => (positions[lane] < program_end) & (deadlines[lane] -% positions[lane] >= last_few)
  )
  @active &= @members
  if @active == 0 { @next = @nearest.at }
  @deadline = lowest(deadlines, @members)
  proof same_stack(self, before, route.later)
  prove every lane in 0..lane_count {
    if has_lane(@members, lane) {
      @position(lane) == positions[lane]
        and @next <= positions[lane] < program_end
        and positions[lane] < deadlines[lane]
        and Int(deadlines[lane])
          == Int(positions[lane]) + Int(allowance) - route.used(lane, positions[lane])
    }
  }
}

// Sets the position of each member.
inline fn Convoy.write_positions(self, route: Route, edit positions: Row) {
  proved require @is_stack(route.later)
  claim every lane in 0..lane_count { positions[lane] == @place(old positions, lane) }

  proof unfold @is_stack(route.later)
  for level, meeting in route.later[..@depth] {
    invariant every lane in 0..lane_count {
      if has_lane(@members, lane) {
        has_lane(@active, lane)
          or level == 0
          or positions[lane] == max(@waits[lane], route.later[level - 1].at)
      } else {
        positions[lane] == (old positions)[lane]
      }
    }

    set_lanes(edit positions, meeting.lanes & @members, meeting.at)
  }

  prove @nearest == @meeting(route.later, @depth)
  prove @depth == 0 or route.later[@depth - 1] == @meeting(route.later, @depth - 1)
  set_lanes(edit positions, @nearest.lanes & @members, @nearest.at)
  set_lanes(edit positions, @active, @next)
}
