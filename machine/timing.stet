// LaneTicks the machine's own time, in ticks, which is the same on every host.
//
// An instruction takes one tick. The cores run side by side until the last is done, and then each
// synchronizing instruction takes one more tick, during which all the other cores wait.

import ./row { Lane, Lanes, Row, has_lane, lane_count }
import ./rules { Time }

// How a core spent its ticks. It waits for nothing from the round in which it stops.
pub data CoreTime { working: Int = 0, waiting_for_merge: Int = 0, waiting_for_turns: Int = 0 }

pub fn CoreTime.waiting(self) -> Int { add_ticks(@waiting_for_merge, @waiting_for_turns) }

pub inline fn add_ticks(a: Int, b: Int) -> Int {
  claim result == a + b

  a.checked_add(b) else panic("more ticks than an Int can hold")
}

// A count of ticks for each lane.
type LaneTicks = [Int; lane_count]

// A CoreTime for each lane.
pub data Times {
  working: LaneTicks = [0; lane_count],
  waiting_for_merge: LaneTicks = [0; lane_count],
  waiting_for_turns: LaneTicks = [0; lane_count],
}

pub fn Times.of(self, lane: Lane) -> CoreTime {
  CoreTime {
    working: @working[lane],
    waiting_for_merge: @waiting_for_merge[lane],
    waiting_for_turns: @waiting_for_turns[lane],
  }
}

pub fn Times.set(edit self, lane: Lane, time: CoreTime) {
  @working[lane] = time.working
  @waiting_for_merge[lane] = time.waiting_for_merge
  @waiting_for_turns[lane] = time.waiting_for_turns
}

pub spec fn Times.time(self, lane: Lane) -> Time { as_time(@of(lane)) }

pub spec fn as_time(time: CoreTime) -> Time {
  CoreTime { working, waiting_for_merge, waiting_for_turns } = time
  Time { working, waiting_for_merge, waiting_for_turns }
}

// Adds a round in which the busiest core of the machine ran `longest` instructions, and then
// `turns` cores synchronized. `instructions` leaves out a synchronizing one.
pub inline fn Times.add_round(
  edit self,
  instructions: Row,
  running: Lanes,
  synchronizing: Lanes,
  longest: Size,
  turns: Size,
) {
  proved require every lane in 0..lane_count {
    (ran, own_turns) = (Int(instructions[lane]), Int(has_lane(synchronizing, lane)))
    ran <= longest
      and @working[lane] + ran + own_turns <= Int.max_value()
      and if has_lane(running, lane) {
        0 <= @waiting_for_merge[lane] + longest - ran <= Int.max_value()
          and 0 <= @waiting_for_turns[lane] + turns - own_turns <= Int.max_value()
      } else {
        true
      }
  }

  // Only a core's instructions count as work. If it's still running, it waits for the rest of the
  // round's ticks, and otherwise for nothing.
  claim every lane in 0..lane_count {
    (ran, own_turns) = (Int(instructions[lane]), Int(has_lane(synchronizing, lane)))
    (for_merge, for_turns) = if has_lane(running, lane) {
      (longest - ran, turns - own_turns)
    } else {
      (0, 0)
    }

    @working[lane] == (old @working)[lane] + ran + own_turns
      and @waiting_for_merge[lane] == (old @waiting_for_merge)[lane] + for_merge
      and @waiting_for_turns[lane] == (old @waiting_for_turns)[lane] + for_turns
  }

  for lane in 0..lane_count {
    own_turns = if has_lane(synchronizing, lane) { 1 } else { 0 }
    is_running = has_lane(running, lane)
    @working[lane] += Int(instructions[lane]) + own_turns
    @waiting_for_merge[lane] += if is_running { longest - Int(instructions[lane]) } else { 0 }
    @waiting_for_turns[lane] += if is_running { turns - own_turns } else { 0 }
  }
}
