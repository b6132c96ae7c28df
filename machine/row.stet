// Sixteen cores keep their state side by side, so that one vector instruction can work on them all.

import masks
import cpu/simd512

pub const lane_count = 16

// A core's place among the sixteen.
pub type Lane = masks.Lane16

// A set of lanes, with a bit for each.
pub type Lanes = u16

// A number for each lane.
pub type Row = [u64; lane_count]

pub inline fn has_lane(lanes: Lanes, lane: Lane) -> Bool { (lanes >> lane) & 1 == 1 }

pub spec fn is_subset(lanes: Lanes, all: Lanes) -> Bool {
  opaque

  claim result == every lane in 0..lane_count { has_lane(all, lane) or not has_lane(lanes, lane) }
  claim if result { lanes <= all and (all != 0 or lanes == 0) }

  lanes & ~all == 0
}

pub inline fn only(lane: Lane) -> Lanes { u16(1) << lane }

pub inline fn first_lane(lanes: Lanes) -> Lane {
  require lanes != 0

  lanes.trailing_zeros()
}

// How many of the lanes are below this one.
pub spec fn rank(lanes: Lanes, lane: Lane) -> Int {
  opaque

  claim result >= 0
  claim if has_lane(lanes, lane) { result < lanes.count_ones() }

  (lanes & (only(lane) -% 1)).count_ones()
}

// The lane that has `n` of the others below it.
pub spec fn nth_lane(lanes: Lanes, n: Int) -> Lane { nth_lane_below(lanes, n, lane_count) }

spec fn nth_lane_below(lanes: Lanes, n: Int, end: Int) -> Lane {
  opaque

  require 0 <= end <= lane_count
  decreases end
  claim if 0 <= n < count_below(lanes, end) {
    result < end and has_lane(lanes, result) and rank(lanes, result) == n
  }

  if end == 0 { return 0 }
  prove rank(lanes, end - 1) == count_below(lanes, end - 1)
  prove count_below(lanes, end) == count_below(lanes, end - 1) + Int(has_lane(lanes, end - 1))
  if has_lane(lanes, end - 1) and rank(lanes, end - 1) == n { return end - 1 }
  nth_lane_below(lanes, n, end - 1)
}

pub spec fn count_below(lanes: Lanes, end: Int) -> Int {
  require 0 <= end <= lane_count

  (u32(lanes) & ((u32(1) << end) -% 1)).count_ones()
}

pub proof fn one_more_lane(lanes: Lanes, lane: Lane) {
  claim count_below(lanes, lane + 1) == count_below(lanes, lane) + Int(has_lane(lanes, lane))
  claim count_below(lanes, lane_count) == lanes.count_ones()
}

// Removes the lowest lane, and returns it.
pub inline fn pop_lane(edit lanes: Lanes) -> Lane {
  require lanes != 0
  claim lanes < old lanes and has_lane(old lanes, result)
  claim every lane in 0..lane_count {
    has_lane(lanes, lane) == (has_lane(old lanes, lane) and lane != result)
      and (lane >= result or not has_lane(old lanes, lane))
  }

  first = first_lane(lanes)
  lanes &= lanes - 1
  first
}

pub inline fn lanes_where(is_in: fn(Lane) -> Bool) -> Lanes { masks.bitmask_x16(is_in) }

pub inline fn row_of(value: fn(Lane) -> u64) -> Row {
  var row = [u64(0); lane_count]
  for lane in 0..lane_count { row[lane] = value(lane) }
  row
}

// Changes some lanes of a row, and leaves the others. `f` is called for all of them.
pub inline fn update_lanes(edit row: Row, lanes: Lanes, f: fn(Lane, u64) -> u64) {
  for lane in 0..lane_count {
    (before, after) = (row[lane], f(lane, row[lane]))
    row[lane] = if has_lane(lanes, lane) { after } else { before }
  }
}

pub inline fn set_lanes(edit row: Row, lanes: Lanes, value: u64) {
  update_lanes(edit row, lanes, (_, _) => value)
}

// Puts the values of some lanes at the start of `target`, in order. The rest of it may be
// overwritten.
pub inline fn pack(value: fn(Lane) -> u64, lanes: Lanes, edit target: [u64]) {
  require target.size == lane_count
  claim every lane in 0..lane_count {
    if has_lane(lanes, lane) { target[rank(lanes, lane)] == value(lane) }
  }

  var low = [u64(0); 8], high = [u64(0); 8]
  for lane in 0..8 { (low[lane], high[lane]) = (value(lane), value(lane + 8)) }
  middle = u8.wrap(lanes).count_ones()
  target[..8].copy_from(pack_half(low, u8.wrap(lanes)))
  target[middle..middle + 8].copy_from(pack_half(high, u8.wrap(lanes >> 8)))
  prove every lane in 0..8 {
    has_lane(lanes, lane) == has_lane(u8.wrap(lanes), lane)
      and rank(lanes, lane) == rank(u8.wrap(lanes), lane)
      and has_lane(lanes, lane + 8) == has_lane(u8.wrap(lanes >> 8), lane)
      and rank(lanes, lane + 8) == middle + rank(u8.wrap(lanes >> 8), lane)
  }

  prove u16(u8.wrap(lanes)).count_ones() == middle
  prove every lane in 0..8 {
    not has_lane(lanes, lane) or target[rank(lanes, lane)] == low[lane]
  }
}

inline fn pack_half(values: [u64; 8], lanes: u8) -> [u64; 8] {
  claim every lane in 0..8 {
    if has_lane(lanes, lane) {
      rank(lanes, lane) < 8 and result[rank(lanes, lane)] == values[lane]
    }
  }

  simd512.compress_u64x8(values, u64(lanes))
}

pub inline fn lowest(row: Row, lanes: Lanes) -> u64 {
  claim every lane in 0..lane_count { result <= row[lane] or not has_lane(lanes, lane) }
  claim lanes == 0 or any lane in 0..lane_count { has_lane(lanes, lane) and result == row[lane] }

  var values = row, least = u64.max_value()
  set_lanes(edit values, ~lanes, least)
  for value in values { least = min(least, value) }
  least
}

pub inline fn highest(row: Row) -> u64 {
  claim every lane in 0..lane_count { row[lane] <= result }
  claim any lane in 0..lane_count { row[lane] == result }

  var most = u64(0)
  for value in row { most = max(most, value) }
  most
}
