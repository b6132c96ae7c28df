// Sixteen cores keep their state side by side, so that one vector instruction can work on them all.

import masks
import cpu/simd512

pub const lane_count = 16

// A core's place among the sixteen.
pub type Lane = masks.Lane16

// A set of lanes, with a bit for each.
pub type Lanes = u16

// A number for each lane.
pub type Row = [u64; lane_count]

pub inline fn has_lane(lanes: Lanes, lane: Lane) -> Bool { (lanes >> lane) & 1 == 1 }

pub inline fn only(lane: Lane) -> Lanes { u16(1) << lane }

pub inline fn first_lane(lanes: Lanes) -> Lane {
  require lanes != 0

  lanes.trailing_zeros()
}

// Visits the lanes from the lowest upward.
pub inline fn each_lane(lanes: Lanes, visit: fn(Lane)) {
  var remaining = lanes
  while remaining != 0 {
    visit(first_lane(remaining))
    remaining &= remaining - 1
  }
}

pub inline fn lanes_where(is_in: fn(Lane) -> Bool) -> Lanes { masks.bitmask_x16(is_in) }

pub inline fn row_of(value: fn(Lane) -> u64) -> Row {
  var row = [u64(0); lane_count]
  for lane in 0..lane_count { row[lane] = value(lane) }
  row
}

// Changes some lanes of a row, and leaves the others. `f` is called for all of them.
pub inline fn update_lanes(edit row: Row, lanes: Lanes, f: fn(Lane, u64) -> u64) {
  for lane in 0..lane_count {
    (before, after) = (row[lane], f(lane, row[lane]))
    row[lane] = if has_lane(lanes, lane) { after } else { before }
  }
}

pub inline fn set_lanes(edit row: Row, lanes: Lanes, value: u64) {
  update_lanes(edit row, lanes, (_, _) => value)
}

// Puts the values of some lanes at the start of `target`, in order. The rest of it may be
// overwritten.
pub inline fn pack(value: fn(Lane) -> u64, lanes: Lanes, edit target: [u64]) {
  require target.size == lane_count

  var low = [u64(0); 8], high = [u64(0); 8]
  for lane in 0..8 { (low[lane], high[lane]) = (value(lane), value(lane + 8)) }
  middle = u8.wrap(lanes).count_ones()
  target[..8].copy_from(simd512.compress_u64x8(low, u64(lanes & 0xff)))
  target[middle..middle + 8].copy_from(simd512.compress_u64x8(high, u64(lanes >> 8)))
}

pub inline fn lowest(row: Row, lanes: Lanes) -> u64 {
  var values = row, least = u64.max_value()
  set_lanes(edit values, ~lanes, least)
  for value in values { least = min(least, value) }
  least
}

pub inline fn highest(row: Row) -> u64 {
  var most = u64(0)
  for value in row { most = max(most, value) }
  most
}
