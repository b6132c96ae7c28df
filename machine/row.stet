// Sixteen cores keep their state side by side, so that one vector instruction can work on them all.

import masks

pub const lane_count = 16

// A core's place among the sixteen.
pub type Lane = masks.Lane16

// A set of lanes, with a bit for each.
pub type Lanes = u16

// A number for each lane.
pub type Row = [u64; lane_count]

pub inline fn has_lane(lanes: Lanes, lane: Lane) -> Bool { (lanes >> lane) & 1 == 1 }

pub inline fn only(lane: Lane) -> Lanes { u16(1) << lane }

pub inline fn first_lane(lanes: Lanes) -> Lane {
  require lanes != 0

  lanes.trailing_zeros()
}

// Visits the lanes from the lowest upward.
pub inline fn each_lane(lanes: Lanes, visit: fn(Lane)) {
  var remaining = lanes
  while remaining != 0 {
    visit(first_lane(remaining))
    remaining &= remaining - 1
  }
}

pub inline fn lanes_where(is_in: fn(Lane) -> Bool) -> Lanes { masks.bitmask_x16(is_in) }
