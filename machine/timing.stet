// Counts the machine's own time, in ticks, which is the same on every host.
//
// An instruction takes one tick. The cores run side by side until the last is done, and then each
// synchronizing instruction takes one more tick, during which all the other cores wait.

// What one core did in a round. `instructions` leaves out a synchronizing one.
pub data Activity { instructions: Size, ending: Ending }

// A core that stopped in an earlier round is `stopped` too, after no instructions.
pub type Ending = used_allowance | synchronizing | stopped

// How a core spent its ticks. It waits for nothing from the round in which it stops.
pub data CoreTime { working: Int = 0, waiting_for_merge: Int = 0, waiting_for_turns: Int = 0 }

pub fn CoreTime.waiting(self) -> Int { @waiting_for_merge + @waiting_for_turns }

spec fn CoreTime.total(self) -> Int { @working + @waiting_for_merge + @waiting_for_turns }

// Adds a round to each core's time, and returns how many ticks the round took.
pub fn count_round(activities: [Activity], edit times: [CoreTime]) -> Int {
  require times.size == activities.size

  // Every tick of a core that's still running is either work or waiting.
  claim every core, activity in activities {
    if activity.ending is not :stopped { times[core].total() == (old times)[core].total() + result }
  }

  // Only its instructions count as work, and no waiting is ever taken back.
  claim every core, activity in activities {
    times[core].working
        == (old times)[core].working
          + activity.instructions
          + Int(activity.ending is :synchronizing)
      and times[core].waiting_for_merge >= (old times)[core].waiting_for_merge
      and times[core].waiting_for_turns >= (old times)[core].waiting_for_turns
  }

  var longest = 0, turns = 0
  for activity in activities {
    longest = max(longest, activity.instructions)
    if activity.ending is :synchronizing { turns += 1 }
  }

  for core, activity in activities {
    edit time = times[core]
    own_turns = Int(activity.ending is :synchronizing)
    time.working += activity.instructions + own_turns
    if activity.ending is not :stopped {
      time.waiting_for_merge += longest - activity.instructions
      time.waiting_for_turns += turns - own_turns
    }
  }

  longest + turns
}
