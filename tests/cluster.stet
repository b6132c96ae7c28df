// Drives a few hosts that write, run, record, follow each other's segments and restore each other's
// checkpoints, in any order. Each is compared with a plain machine after every step.

import lockstep { Config, Count, Machine, Progress, Segment }
import random

import ./comparing { Disagreement, has_same_state, try_write }
import ./plain { PlainMachine, PlainSegment }
import ./racy { pick }

const host_count = 3
const steps = 60

data Host { machine: Machine, model: PlainMachine }

// A segment, and the checkpoint and digest that its primary had when it was taken.
data Taken { segment: Segment, model: PlainSegment, checkpoint: List<u8>, digest: [u8; 32] }

// Returns how each attempt to follow a segment ended.
pub fn run_cluster(program: [u8], config: Config, seed: Int) -> List<Text> {
  var rng = random.new(seed), taken = List<Taken>(), endings = List<Text>()
  new = Host { machine: Machine(program, config), model: PlainMachine(program, config) }
  var hosts = List.filled(host_count, new)
  hosts[0].start_recording()
  for step in 0..steps {
    // Host 0 is mostly the primary.
    (at, other) = (rng.below(host_count), rng.below(host_count))
    leader = if rng.below(6) == 0 { at } else { 0 }
    threads: Count? = if rng.below(5) == 0 { none } else { pick(edit rng, [1, 2, 3, 8]) }
    (rounds, max_overlaps) = (rng.below(4), pick(edit rng, [1, 9, 1000]))
    match rng.below(12) {
      0 | 1 => hosts[leader].write(edit rng, step)
      2 | 3 => {
        edit host = hosts[leader]
        report = host.machine.run(rounds, threads, max_overlaps)
        check(report == host.model.run(rounds, max_overlaps), step, "the report")
      }
      4 | 5 => if hosts[leader].take_segment(step) is some(segment) { taken.push(segment) }
      6 => hosts[at].start_recording()
      7 if at != 0 => hosts[at] = Host {
        machine: Machine.restore(hosts[other].machine.save(), config),
        model: PlainMachine { ..hosts[other].model, points: none },
      }
      _ if not taken.is_empty() => {
        // It's mostly one that starts no later than the host's round.
        round = hosts[at].model.rounds_run
        near = taken.find_last_where(found => found.model.points[0].round <= round) else 0
        chosen = taken[(near + pick(edit rng, [0, 0, 0, -1, 1])).clamp(0, taken.size - 1)]
        endings.push(hosts[at].follow(chosen, rounds, threads, max_overlaps, step))
      }
      else => {}
    }

    check(hosts.all(host => has_same_state(host.machine, host.model)), step, "the state")
  }

  endings
}

fn check(agrees: Bool, step: Int, part: Str) {
  if not agrees { fail Disagreement { run: step, part } }
}

fn Host.start_recording(edit self) {
  @machine.start_recording()
  @model.start_recording()
}

// There are few different writes, so that two hosts sometimes make the same one by themselves.
fn Host.write(edit self, edit rng: random.Rng, step: Int) {
  address = pick(edit rng, [0, 0, 5, @machine.config.memory_size - 1])
  bytes = List.filled(rng.below(3), u8(rng.below(2)))
  check(try_write(edit @machine, address, bytes) == @model.write(address, bytes), step, "the input")
}

fn Host.take_segment(edit self, step: Int) -> Taken? {
  expected = @model.take_segment()
  bytes = @machine.take_segment() catch _ {
    check(expected is none, step, "the recording")
    return none
  }

  model = expected else fail Disagreement { run: step, part: "the recording" }
  Taken { segment: Segment(bytes), model, checkpoint: @machine.save(), digest: @machine.digest() }
}

fn Host.follow(
  edit self,
  taken: Taken,
  rounds: Size,
  threads: Count?,
  max_overlaps: Count,
  step: Int,
) -> Text {
  expected = @model.follow(taken.model, rounds, max_overlaps) catch expected_reason {
    before = @machine.save()
    _ = @machine.follow(taken.segment, rounds, threads, max_overlaps) catch reason {
      check(reason == expected_reason and @machine.save() == before, step, "the refusal")
      return reason.name
    }

    fail Disagreement { run: step, part: "the refusal" }
  }

  progress = @machine.follow(taken.segment, rounds, threads, max_overlaps) catch _ {
    fail Disagreement { run: step, part: "the refusal" }
  }

  check(progress == expected, step, "the progress")
  if not progress.is_caught_up { return "behind" }
  check(@machine.save() == taken.checkpoint, step, "the checkpoint")
  check(@machine.digest() == taken.digest, step, "the digest")
  "caught up"
}
