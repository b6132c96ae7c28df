import lockstep { Config, Machine, Progress, Report, Segment }

import ./opening { opening }
import ./samples { adder, config_for, machine_for, total, two_faults, usual }

const plenty = 1000

// Segment a is the opening. Then b has 2 rounds, c only a write, and d 1 round.
data Segments { a: Segment, b: Segment, c: Segment, d: Segment }

fn segments() -> Segments {
  var primary = opening().primary
  _ = primary.run(2)
  b = Segment(primary.take_segment())
  primary.write(0, [1])
  c = Segment(primary.take_segment())
  _ = primary.run(1)
  Segments { a: Segment(opening().segment), b, c, d: Segment(primary.take_segment()) }
}

fn catch_up(edit standby: Machine, segment: Segment) -> Report {
  Progress { report, is_caught_up } = standby.follow(segment, plenty)
  expect is_caught_up
  report
}

// It also checks that the refusal changes nothing, not even what the standby records.
fn refusal(standby: Machine, segment: Segment) -> Text {
  var before = copy standby
  before.start_recording()
  var after = copy before
  _ = after.follow(segment, plenty) catch reason {
    expect after.save() == before.save() and after.take_segment() == before.take_segment()
    return reason.name
  }

  "accepted"
}

test "a new standby catches up, with one report for all the rounds" {
  var standby = machine_for()
  report = catch_up(edit standby, segments().a)
  expect report.outcome == :out_of_rounds and report.rounds == 3 and report.ticks == 15
  expect report.overlaps.map(found => (found.round, found.address)) == [(0, 16), (1, 16), (2, 16)]
  expect total(standby) == 34 and standby.memory()[24] == 9
  expect standby.digest() == opening().primary.digest()

  expect catch_up(edit standby, segments().a).rounds == 0
  expect standby.save() == opening().primary.save()
}

test "a standby that runs out of rounds has made the writes that are due, and carries on" {
  var standby = machine_for()
  first = standby.follow(segments().a, 2)
  expect first.report.outcome == :out_of_rounds and not first.is_caught_up
  expect total(standby) == 20 and standby.memory()[0] == 7
  expect catch_up(edit standby, segments().a).rounds == 1
}

test "a standby pauses when its report is full" {
  var standby = machine_for()
  for is_last in [false, false, true] {
    Progress { report, is_caught_up } = standby.follow(segments().a, plenty, max_overlaps: 1)
    expect report.rounds == 1 and is_caught_up == is_last
    expect report.outcome == if is_last { :out_of_rounds } else { :report_full }
  }
}

test "a restored standby joins in the middle of a segment" {
  var standby = Machine.restore(opening().checkpoint, usual)
  report = catch_up(edit standby, segments().a)
  expect report.rounds == 2 and report.ticks == 10
  expect report.overlaps.map(found => found.round) == [1, 2]
  expect standby.digest() == opening().primary.digest()
}

test "segments have to be followed in order" {
  Segments { a, b, c, d } = segments()
  var standby = machine_for()
  expect refusal(standby, b) == "early"
  for segment in [a, b] { _ = catch_up(edit standby, segment) }
  expect total(standby) == 62
  expect refusal(standby, a) == "stale" and refusal(standby, d) == "mismatch"
  for segment in [c, d] { _ = catch_up(edit standby, segment) }
  expect total(standby) == 64
}

fn after_writing(bytes: [u8], rounds: Size) -> Machine {
  var machine = machine_for()
  for byte in bytes { machine.write(0, [byte]) }
  _ = machine.run(rounds)
  machine
}

test "another program, configuration or past input never matches" {
  standby = each(
    machine_for("{adder} / halt"),
    machine_for(adder, Config { ..usual, allowance: 99 }),
    machine_for(adder, Config { ..usual, memory_size: 8 }),
    after_writing([6], 0),
    after_writing([5], 3),
    after_writing([], 1),
    after_writing([5, 7], 2),
    after_writing([5, 0], 0),
  )

  expect refusal(standby, segments().a) == "mismatch"
  expect total(after_writing([5], 3)) == 30
}

test "past input has to be the same writes, even where the digests are equal" {
  new = machine_for("fence / jmp 0", config_for(1))
  var primary = copy new, in_pieces = copy new, with_nothing = copy new
  primary.start_recording()
  primary.write(0, [1, 2])
  _ = primary.run(1)
  segment = Segment(primary.take_segment())

  in_pieces.write(0, [1])
  in_pieces.write(1, [2])
  _ = in_pieces.run(1)
  expect in_pieces.digest() == primary.digest() and refusal(in_pieces, segment) == "mismatch"

  with_nothing.write(0, [])
  expect with_nothing.digest() == new.digest() and refusal(with_nothing, segment) == "mismatch"
}

test "a standby that made the primary's writes by itself matches" {
  var standby = after_writing([5], each(0, 1, 2))
  _ = catch_up(edit standby, segments().a)
  expect standby.save() == opening().primary.save()
}

test "a standby records what it follows, and takes over" {
  Segments { a, c, .. } = segments()
  var heir = machine_for()
  heir.start_recording()
  _ = catch_up(edit heir, a)
  heir.write(0, [2])
  _ = heir.run(2)
  e = Segment(heir.take_segment())

  var standby = machine_for(), newcomer = machine_for()
  _ = catch_up(edit standby, a)
  expect catch_up(edit standby, e).rounds == 2 and total(standby) == 42
  expect refusal(standby, c) == "mismatch"
  expect catch_up(edit newcomer, e).rounds == 5
  expect newcomer.digest() == heir.digest() and standby.digest() == heir.digest()
}

test "a standby lists the faults of the rounds that it follows" {
  config = Config { ..usual, cores: 3 }
  var primary = machine_for(two_faults, config), newcomer = machine_for(two_faults, config)
  primary.start_recording()
  _ = primary.run(1)
  var restored = Machine.restore(primary.save(), config)
  _ = primary.run(2)
  segment = Segment(primary.take_segment())

  late = catch_up(edit restored, segment)
  expect late.rounds == 2 and late.ticks == 5 and late.outcome is :faulted(2, _)
  expect late.faults.map(listed => listed.core) == [2]
  whole = catch_up(edit newcomer, segment)
  expect whole.rounds == 3 and whole.ticks == 9 and whole.outcome is :faulted(0, _)
  expect whole.faults.map(listed => listed.core) == [0, 2]
}

test "a standby makes the writes that came after every core had stopped" {
  var primary = machine_for("fence / halt"), standby = machine_for("fence / halt")
  primary.start_recording()
  _ = primary.run(9)
  primary.write(0, [1])
  _ = primary.run(9)
  primary.write(1, [2])
  expect catch_up(edit standby, Segment(primary.take_segment())).outcome == :halted
  expect standby.save() == primary.save()
}

test "a refusal says why" {
  expect lockstep.Refusal.all.map(reason => "{reason}") == [
    "the segment starts after this machine's round",
    "the segment ends before this machine's round",
    "the segment is of another program, configuration or past input",
  ]
}
