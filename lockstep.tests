import ./machine/scheduler { first_slice }
import ./tests/samples { column, config_for, machine_for, two_faults, usual, word }

fn roomy(cores: Count, allowance: Count = 100) -> Config { config_for(cores, allowance, 256) }

test "a core sees its own write at once, and another core's only in the next round" {
  source = """
    core r1
    addi r2, r1, 1
    st8  r2, [r1]
    ld16 r3, [r0]
    ld16 r4, [r0]
    halt
    """

  var machine = machine_for(source, roomy(2, 4))
  expect machine.run(9).rounds == 2
  expect column(machine, 3) == [0x0001, 0x0200]
  expect column(machine, 4) == [0x0201, 0x0201]
}

test "writes to different bytes of one word all survive" {
  var machine = machine_for("core r1\nst8 r1, [r1 + 8]\nhalt", roomy(7))
  machine.write(8, [0xff; 8])
  expect machine.run(1).outcome == :halted
  expect word(machine, 8) == 0xff06_0504_0302_0100
}

test "the highest core wins a byte, even if it writes the value that was already there" {
  var machine = machine_for("core r1\nst8 r1, [r0]\nhalt", roomy(3))
  machine.write(0, [each(u8(2), 9)])
  _ = machine.run(1)
  expect machine.memory()[0] == 2
}

test "a fault stops only its core, and keeps that core's earlier writes" {
  source = """
    core r1
    set  r2, 1
    st8  r2, [r1]
    xori r3, r1, 1
    divu r3, r2, r3
    st8  r2, [r1 + 4]
    halt
    """

  var machine = machine_for(source, roomy(3, each(1, 100)))
  expect machine.run(9).outcome == :faulted(1, Fault { instruction: 4, cause: :division_by_zero })
  expect machine.status(0) == :halted and machine.status(2) == :halted
  expect machine.memory()[..8] == [1, 1, 1, 0, 1, 0, 1, 0]
}

test "a fault is reported even while another core spins" {
  var machine = machine_for("core r1\nspin: beq r1, r0, spin", roomy(2))
  expect machine.run(3).outcome == :faulted(1, Fault { instruction: 2, cause: :outside_program })
  expect machine.is_running()
}

fn by_zero(instruction: u64) -> Fault { Fault { instruction, cause: :division_by_zero } }

const past_the_end = Fault { instruction: 6, cause: :outside_memory(32) }

fn Report.listed(self) -> List<Text> { @faults.map(listed => "{listed}") }

test "an old fault hides neither a new one nor why a run paused" {
  var machine = machine_for(two_faults, Config { ..usual, cores: 3 })
  first = machine.run(1)
  expect first.outcome == :faulted(0, by_zero(2))
  expect first.listed() == ["core 0: instruction 2 divides by zero"]

  var checkpoint = copy machine
  second = machine.run(1)
  expect second.outcome == :faulted(2, past_the_end)
  expect second.listed() == ["core 2: instruction 6 reaches outside memory at address 32"]
  third = machine.run(1)
  expect third.outcome == :out_of_rounds and third.faults == []
  fourth = machine.run(0)
  expect fourth.outcome == :out_of_rounds and fourth.faults == []
  expect checkpoint.run(1) == second
  expect checkpoint.run(1) == third
}

test "a run goes on after a fault, and lists each one" {
  var machine = machine_for(two_faults, Config { ..usual, cores: 3 })
  report = machine.run(3)
  expect report.rounds == 3 and report.ticks == 9 and report.outcome == :faulted(0, by_zero(2))
  expect report.faults
    == [CoreFault { core: 0, fault: by_zero(2) }, CoreFault { core: 2, fault: past_the_end }]
}

test "a new fault outranks a full report, and an old one doesn't" {
  var machine =
    machine_for("core r1 / divu r2, r1, r1 / st8 r1, [r0] / fence / jmp 2", config_for(3))
  first = machine.run(10, max_overlaps: 1)
  expect first.rounds == 1 and first.overlaps.size == 1 and first.outcome == :faulted(0, by_zero(1))
  expect first.listed() == ["core 0: instruction 1 divides by zero"]
  second = machine.run(10, max_overlaps: 1)
  expect second.rounds == 1 and second.overlaps.size == 1 and second.outcome == :report_full
  expect second.faults == []
}

test "a machine with an old fault ends as faulted, though its other cores halt" {
  var machine = machine_for("core r1 / divu r2, r1, r1 / fence / halt", config_for(2))
  expect machine.run(1).listed() == ["core 0: instruction 1 divides by zero"]
  second = machine.run(10)
  expect second.rounds == 1 and second.faults == [] and second.outcome == :faulted(0, by_zero(1))
}

test "the run in which the last core faults names it, and later runs name the lowest" {
  var machine = machine_for("core r1 / divu r2, r1, r1 / fence / divu r2, r1, r0", config_for(2))
  expect machine.run(1).listed() == ["core 0: instruction 1 divides by zero"]
  second = machine.run(10)
  expect second.outcome == :faulted(1, by_zero(3))
  expect second.listed() == ["core 1: instruction 3 divides by zero"]
  third = machine.run(10)
  expect third.rounds == 0 and third.faults == [] and third.outcome == :faulted(0, by_zero(1))
}

test "faults are listed in order of core, and not of time" {
  var machine = machine_for("core r1 / bne r1, r0, 3 / fence / divu r2, r1, r0", config_for(2))
  report = machine.run(10)
  expect report.rounds == 2 and report.outcome == :faulted(0, by_zero(3))
  expect report.listed()
    == ["core 0: instruction 3 divides by zero", "core 1: instruction 3 divides by zero"]
}

test "every core's bad address is misaligned, although it's outside memory too" {
  var machine = machine_for("ld64 r1, [r0 + 17]", config_for(20))
  report = machine.run(9)
  expect report.rounds == 1 and report.ticks == 0
  expect report.listed()
    == List.filled_by(20, core => "core {core}: instruction 0 uses the misaligned address 17")
}

test "the first and last cores race and take turns, after all those between have halted" {
  source = "core r1 / set r2, 39 / remu r3, r1, r2 / beq r3, r0, go / halt"
    + " / go: fence / st8 r1, [r0] / xadd r4, r2, [r0 + 8] / halt"
  var machine = machine_for(source, config_for(40))
  report = machine.run(9, each(1, 4))
  expect report.outcome == :halted and report.rounds == 3 and report.ticks == 11
  expect report.overlaps.map(found => "{found}")
    == ["round 1: core 0 lost 1 byte at address 0 to core 39"]
  expect machine.memory()[0] == 39 and word(machine, 8) == 78
  for core in [0, 39] {
    expect machine.registers(core)[4] == u64(core)
    expect report.times[core] == CoreTime { working: 8, waiting_for_merge: 1, waiting_for_turns: 2 }
  }
}

test "an endless program stops after the rounds that it was given, and can carry on" {
  var machine = machine_for("addi r1, r1, 1\njmp 0", roomy(1, 10))
  for rounds in [0, 3, 4] {
    report = machine.run(rounds)
    expect report.outcome == :out_of_rounds and report.rounds == rounds
  }

  expect machine.rounds_run == 7 and column(machine, 1) == [35]
}

test "input that doesn't fit in memory is refused whole" {
  var machine = Machine([], Config { cores: 1, memory_size: 3 })
  expect machine.write(each(-1, 2, Int.max_value()), [7, 7]) fails OutsideMemory { .. }
  expect machine.memory() == [0, 0, 0]
  machine.write(1, [7, 7])
  expect machine.memory() == [0, 7, 7]
}

fn input_refusal(address: Int, size: Size) -> Text {
  var machine = machine_for("halt", roomy(1))
  machine.write(address, List.filled(size, u8(7))) catch error { return "{error}" }
  "accepted"
}

test input_refusal {
  -1, 1  => "memory has no room for 1 byte at address -1"
  255, 2 => "memory has no room for 2 bytes at address 255"
  256, 0 => "accepted"
}

test "a machine refuses bytes that aren't a program" {
  expect Machine([0, 0, 0], Config { cores: 1, memory_size: 0 }) fails :truncated(0)
}

test "a synchronizing instruction ends the core's round" {
  statement = each("fence", "swap r2, r3, [r0]", "xadd r2, r3, [r0]", "cas r2, r3, [r0]")
  var machine = machine_for("set r1, 1\n{statement}\nset r1, 2\nhalt", roomy(1))
  _ = machine.run(1)
  expect column(machine, 1) == [1]
  expect machine.run(1).outcome == :halted and column(machine, 1) == [2]
}

test "a synchronizing instruction sees every core's writes, and the earlier cores' updates" {
  source = """
    core r1
    set  r2, 1
    st8  r2, [r1 + 1]
    xadd r3, r2, [r0]
    halt
    """

  var machine = machine_for(source, roomy(3))
  _ = machine.run(1)
  expect column(machine, 3) == [0x0101_0100, 0x0101_0101, 0x0101_0102]
  expect word(machine, 0) == 0x0101_0103
}

test "of several cores that compare and swap at once, only the first succeeds" {
  var machine = machine_for("core r1\naddi r1, r1, 7\ncas r2, r1, [r0 + 8]\nhalt", roomy(3))
  _ = machine.run(1)
  expect column(machine, 2) == [0, 7, 7] and word(machine, 8) == 7
}

test "a synchronizing instruction with a bad address faults" {
  (offset, cause) = each((4, Cause.misaligned(4)), (256, Cause.outside_memory(256)))
  var machine = machine_for("swap r1, r1, [r0 + {offset}]", roomy(1))
  expect machine.run(1).outcome == :faulted(0, Fault { instruction: 0, cause })
}

test "a spin lock loses no update, and goes round the cores in turn" {
  source = """
           core r1
           set  r2, 1
           set  r3, 3
    lock:  swap r4, r2, [r0]
           bne  r4, r0, lock
           ld64 r5, [r0 + 8]    ; Append this core's id to a log.
           st8  r1, [r5 + 16]
           addi r5, r5, 1
           st64 r5, [r0 + 8]
           swap r4, r0, [r0]
           addi r3, r3, -1
           bne  r3, r0, lock
           halt
    """

  allowance = each(1, 2, 3, 100)
  var machine = machine_for(source, roomy(3, allowance))
  expect machine.run(1000).outcome == :halted and word(machine, 8) == 9
  expect machine.memory()[16..25].sorted() == [0, 0, 0, 1, 1, 1, 2, 2, 2]
  if allowance == 100 {
    expect machine.memory()[16..25] == [0, 1, 2, 0, 1, 2, 0, 1, 2]
  }
}

test "the time lost waiting, worked by hand" {
  // In the first round core 0 halts after 3 ticks. Cores 1 and 2 reach the fence after 4 and 6, and
  // core 3 uses its allowance of 8. The fences take 2 more. Then core 3 has a round for its fence,
  // while the others halt, and one more to halt itself.
  source = """
           core r1
           beq  r1, r0, end
    delay: addi r1, r1, -1
           bne  r1, r0, delay
           fence
    end:   halt
    """

  var machine = machine_for(source, roomy(4, 8))
  report = machine.run(9)
  expect report.rounds == 3 and report.ticks == 10 + 2 + 1
  expect report.times == [
    CoreTime { working: 3 },
    CoreTime { working: 6, waiting_for_merge: 4, waiting_for_turns: 1 },
    CoreTime { working: 8, waiting_for_merge: 2, waiting_for_turns: 1 },
    CoreTime { working: 10, waiting_for_merge: 1, waiting_for_turns: 2 },
  ]

  expect report.waiting() == 11 and report.instructions() == 27
}

fn overlaps_of(source: Str, cores: Count) -> List<Text> {
  var machine = machine_for(source, roomy(cores))
  machine.run(9).overlaps.map(found => "{found}")
}

test "neighboring bytes, a core's own rewrites and atomic updates aren't overlaps" {
  expect overlaps_of("core r1\nst8 r1, [r1]\nst8 r0, [r1]\nswap r2, r1, [r0]\nhalt", 8) == []
}

test "an overlap has just the bytes that were lost, and the core that finally won them" {
  source = """
           fence
           core r1
           set  r2, 1
           beq  r1, r2, one
           bne  r1, r0, two
           st64 r0, [r0]
           halt
    one:   st32 r0, [r0]
           halt
    two:   st8  r0, [r0 + 1]
           halt
    """

  expect overlaps_of(source, 3) == [
    "round 1: core 1 lost 1 byte at address 1 to core 2",
    "round 1: core 0 lost 1 byte at address 0 to core 1",
    "round 1: core 0 lost 1 byte at address 1 to core 2",
    "round 1: core 0 lost 2 bytes at address 2 to core 1",
  ]
}

test "neighboring losses are one overlap, even across lines and written backward" {
  source = "set r1, 80\nagain: addi r1, r1, -8\nst64 r0, [r1 + 56]\nbne r1, r0, again\nhalt"
  expect overlaps_of(source, 2) == ["round 0: core 0 lost 80 bytes at address 56 to core 1"]
}

test "an endless race pauses when its report is full, and loses no overlap" {
  var machine = machine_for("st8 r0, [r0]\njmp 0", roomy(3))
  first = machine.run(1 << 50, max_overlaps: 3)
  expect first.outcome == :report_full
  expect first.overlaps.map(found => found.round) == [0, 0, 1, 1]
  second = machine.run(1, max_overlaps: 2)
  expect second.outcome == :out_of_rounds
  expect second.overlaps.map(found => found.round) == [2, 2]
}

test "a round is the same on either side of the length at which it moves to other threads" {
  allowance = first_slice + each(-1, 0, 1, 50)
  length = first_slice + each(-2, -1, 0, 1)
  ending = each("fence", "halt")
  var machine = machine_for("addi r1, r1, 1\n".repeat(length) + ending, roomy(3, allowance))
  report = machine.run(1)
  expect column(machine, 1) == List.filled(3, u64(min(length, allowance)))
  expect report.instructions() == 3 * min(length + 1, allowance)
}
