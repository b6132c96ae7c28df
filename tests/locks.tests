// Runs the locks that README.md advises.

import lockstep { Config, Machine }
import lockstep/assembler { assemble }

import ./samples { column, config_for, machine_for }

const readme: [u8] = embed "../README.md"

// The assembly under one of README.md's headings.
fn advice(heading: Str) -> Text {
  (_, section) = readme.utf8_lossy().cut_text("### {heading}\n")
  (_, block) = (section else panic("no such heading")).cut_text("```text\n")
  (block else panic("no assembly")).cut_text("```").0
}

// Puts some instructions in place of a line of the advice, or of its comment.
fn filled(source: Str, part: Str, instructions: Str) -> Text {
  expect source.count(part) == 1
  source.replace(part, instructions)
}

// It sets r5 if it takes the lock.
fn timeout(ticks: Int = 5000) -> Text {
  source = filled(advice("A lock with a timeout"), "5000", "{ticks}")
  filled(source, "; Work under the lock.", "set r5, 1")
}

// This takes 8,001 ticks.
const work = "set r1, 4000 / w: addi r1, r1, -1 / bne r1, r0, w / "

test "a core that has just worked still waits out its time" {
  config = Config { cores: 1, memory_size: 16, allowance: each(1, 3, 10_000) }
  var machine = machine_for(work + timeout(), config)
  machine.write(0, [1])
  report = machine.run(20_000)
  expect report.outcome == :halted and machine.registers(0)[5] == 0
  expect 13_001 <= report.ticks <= 13_100
}

test "a core that has just worked takes a lock that's soon released" {
  var machine = machine_for(work + timeout(), Config { cores: 1, memory_size: 16 })
  machine.write(0, [1])
  _ = machine.run(100)
  machine.write(0, [0])
  expect machine.run(100).outcome == :halted and machine.registers(0)[5] == 1
}

type Few = Int where 1 <= it <= 40
type Deed = work(Few) | fence | update | read_clock | spoil_registers

// Core 0 does these and then sets out to wait. The others make the rounds longer.
data Past { deeds: List<Deed> where it.size <= 6, cores: Int where 1 <= it <= 3, bustle: Few }

fn Past.source(self) -> Text {
  var source = "core r9 / beq r9, r0, first / bustle: set r9, {@bustle} / spin: addi r9, r9, -1"
    + " / bne r9, r0, spin / fence / jmp bustle / first: / "
  for i, deed in @deeds {
    source.add(match deed {
      :work(spins) => "set r9, {spins} / work{i}: addi r9, r9, -1 / bne r9, r0, work{i} / "
      :fence => "fence / "
      :update => "xadd r9, r9, [r0 + 8] / "
      :read_clock => "clock r2 / clock r4 / "
      :spoil_registers => "set r1, 0 / set r2, -1 / set r3, -1 / set r4, -1 / "
    })
  }

  source
}

// The tick at which core 0 halts, while the lock stays held.
fn halting_time(source: Str, config: Config) -> Int {
  var machine = machine_for(source, config), ticks = 0
  machine.write(0, [1])
  while machine.status(0) is :running {
    time = machine.run(1).times[0]
    ticks += time.working + time.waiting()
  }

  expect machine.status(0) is :halted and machine.registers(0)[5] == 0
  ticks
}

test "a timeout never gives up before its time" (past: Past, ticks: u8, allowance: Few?) {
  config = Config { cores: past.cores, memory_size: 16, allowance: allowance else 10_000 }
  start = halting_time(past.source() + "halt", config)
  expect halting_time(past.source() + timeout(ticks), config) - start >= ticks
}

test "a timeout takes a lock that's released in time" (past: Past, ticks: u8, allowance: Few?) {
  config = Config { cores: past.cores, memory_size: 16, allowance: allowance else 10_000 }
  deadline = halting_time(past.source() + "halt", config) - 1 + ticks
  var machine = machine_for(past.source() + timeout(ticks), config), now = 0
  machine.write(0, [1])

  // The lock is held until the last moment, between two rounds, that isn't past the deadline.
  loop {
    var ahead = copy machine
    now += ahead.run(1).ticks
    if now > deadline { break }
    machine = ahead
  }

  machine.write(0, [0])
  while machine.status(0) is :running { _ = machine.run(1) }
  expect machine.registers(0)[5] == 1
}

// Takes the lock, does what comes `inside` and releases it, and then does what comes `after`.
fn fair_lock(between_tries: Str, inside: Str, after: Str) -> Text {
  source = filled(advice("A fair lock"), "; Anything between tries.", between_tries)
  filled(filled(source, "; Work under the lock.", inside), "halt", after)
}

test "four cores take the fair lock equally often" {
  config = Config { cores: 4, memory_size: 24, allowance: each(1, 2, 3, 4, 5, 10_000) }
  between_tries = each("", "fence", "xadd r4, r1, [r0 + 16]")
  var machine = machine_for(fair_lock(between_tries, "addi r5, r5, 1", "jmp 0"), config)
  expect machine.run(10_000).outcome == :out_of_rounds
  counts = column(machine, 5).sorted()
  expect counts[0] > 0 and counts[3] - counts[0] <= 1
}

test "a core that faults while it holds the fair lock blocks the later ones" {
  source = fair_lock("", "core r6 / addi r6, r6, -1 / divu r6, r6, r6", "halt")
  var machine = machine_for(source, config_for(3))
  report = machine.run(100)
  expect report.faults is [listed] and listed.core == 1 and listed.fault.cause == :division_by_zero
  expect machine.status(0) is :halted and machine.status(2) is :running
  expect machine.registers(2)[2] == 2
  expect machine.memory().load_le64(0) == 3 and machine.memory().load_le64(8) == 1
}

// What a core does to pass some time. How long a `spin` takes depends on the core.
type Pause = spin(Few) | fence | update | store
type Pauses = List<Pause> where it.size <= 3

fn pausing(pauses: Pauses, label: Str) -> Text {
  var source = ""
  for i, pause in pauses {
    source.add(match pause {
      :spin(factor) => "core r9 / muli r9, r9, {factor} / andi r9, r9, 7"
        + " / {label}{i}: addi r9, r9, -1 / bge r9, r0, {label}{i} / "
      :fence => "fence / "
      :update => "xadd r9, r9, [r0 + 16] / "
      :store => "st64 r9, [r0 + 16] / "
    })
  }

  source
}

data Habits { before: Pauses, between_tries: Pauses, inside: Pauses }

// Each core queues three times, and first draws its place in r6 from the word at 24. The word at 32
// counts the holders with a plain load and store, and a core that's out of place divides by zero.
test "cores get the fair lock in the order that they came" (habits: Habits, allowance: Few?) {
  set_time_limit(120s)
  config = Config { cores: each(2, 5), memory_size: 40, allowance: allowance else 10_000 }
  inside = "ld64 r7, [r0 + 32] / beq r7, r6, next / divu r7, r7, r0 / next: / "
    + pausing(habits.inside, "inside")
    + "addi r7, r7, 1 / st64 r7, [r0 + 32]"
  source = "set r8, 3 / again: / "
    + pausing(habits.before, "before")
    + "set r6, 1 / xadd r6, r6, [r0 + 24] / set r1, 7 / set r2, 7 / set r3, 7 / "
    + fair_lock(
      pausing(habits.between_tries, "between"),
      inside,
      "addi r8, r8, -1 / bne r8, r0, again / halt",
    )

  var machine = machine_for(source, config)
  expect machine.run(10_000).outcome == :halted
  expect Int(machine.memory().load_le64(32)) == 3 * config.cores
}

test "the timeout's lock reaches every core only if its loop fits in the allowance" {
  allowance = each(3, 4, 5, 10_000)
  source = filled(timeout(500), "; Release it.", "/ jmp retry")
  var machine = machine_for(source, Config { cores: 4, memory_size: 16, allowance })
  _ = machine.run(1000)
  expect column(machine, 5) == if allowance < 4 { [1, 0, 0, 0] } else { [1, 1, 1, 1] }
}

test "each piece of advice runs as it's printed, and leaves its lock free" {
  heading = each("A fair lock", "A lock with a timeout")
  var machine = Machine(assemble(advice(heading)), Config { cores: 3, memory_size: 16 })
  expect machine.run(100).outcome == :halted
  expect machine.memory().load_le64(0) == machine.memory().load_le64(8)
}
