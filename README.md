# lockstep
lockstep is a Stet package that runs programs on an invented multiprocessor, where even a racy program gives the same answer every time. It's for keeping a standby in step with a primary. A standby that has the same program, configuration and input reaches exactly the primary's state, on any number of host threads, with no log of memory accesses.

The machine runs in rounds:
1. Each core runs up to a fixed allowance of instructions. It sees memory as the round found it, plus its own writes, which go to a private buffer. A synchronizing instruction ends its round.
2. The buffers are merged byte by byte, from core 0 upward, so the highest core wins a byte that several wrote.
3. The synchronizing instructions are performed on the merged memory, one at a time, in the same order.

It's proved that a run follows those rules on any number of threads, that a checkpoint restores what was saved, and that a restored standby which catches up with the next segment of input is in its primary's state. Speed, the host's memory, digests and most of the assembler are only tested. "What's proved" and "What's only tested" below have the details.

## Running a program
Make a project with `stet new . tool empty`, and add the package with `stet add DIR local/lockstep`, where DIR is this folder. Then put this in src/main.stet, and run it with `stet run`. It prints the text that follows it.

```stet
import local/lockstep { Config, Machine }
import local/lockstep/assembler { assemble }

fn main() {
  program = assemble("""
    core r1
    st8  r1, [r1]          ; Each core writes its own byte of one word,
    st8  r1, [r0 + 4]      ; races for byte 4,
    xadd r2, r1, [r0 + 8]  ; and adds to a counter.
    halt
    """)

  var machine = Machine(program, Config { cores: 3, memory_size: 16 })
  report = machine.run(100)  // At most 100 rounds.
  Console.print("{report.outcome} with {machine.memory()[..9].map(byte => Int(byte))}")
  Console.print("{report.waiting()} ticks lost waiting")
  for overlap in report.overlaps { Console.print("{overlap}") }
}
```
```text
halted with [0, 1, 2, 0, 2, 0, 0, 0, 3]
6 ticks lost waiting
round 0: core 1 lost 1 byte at address 4 to core 2
round 0: core 0 lost 1 byte at address 4 to core 2
```

## Keeping a standby on another host
A standby starts from a checkpoint, which holds a whole machine. It then follows segments, which hold only the primary's input and how many rounds it ran. A digest shows whether the two agree. The package makes and reads those bytes, and you carry them between hosts. This program plays both hosts.

```stet
import local/lockstep { Config, Machine, Segment }
import local/lockstep/assembler { assemble }

const config = Config { cores: 2, memory_size: 16 }

fn total(machine: Machine) -> u64 { machine.memory().load_le64(8) }

fn main() {
  program = assemble("""
    again: ld64 r1, [r0]          ; In each round, each core reads the input
           xadd r2, r1, [r0 + 8]  ; and adds it to a total.
           jmp  again
    """)

  // The primary saves a checkpoint, and records what it's given from then on.
  var primary = Machine(program, config)
  primary.start_recording()
  checkpoint = primary.save()
  primary.write(0, [5])
  _ = primary.run(1000)
  taken = primary.take_segment()
  digest = primary.digest()

  // The standby's host needs only `checkpoint`, `taken` and `digest`.
  var standby = Machine.restore(checkpoint, config)
  segment = Segment(taken)  // This checks every byte, so do it once.
  loop {
    progress = standby.follow(segment, 400)  // At most 400 rounds.
    for fault in progress.report.faults { Log.line("{fault}") }
    Console.print("round {standby.rounds_run}: the total is {total(standby)}")
    if progress.is_caught_up { break }
  }

  Console.print(if standby.digest() == digest { "the digests match" } else { "it has drifted" })

  // To take over, the standby just writes and runs.
  standby.write(0, [7])
  _ = standby.run(1)
  Console.print("after taking over, the total is {total(standby)}")
}
```
```text
round 400: the total is 4000
round 800: the total is 8000
round 1000: the total is 10000
the digests match
after taking over, the total is 10014
```

demo/main.stet is a longer example, which makes payments in a race and under a lock. Run it from this folder with `stet run demo/main.stet`.

## Machines and reports
| Call | What it does |
|-|-|
| `Machine(program, config)` | Checks the program's bytes, and allocates zeroed memory and about 4 KB for each core, in groups of sixteen. `allowance` is 10,000 unless the Config sets it. |
| `write(address, bytes)` | Puts input into memory between runs. Replicas must make the same writes at the same `rounds_run`, which following a segment does for them. |
| `run(max_rounds)` | Runs until all cores stop or the rounds are used, and reports on those rounds. Call it again to carry on. |
| `run(…, max_threads: n)` | Limits the host threads, which changes only the speed. Short rounds stay on the caller's thread. |
| `run(…, max_overlaps: n)` | Pauses after the round that brings the report to n overlaps or more. The default is a million. |
| `memory()`, `registers(core)`, `status(core)`, `is_running()` | Read the state. A copy of a Machine carries on as the original does. |

A report has these fields.
- `faults` lists the faults that happened during this run, each with its `core` and its `fault`, from core 0 upward. A copy or a restored machine doesn't list again what was listed before it was taken.
- `outcome` is the first of these that applies.
  1. It's `:faulted(core, fault)` with the first of `faults`, if there are any. Other cores may still be running then, so ask `is_running()` whether to carry on.
  2. If no core is running, it's `:faulted(core, fault)` with the lowest core that has ever faulted, or `:halted` if none has. So alert on `faults`, since this outcome repeats.
  3. It's `:out_of_rounds` if the run used all its rounds, or else `:report_full`.
- `overlaps` lists each run of bytes that one core lost to another in a merge. A race between a read and a write, between different rounds, or with a synchronizing instruction isn't an overlap.
- `rounds` and `ticks` give the run's length, and an instruction takes one tick. `times` says how many ticks each core spent working, waiting for the merge, and waiting for other cores' turns to synchronize.

## Checkpoints, segments and digests
| Call | What it does |
|-|-|
| `save()` | Returns a checkpoint, with the program. Memory that's zero takes next to no room. |
| `Machine.restore(bytes, config)` | Makes the saved machine again. It fails with `OtherConfig`, before it allocates the machine's memory, unless the configuration is the one that you expect. |
| `start_recording()` | Keeps each accepted write from now on, including those that the machine follows. New and restored machines don't record. |
| `take_segment()` | Returns bytes that cover everything since the last segment, or since recording began, and frees what was kept. It fails with `NotRecording` if the machine isn't. A segment takes at most 256 bytes, plus each write's bytes and 32 more for each write. |
| `Segment(bytes)` | Checks and reads those bytes. |
| `follow(segment, max_rounds)` | Runs the segment's rounds, and makes each write as soon as its round is reached. It takes `max_threads` and `max_overlaps` as `run` does, and returns one `report` and `is_caught_up`. Reaching the segment's end counts as using all the rounds. Call it again to carry on. |
| `digest()` | Returns a SHA-256 hash of the program, the configuration, the rounds run, the clock if the program uses it, memory, and each core's registers, next instruction and status. |

Besides the machine and the checkpoint's bytes, saving or restoring takes at most 64 MiB, plus room in step with the cores and the program, whatever memory holds. Refusing a checkpoint keeps to the same limit, counting only the cores and memory that you expect. Reading a segment can take about 30 times its size, so limit the size that you accept.

A standby can follow a segment from any point that the primary passed through in it, including either end. Any other segment is refused: as `:early` if it starts at a later round than the standby's, as `:stale` if it ends at an earlier one, and otherwise as a `:mismatch`. To tell, every machine keeps a running hash of the writes that it has accepted. So two machines with one digest can't follow the same segments if their past input differs.

Checkpoints, segments and digests are the same bytes on any host. Checkpoints and segments carry a version and checksums, and bad ones fail with an `InvalidBytes`: `:wrong_kind`, `:cut_short`, `:extended`, `:damaged` or `:unknown_version(n)`. The checkpoint of a program that uses the clock has the clock too, and is of version 2. All other checkpoints, and all segments, are of version 1. machine/format/outline.stet has a checkpoint's layout. The bytes aren't signed or encrypted, and a well-formed forgery is accepted, so send them over a channel that you trust.

## The instruction set
Every core starts at instruction 0, with its 64-bit registers r0 to r255 at zero. Programs leave r0 at zero by convention. The program isn't in memory, so it can't change. `n` is a signed 32-bit number or a label, and is extended to 64 bits with its sign. instruction.stet has the eight-byte encoding, with `encode` and `decode`.

In assembly, LF, CR LF and a lone CR each end one line. A word that's a small `r` and then only digits is never a label, whether or not there's such a register.

| Instruction | Effect |
|-|-|
| `halt` | Stops this core |
| `set a, n`, `sethi a, n` | Sets a, or just its high 32 bits |
| `core a`, `cores a` | Sets a to this core's number, or to the number of cores |
| `clock a` | Sets a to the ticks that all the earlier rounds took, waiting included. It's 0 in round 0, doesn't move during a round, and goes on from one run to the next |
| `add sub mul divu remu and or xor shl shr sar` `a, b, c` | a = b op c. Arithmetic wraps, division is unsigned, a shift uses its count's low six bits, and `sar` keeps the sign |
| `addi muli andi ori xori shli shri sari` `a, b, n` | a = b op n |
| `ld8 ld16 ld32 ld64` `a, [b + n]` | Loads an unsigned number, lowest byte first |
| `st8 st16 st32 st64` `a, [b + n]` | Stores a's low bits |
| `jmp n`, `call a, n`, `jr a` | Goes to instruction n or a. `call` puts the next instruction's index in a |
| `beq bne blt bge bltu bgeu` `a, b, n` | Goes to n if a =, ≠, < or ≥ b. The last two are unsigned |
| `fence` | Synchronizes, and does nothing else |
| `swap a, c, [b + n]` | Synchronizes, and sets the 64-bit word to c. a gets its old value |
| `xadd a, c, [b + n]` | The same, but adds c to the word |
| `cas a, c, [b + n]` | The same as `swap`, but sets the word only if it equals a |

A core faults if it divides by zero, leaves the program, or uses an address that's outside memory or isn't a multiple of the access's width. That stops only its own core, and doesn't end the run.

## Locks
Each of these is a whole program. Put your own code before it, on the lines that have only a comment, and in place of `halt`. Both need r0 to be zero and the lock's words to start at zero, and one lock can't be taken in both ways.

### A fair lock
This lock is the two words at addresses 0 and 8. A core begins to wait by taking a ticket, and cores get the lock in that order, which within one round is from the lowest core. That holds at any allowance, whatever they do between tries, so long as they leave r2 and the lock's words alone. So no core starves while each holder releases it. A core can't give its ticket back, and one that stops with a ticket blocks all the later ones.

```text
        set   r1, 1
        xadd  r2, r1, [r0]      ; r2 is this core's ticket.
wait:   xadd  r3, r0, [r0 + 8]  ; r3 is the ticket whose turn it is.
        beq   r3, r2, held
        ; Anything between tries.
        jmp   wait
held:   ; Work under the lock.
        set   r1, 1
        xadd  r3, r1, [r0 + 8]  ; Release it to the next ticket.
        halt
```

A lock of one word, which is taken with `swap`, is fair so long as it's released with `swap` too and every waiting core tries in every round. So the retry loop has to fit in the allowance, and have no other synchronizing instruction. The lock then goes round the waiting cores by number, and not in the order that they came. Otherwise, as with a plain store to release it or plain loads to wait, one core can starve the rest.

### A lock with a timeout
This tries for the lock at address 0, and gives up only after a try that it makes 5,000 ticks or more after it set out. That holds at any allowance, whatever the core did before. It can wait a few rounds longer than that.

```text
        fence                   ; The clock reads the round's start, so begin a new one.
        clock r2
        addi  r2, r2, 5000      ; r2 is the deadline.
        set   r1, 1
retry:  clock r4
        swap  r3, r1, [r0]
        beq   r3, r0, locked
        bltu  r4, r2, retry
        ; The time is up.
        halt
locked: ; Work under the lock.
        swap  r3, r0, [r0]      ; Release it.
        halt
```

A lock with a timeout isn't fair. It's a `swap` lock, since a core that gave up on a ticket would block the rest, so a core can give up while ones that came later get the lock. This loop does try in every round if the allowance is 4 or more. With less, one core can take the lock again and again while all the others time out.

## What's proved
machine/rules.stet and its parts say what the machine has to do, a byte and an instruction at a time, with no threads or shortcuts. For every program, configuration and input, `Machine.run` is proved to leave the memory, registers and statuses that those rules give, and to return their report. proved.stet has the claims that span several calls. All that follows holds within the limits of the next section.

### Running
- Memory, registers and the whole report are the same for any number of host threads. Two machines with the same program and configuration never differ, if they're given the same writes and runs.
- A load returns the core's own last store to each byte, or else memory as the round found it. It never sees another core's writes of that round.
- A merge gives each byte the value from the highest core that wrote it, and changes no other byte. So writes to different bytes of one word all survive.
- A synchronizing instruction ends its core's round, and is performed on the merged memory in order of core. `swap`, `xadd` and `cas` return the word that's there at their turn, store what the instruction set says, and change no other word.
- In any round, `clock` gives every core the total of the ticks that the reports count for all the earlier rounds, however those were split into runs. It uses one instruction of the allowance, and neither synchronizes nor faults.
- A run never takes more rounds than it was given, and takes fewer only if every core has stopped or the report is full.
- A run always ends, and no program makes it panic. `Machine(…)` and `write` never panic.
- `Machine(…)` refuses only bytes that are cut short or have an unknown operation. `write` refuses only input that doesn't fit, and otherwise changes just its own bytes.

### Reports
- The overlaps are exactly the bytes that lose in a merge, each with its winner, in one fixed order. Neighboring bytes with the same round, loser and winner make one overlap.
- Each fault is listed exactly once, in the report of the run in which it happened, however the rounds are split into runs. Nothing else is listed, the list is in order of core, and the outcome is as given above. A machine on which a core has faulted never reports `:halted`.
- For a core that's still running, work and waiting add up to the report's `ticks`. For one that has stopped they add up to no more, and no count is negative.

### Checkpoints and standbys
- What `save` returns is restored to exactly the state that was saved, clock included. From there it gives the original's answers to the same writes and runs.
- A standby that's restored from a recording primary's checkpoint accepts the primary's next segment, whatever the primary wrote and ran in between. When it says that it has caught up, it's in exactly the state in which the segment was taken, however its following was split into calls. That it then accepts the segments after that one is only tested.
- `follow` leaves the state and returns the report that the rules give, for any threads, and never takes more rounds than it was given.
- `follow` refuses a segment as early or stale just when the rounds say so. It accepts one only if the configuration, the program and the past input match.
- A machine that records keeps just the writes that it accepts or follows. A refused write or segment changes nothing, and `Machine.restore` and `Segment(…)` touch no existing machine.
- No bytes, even forged ones, make `Machine.restore` or `Segment(…)` panic or hang, though large ones can use up the host's memory, as the next section says. What they return is as safe to run or follow as any other.

### Programs
- Decoding an encoded program gives that program.
- A word that the assembler reads as a register is never read as a number, whatever labels there are.

## Where the proofs stop
- They don't cover how long a call takes, or running out of the host's memory, which ends its process.
  - A round's time and memory grow with `allowance` and the cores that are running, and each call takes a little time for every core. A round can take 100 bytes or more for each store, even if they're all to one address. So 10,000 cores that keep storing to one byte take about 5 GB at the default allowance.
  - Saving, restoring and reading a segment take the memory that's given under "Checkpoints, segments and digests".
- They take the compiler's word that a parallel loop gives the results of a plain one, and that vector instructions do what its library says.
- A segment's program and past input are compared by their hashes, so telling them apart rests on SHA-256. Nothing is proved about what a digest covers.
- A checkpoint is refused as damaged if its rounds or its clock are past 2^62, which no real machine reaches.
- Two limits are checked at run time, and panic. A count of ticks or rounds has to fit in an Int, and that includes the clock and the totals of `waiting()` and `instructions()`. A round has to buffer fewer than 2^45 writes.
- `registers(core)` and `status(core)` panic if the machine has no such core. An argument outside its type's range panics too, such as 0 cores, 0 threads or more than 2^56 rounds.

## What's only tested
Tests check the following, and no proof covers it.
- The rules say what this page does, such as each instruction's effect and the code of each operation. Random programs are compared with the plain machine in tests/plain.stet, which shares no code with the rules. Those tests include input between runs, pauses for a full report, checkpoints and cores that fault in different runs. machine/rules/harms.stet also proves a few things of the rules themselves.
- test/threads.sh tries real threads and vector instructions. It compares 420 random programs with the plain machine, with AVX-512 and without.
- test/day.sh runs a payment network's day. It compares the start with the plain machine, and the whole day with recorded results.
- Equal states give equal digests, and each part of the state changes them.
- Bytes that are cut short, extended, damaged or of an unknown version are refused for the right reason, and so is a checkpoint of another configuration.
- Saving, restoring and refusing a checkpoint keep to their limit on the host's memory. test/room.sh measures real processes, with 1 GiB of memory, with drawn contents, and with each part of a checkpoint forged to be huge.
- Checkpoints are written and read just as Stet's `bytes` library would write and read them.
- Checkpoints and segments keep to their sizes, and their bytes don't depend on the threads or the split into runs. tests/versions.tests keeps the bytes of versions 1 and 2, for later releases to read.
- A standby can follow one segment after another, follow a standby that records, and take over. tests/cluster.stet compares hosts that do those in any order with the plain machine. test/standby.sh has a standby in another process, 1 GiB of memory and the payment network's day.
- This page's examples work as shown. test/readme.sh runs its two programs, and tests/locks.tests runs its locks, with drawn allowances and drawn code around them.
- The rest of the assembler is tested, including that it gives the same bytes for any line endings. So is the text of faults, overlaps and errors.
- No choice of addresses makes a round far slower. test/layouts.sh times records of every size up to 64 KiB, and addresses that are picked to collide in the hash tables.
- A core that has stopped adds no time to later rounds. test/stopped.sh times drawn sets of cores that are left, on machines that run, are restored and follow.
- A log of writes to a few places stops growing, at about 2 MB for each gang, and cores spread over threads for long rounds.

## Speed
Up to sixteen cores form a gang, which runs each instruction on all of them at once with vector instructions. So a program is fastest when its cores run the same code in the same rounds. A core that strays from the others runs alone, at about a billion instructions a second. Other host threads join in only for long rounds, since waking one takes longer than a short round does. The merge runs on one thread.

A round skips the gangs whose cores have all stopped, so its time is in step with the cores that are left. Those keep their gangs, which has two costs. Cores that are far apart don't come to share a gang, so 64 of them can take about ten times as long as 64 neighbors. And a gang isn't split among threads on a machine with sixteen cores or more for each thread, so a few neighbors that are left on a large machine stay on one thread.

These are rough figures from a noisy four-CPU virtual machine with AVX-512.

bench/day.stet is a payment network's day: 4 million payments under locks on 16 cores, and then a racy pass of totals. That's 1.7 billion instructions in a million rounds. It takes 1.3 s, or 2.2 s with only AVX2, and it's the same with four threads as with one, because its rounds gain nothing from them. Its peak is 143 MB, of which about 130 MB is the pages of the machine's memory that it touches.

bench/standby.stet records and follows that day, and either takes about 0.1 s longer than running it. Its segments come to 64 MB and its last checkpoint to 84 MB. Saving takes 0.05 s, restoring 0.07 s, and a digest 0.16 s. A digest hashes all of memory, even the zeros, at about 0.6 s for each GiB. `write` hashes its input at the same rate, plus about 65 ns a call, whether or not the machine records. Those figures are with the processor's SHA instructions.

bench/main.stet runs eight cores on 64 MiB. The table is in millions of instructions a second.

| Program | 1 thread | 4 threads |
|-|-:|-:|
| Arithmetic | 3,500 | 3,700 |
| Each core streams through its own memory | 1,700 | 1,350 |
| Random updates all over memory | 165 | 220 |
| Random updates that collide in 64 KiB | 180 | 150 |
| All cores contend for one lock | 170 | 170 |
