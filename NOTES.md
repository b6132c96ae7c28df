# Notes

## Rules that must always hold
1. Memory, the whole report, and the bytes of checkpoints, segments and digests are the same on any host, for any number of host threads. Memory and those bytes are also the same however the rounds are split into runs.
2. A core always sees its own writes, and sees nobody else's until the round ends.
3. Writes to different bytes of one word all survive, and a byte that nobody wrote never changes.
4. A synchronizing instruction ends that core's round and sees the merged state.
5. Every write that loses to another core's in a merge is reported, and no other is.
6. Every tick of a running core is reported either as work or as waiting.
7. Every fault is listed exactly once, in the report of the run in which it happened, however the rounds are split into runs. A machine on which any core has faulted never reports halted.
8. No program, checkpoint or segment, even a forged one, can crash the host or run for more rounds than it allowed. There are two exceptions. The host can run out of memory, within the limits that README.md gives, and a count of ticks or rounds that would overflow an Int panics instead of wrapping.
9. A round's time grows in step with its instructions, or nearly so, whichever addresses they use. A core that has halted or faulted adds no time to later rounds, whichever cores are left, on a restored machine and while following too. Each call may take a little time for every core.
10. In any round, the clock reads exactly the total of the ticks of all the earlier rounds. A restored machine is in exactly the state that was saved, and a standby that has caught up is in exactly the state in which the segment was taken, clock included. From there, each gives the same answers as the original would.
11. Equal states have equal digests, however they came about, and any difference changes the digest.
12. Every release reads the checkpoints and segments of earlier ones. Bytes that are cut short, extended, damaged or of an unknown version are refused, with the reason. A segment from another program, configuration or past input never matches. A refusal changes nothing.
13. A segment takes at most 256 bytes, plus each write's bytes and 32 more for each write. Memory that's zero takes next to no room in a checkpoint.
14. Besides the machine and the checkpoint's bytes, saving or restoring takes at most 64 MiB, plus room in step with the cores and the program, whatever memory holds. So does refusing a checkpoint, counting only the cores and memory that the host expects. A host doesn't say what program it expects, so a checkpoint that's refused only because of its program takes room in step with that program.
15. A program assembles to the same bytes whichever of the three line endings it uses.
16. README.md's timeout never gives up before its time has passed, at any allowance, whatever the core did before.
17. Cores get README.md's fair lock in the order in which they began to wait, at any allowance, whatever they do between tries. So it starves no core while each holder releases it.

## Other rules
- Two cores that write one byte in one round overlap, even if they wrote the same value.
- An overlap's round counts from the machine's start, while a report's rounds and ticks cover only that run.
- Spinning on a lock counts as work, and the merge takes no ticks.
- `halt` and a synchronizing instruction each use one instruction of the allowance, and one tick. An instruction that faults uses neither.
- A core waits for nothing in the round in which it stops, or afterward.
- The writes that a core made before its fault are still merged.
- An address that's both misaligned and outside memory is reported as misaligned.
- An unknown operation is refused even if no core could reach it, but a jump's target is only checked when a core gets there.
- Defining a label that looks like a register is refused as an invalid label, and using one where a number belongs is refused as not a number. If a program does both, the definition is reported.
- No character but LF and CR ends a line of assembly. So a comment runs on past a form feed, U+0085, U+2028 or U+2029.
- A program uses the clock if it has a `clock` instruction anywhere, even one that's never reached.
- Two programs are the same only if their bytes are, including the fields that an operation ignores.
- Past input is the exact series of accepted writes, each with its round and address. A write of no bytes counts, and so does one that changes nothing. Two small writes don't match one large one.
- Starting to record while recording changes nothing. A copy of a recording machine records too, and has what the original had kept.
- A forged segment can go on past the round in which every core stops. The standby then stops there without catching up, and following again is refused as a mismatch.
