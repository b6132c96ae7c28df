# Notes

## Open questions
- Does rule 25 ask that the cores which are left run as fast as a machine of just that many? It's read as: a round's time is in step with the running cores, however many have stopped. But they keep their places, so 64 that are far apart can take about ten times as long as 64 neighbors, and a few neighbors on a large machine stay on one thread.

## Rules that must always hold
1. Memory is byte for byte the same for any number of host threads, and so is the whole report.
2. A core always sees its own writes, and sees nobody else's until the round ends.
3. Writes to different bytes of one word all survive, and a byte that nobody wrote never changes.
4. A synchronizing instruction ends that core's round and sees the merged state.
5. Every write that loses to another core's in a merge is reported, and no other is.
6. Every tick of a running core is reported either as work or as waiting.
7. No program bytes can crash the host, or run for more rounds than it allowed.
8. A round's time grows in step with its instructions, or nearly so, whichever addresses they use.
9. Every fault is listed exactly once, in the report of the run in which it happened, however the rounds are split into runs and on any number of host threads.
10. A machine on which any core has faulted never reports halted.
11. A program assembles to the same bytes whichever of the three line endings it uses.
12. A restored machine is in exactly the state that was saved, and a standby that has caught up is in exactly the state in which the segment was taken. From there, each gives the same answers as the original would.
13. A refused checkpoint or segment changes nothing.
14. No checkpoint or segment, even a forged one, can crash the host or run more rounds than it allowed. The exception is running out of memory, within the limits that README.md gives.
15. A segment from another program, configuration or past input never matches.
16. Equal states have equal digests, however they came about, and any difference changes the digest.
17. Checkpoints, segments and digests are the same bytes on any host, for any threads, and however the rounds were split into runs.
18. Every release reads the checkpoints and segments of earlier ones. Bytes that are cut short, extended, damaged or of an unknown version are refused, with the reason.
19. A segment takes at most 256 bytes, plus each write's bytes and 32 more for each write. Memory that's zero takes next to no room in a checkpoint.
20. In any round, the clock reads exactly the total of the ticks of all the earlier rounds, on a restored machine and a standby too.
21. A program that doesn't use the clock gives the same answers as before there was one, and runs as fast. That includes its checkpoints, segments and digests.
22. Besides the machine and the checkpoint's bytes, saving or restoring takes at most 64 MiB, plus room in step with the cores and the program, whatever memory holds. So does refusing a checkpoint, counting only the cores and memory that the host expects.
23. README.md's timeout never gives up before its time has passed, at any allowance, whatever the core did before.
24. Cores get README.md's fair lock in the order in which they began to wait, at any allowance, whatever they do between tries. So it starves no core while each holder releases it.
25. A core that has halted or faulted adds no time to later rounds, whichever cores are left, on a restored machine and while following too. Each call may take a little time for every core.

## Other rules
- Two cores that write one byte in one round overlap, even if they wrote the same value.
- Spinning on a lock counts as work, and the merge takes no ticks.
- A round's memory is limited only by `cores` and `allowance`. 10,000 cores that keep storing to one byte take about 5 GB at the default allowance, and a host that runs out ends.
- `halt` and a synchronizing instruction each use one instruction of the allowance, and one tick. An instruction that faults uses neither.
- A core waits for nothing in the round in which it stops, or afterward.
- An address that's both misaligned and outside memory is reported as misaligned.
- An unknown operation anywhere in a program is refused when the machine is made. A jump's target is only checked when a core gets there.
- Defining a label that looks like a register is refused as an invalid label, and using one where a number belongs is refused as not a number. If a program does both, the definition is reported.
- The writes that a core made before its fault are still merged.
- Counts of ticks and rounds are Ints, and one that would overflow panics instead of wrapping. That's the one exception to rule 7, besides the host running out of memory.
- An overlap's round counts from the machine's start, while a report's rounds and ticks cover only that run.
- No character but LF and CR ends a line of assembly. So a comment runs on past a form feed, U+0085, U+2028 or U+2029.
- Past input is the exact series of accepted writes, each with its round and address. A write of no bytes counts, and so does one that changes nothing. Two small writes don't match one large one.
- Two programs are the same only if their bytes are, including the fields that an operation ignores.
- Starting to record while recording changes nothing. A copy of a recording machine records too, and has what the original had kept.
- A program uses the clock if it has a `clock` instruction anywhere, even one that's never reached. Only then is the clock part of the machine's state, and so of its checkpoint and its digest.
- A checkpoint with a clock is of version 2, which earlier releases refuse as an unknown version. All other checkpoints, and all segments, are of version 1.
- A checkpoint of more than 2^62 rounds, or whose clock is past 2^62 ticks, is refused as damaged. No machine gets that far, and a forged count could otherwise overflow.
- A host doesn't say what program it expects. So a checkpoint that's refused only because of its program takes room in step with that program.
- Checkpoints and segments needn't prove who made them, since hosts exchange them over a channel that they trust. A well-formed forgery is accepted.
- A forged segment can go on past the round in which every core stops. The standby then stops there without catching up, and following again is refused as a mismatch.
