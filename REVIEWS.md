# Reviews

## 2027-01-09, a second review, of commit af20984
**No bug was found in the code.** One thing is for the owner to decide, besides the four in the review below.

### For the owner
1. **README.md's fair lock can starve every core but one. Should it say that a waiting core has to try in every round?** It says only to retry with `swap` and release with `swap`, and both programs here do. Each ran on four cores with 16 bytes of memory, and counts in r5 the times that a core took the lock. The machine keeps to its order of turns, so it's the advice that falls short.
   - With the default allowance, `set r1, 1 / retry: swap r3, r1, [r0] / beq r3, r0, got / xadd r4, r1, [r0 + 8] / jmp retry / got: addi r5, r5, 1 / swap r3, r0, [r0] / jmp retry` also counts its failed tries. In a million rounds, core 0 took the lock 500,000 times and the other three never did. A `fence` in place of the `xadd` does the same. With `addi r4, r4, 1` there, each took it 200,000 times.
   - README.md's timeout loop does it too, if the allowance is shorter than the loop. `set r1, 1 / set r2, -1 / retry: swap r3, r1, [r0] / beq r3, r0, got / clock r4 / bltu r4, r2, retry / halt / got: addi r5, r5, 1 / swap r3, r0, [r0] / jmp retry` ran for 10,000 rounds. With an allowance of 3, core 0 took the lock 5,000 times and the others never did. With 4, each took it 2,000 times.

### What was tried
All of it ran through a separate project that added the package with `stet add`.
- Other kinds of host. 4,000 random sessions with checkpoints and chains of standbys gave the same reports, checkpoints, segments and digests with AVX-512, without it, in a development build, in JavaScript and in 32-bit Wasm. So did 2,000 of them in a release, and 200 under valgrind, which found no bad access. No ARM build could be made here.
- 200 larger sessions, with up to 130 cores, allowances up to 300,000 and thread limits up to 2^56, agreed with AVX-512, without it, in a release and in Wasm. For those, Node 22 crashed unless it was given `--no-turbo-fast-api-calls`, which points to Node and not the package.
- The package from before the clock, at commit 60bb947. 2,200 sessions without `clock` gave the same answers and bytes, and the payment network's day took as long, within this host's noise.
- Three digests of a program that uses the clock, with 0 bytes, 61 bytes and 5 GiB of memory, matched those from another SHA-256.
- 400,000 random pieces of assembly, many of them with a slip, against a new assembler. The bytes, or the line of the error, always agreed. A program of 2 million labeled lines assembled in under 2 s.
- A segment of a million writes, followed a round at a time, in 0.4 s. A standby that recorded it made the same segment. Writing 5 GB took 4 MB without recording, and 355 MB when it was taken in 50 segments.
- Eight copies of a machine running at once, each with four threads; eight threads on one CPU; and a thread limit that changes with every round. None hung, and the copies agreed.
- About 15,000 random programs, timed on one thread and on four, in search of a slow one. None was unduly slow, though four threads can take two or three times as long as one on this noisy host.

## 2027-01-09, of commit 0723243
**No bug was found in the code.** Four things are for the owner to decide.

### For the owner
1. **README.md's way to time out can give up almost at once. Should it warn of that?** The first reading of `clock` is the time at which the round began, so earlier work in that round counts as waiting. One core, with the default allowance and a 1 written at address 0, runs `set r1, 4000 / w: addi r1, r1, -1 / bne r1, r0, w / clock r2 / addi r2, r2, 5000 / set r1, 1 / retry: addi r5, r5, 1 / swap r3, r1, [r0] / beq r3, r0, done / clock r4 / bltu r4, r2, retry / done: halt`. It means to wait 5,000 ticks for the lock, and gives up after one try, having waited under 10. With a `fence` before the first `clock`, it makes 1,000 tries. The clock does just what the ticket says, but a payment could be dropped over a lock that was held only briefly.
2. **Should rule 14 of NOTES.md except running out of memory, as rule 7 does?** Reading a segment or a checkpoint can take many times its size, whatever the configuration. On a machine with 16 bytes of memory, a forged segment of 86 MiB, with 30 million empty writes, was accepted and took 2.3 GiB. A forged checkpoint of 143 MiB, with 30 million cores, took 1.7 GiB before it was refused. The cost grows in step with the size, so about 1 GiB of segment should end a host with 24 GiB. I didn't go that far.
3. **May `save` need several times the machine's memory?** With 1 GiB of memory and no zeros, the process peaked at 3.0 GiB. With every other word zero, it peaked at 3.8 GiB. So a primary that runs comfortably could run out when a standby asks to join, and that ends its process.
4. **Should cores that have stopped still cost time in every round?** Rule 8 says that a round's time grows in step with its instructions, while README.md says that it grows with `cores`. In `core r1 / beq r1, r0, go / halt / go: xadd r2, r1, [r0] / jmp go`, every round after the first has two instructions. On one thread, 100,000 of those rounds take 6 ms with 1 core, 1.5 s with 10,000 and 41 s with 100,000.

These gaps are as described, and earlier tickets have settled them:
- With a lock that's released by a plain store, core 0 took it 9,999 times and the other three never did. Released by `swap`, it went to each 2,000 times.
- One round of 10,000 cores that store to one byte took 5 GiB.
- A well-formed forgery is accepted, and a comment runs on past U+2028.

### What was tried
All of it ran through a built program that imports the package.
- 47,000 random sessions, against a new model that follows README.md's table, with AVX-512 and without. They had 1 to 70 cores, 0 to 4,099 bytes of memory, allowances of 1 to 17,000, changing thread limits, the clock, faults, refused writes, full reports, checkpoints, and standbys that followed up to three segments with changing limits. Every report, register and byte agreed, and each standby had its primary's digest and checkpoint.
- 40,000 forged checkpoints and 40,000 forged segments with correct checksums, which were run or followed if accepted. None panicked or hung.
- Every cut and every flipped bit of a segment and of both versions of a checkpoint, and bytes added to each. All were refused.
- A checkpoint of over 4 GiB, which was restored to the same digest, and the last bytes of a 16 GiB memory. A machine with 128 GiB was more than this host could allocate.
- An allowance of 2^56, cores that scatter on `jr`, many cores racing for the same bytes, six strides of address, and short rounds after a long one. None was unduly slow.
- 46 odd pieces of assembly, such as doubled signs, numbers at the limits, a byte order mark and mixed line endings. None was misread.
- README.md's two examples, and the demo.
