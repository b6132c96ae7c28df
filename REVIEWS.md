# Reviews

## 2027-01-09, of commit 0723243
**No bug was found in the code.** Four things are for the owner to decide.

### For the owner
1. **README.md's way to time out can give up almost at once. Should it warn of that?** The first reading of `clock` is the time at which the round began, so earlier work in that round counts as waiting. One core, with the default allowance and a 1 written at address 0, runs `set r1, 4000 / w: addi r1, r1, -1 / bne r1, r0, w / clock r2 / addi r2, r2, 5000 / set r1, 1 / retry: addi r5, r5, 1 / swap r3, r1, [r0] / beq r3, r0, done / clock r4 / bltu r4, r2, retry / done: halt`. It means to wait 5,000 ticks for the lock, and gives up after one try, having waited under 10. With a `fence` before the first `clock`, it makes 1,000 tries. The clock does just what the ticket says, but a payment could be dropped over a lock that was held only briefly.
2. **Should rule 14 of NOTES.md except running out of memory, as rule 7 does?** Reading a segment or a checkpoint can take many times its size, whatever the configuration. On a machine with 16 bytes of memory, a forged segment of 86 MiB, with 30 million empty writes, was accepted and took 2.3 GiB. A forged checkpoint of 143 MiB, with 30 million cores, took 1.7 GiB before it was refused. The cost grows in step with the size, so about 1 GiB of segment should end a host with 24 GiB. I didn't go that far.
3. **May `save` need several times the machine's memory?** With 1 GiB of memory and no zeros, the process peaked at 3.0 GiB. With every other word zero, it peaked at 3.8 GiB. So a primary that runs comfortably could run out when a standby asks to join, and that ends its process.
4. **Should cores that have stopped still cost time in every round?** Rule 8 says that a round's time grows in step with its instructions, while README.md says that it grows with `cores`. In `core r1 / beq r1, r0, go / halt / go: xadd r2, r1, [r0] / jmp go`, every round after the first has two instructions. On one thread, 100,000 of those rounds take 6 ms with 1 core, 1.5 s with 10,000 and 41 s with 100,000.

These gaps are as described, and earlier tickets have settled them:
- With a lock that's released by a plain store, core 0 took it 9,999 times and the other three never did. Released by `swap`, it went to each 2,000 times.
- One round of 10,000 cores that store to one byte took 5 GiB.
- A well-formed forgery is accepted, and a comment runs on past U+2028.

### What was tried
All of it ran through a built program that imports the package.
- 47,000 random sessions, against a new model that follows README.md's table, with AVX-512 and without. They had 1 to 70 cores, 0 to 4,099 bytes of memory, allowances of 1 to 17,000, changing thread limits, the clock, faults, refused writes, full reports, checkpoints, and standbys that followed up to three segments with changing limits. Every report, register and byte agreed, and each standby had its primary's digest and checkpoint.
- 40,000 forged checkpoints and 40,000 forged segments with correct checksums, which were run or followed if accepted. None panicked or hung.
- Every cut and every flipped bit of a segment and of both versions of a checkpoint, and bytes added to each. All were refused.
- A checkpoint of over 4 GiB, which was restored to the same digest, and the last bytes of a 16 GiB memory. A machine with 128 GiB was more than this host could allocate.
- An allowance of 2^56, cores that scatter on `jr`, many cores racing for the same bytes, six strides of address, and short rounds after a long one. None was unduly slow.
- 46 odd pieces of assembly, such as doubled signs, numbers at the limits, a byte order mark and mixed line endings. None was misread.
- README.md's two examples, and the demo.
