# Reviews

## 2027-01-07, at aaa624d
**No new bug found.**

### For the owner to decide
NOTES.md names this gap, and it could mislead a student.

- **A load into the register that it steps blames another slot.** With 16 bytes of memory and r1 = 4,
  `ld8 r1 = [r1], 8` assembles and loads, and then traps with "slot 0 of group 0 trapped: an earlier
  slot writes the same register or predicate, or branches too". There's no earlier slot. With
  `mov r5 = 1; ld8 r1 = [r1], 8`, the same words for slot 1 point to the `mov`, which is innocent. The
  slot and the cause are right, and nothing changes. The message should say that the load writes r1
  twice, or else the form should be refused, which is the open question in NOTES.md.

### What I tried
All of it went through a separate program that had the package from `stet add`.

- **Whole runs.** 100,000 generated programs, over half of whose loads and stores step, gave the same
  bytes, state, traps, counts and stalls as an encoder and a model written separately in Python. They
  had latencies and penalties up to 65,535, pointers at the memory's edge and at the ends of the
  integers, and pauses, edits and retries after traps.
- **Old programs.** 30,000 with no steps printed the same as on the commit before the ticket.
- **Odd text.** 400,000 lines with typos were accepted or refused just as a separate grammar says, with
  the same bytes. By hand, I tried misplaced steps, steps with offsets, the limits of constants, every
  line ending, a byte order mark, and code inside comments.
- **Size.** A million instructions or labels, even on one line, and megabytes of `;`, `:` or `,` each
  take about half a second or less. 50 million single steps take 1 to 2 s, at any length of stall.
- **The rest.** README.md's examples and the demo print what it says, and a caller's release passes. A
  copy of a core runs apart from the original. Limits and latencies out of range panic as listed.
