# Reviews

## 2027-01-07, at aaa624d
**No new bug found.**

### For the owner to decide
NOTES.md names this gap, and it could mislead a student.

- **A load into the register that it steps blames another slot.** With 16 bytes of memory and r1 = 4,
  `ld8 r1 = [r1], 8` assembles and loads, and then traps with "slot 0 of group 0 trapped: an earlier
  slot writes the same register or predicate, or branches too". There's no earlier slot. With
  `mov r5 = 1; ld8 r1 = [r1], 8`, the same words for slot 1 point to the `mov`, which is innocent. The
  slot and the cause are right, and nothing changes. The message should say that the load writes r1
  twice, or else the form should be refused, which is the open question in NOTES.md.

### What I tried
All of it went through a separate program that had the package from `stet add`.

- **Whole runs.** 100,000 generated programs, over half of whose loads and stores step, gave the same
  bytes, state, traps, counts and stalls as an encoder and a model written separately in Python. They
  had latencies and penalties up to 65,535, pointers at the memory's edge and at the ends of the
  integers, and pauses, edits and retries after traps.
- **Old programs.** 30,000 with no steps printed the same as on the commit before the ticket.
- **Odd text.** 400,000 lines with typos were accepted or refused just as a separate grammar says, with
  the same bytes. By hand, I tried misplaced steps, steps with offsets, the limits of constants, every
  line ending, a byte order mark, and code inside comments.
- **Size.** A million instructions or labels, even on one line, and megabytes of `;`, `:` or `,` each
  take about half a second or less. 50 million single steps take 1 to 2 s, at any length of stall.
- **The rest.** README.md's examples and the demo print what it says, and a caller's release passes. A
  copy of a core runs apart from the original. Limits and latencies out of range panic as listed.

## 2027-01-07, at c2b307a
**No new bug found.** This review looked where the one above didn't.

### For the owner to decide
Both are about the words of a refusal. The text is rightly refused each time, at a line that's at fault.

- **Assembly's faults don't always come in order.** NOTES.md says that a bad branch target is reported
  last, and other faults in the program's order. That seems to be meant for bytes, but it doesn't say
  so, and it isn't true of text. `mov r0 = 1`, with `jump` on the next line, is refused at line 2, so a
  student may take line 1 to be fine. `br x`, with `mov r0 = 1` on the next line, is refused at line 1,
  for the target. Either limit the note to bytes, or report the first bad line.
- **A mistyped guard is blamed on its bracket.** `(!p1) halt`, `(p1 halt` and `(p1) (p2) halt` each give
  "there's no instruction called (". A student who wants the else arm may well try the first. The
  reason could show how a guard is written.

### What I tried
- **Removing branches, with known answers.** I compiled 5,000 programs of nested ifs, with ANDs, ORs and
  guarded loads, stores and divisions, straight to bytes in three ways: with branches, with `.unc` and
  with accumulation. The last two were packed into groups in shuffled order. All 15,000 gave the
  source's registers and memory, at mixed latencies. 3,707 had the limit 2^56, which no proof covers.
- **Damaged bytes.** 30,000 of those programs, cut short, doubled or with bits flipped, were refused,
  trapped, paused or halted. None panicked.
- **Which line is blamed.** In 30,000 texts with mixed line endings and Unicode in their comments, each
  planted mistake was refused at its own line, and each text without one assembled.
- **Other builds.** All of those printed the same from an optimized build, a development build,
  JavaScript and Wasm. `stet test --js` passes, and so does `stet publish`.
- **A careless caller.** Code that edits the counts, the stalls, the next group or the private state, or
  resizes the memory, doesn't compile. 64 tasks that each ran a copy of one core got the same answers
  as runs made one at a time.
- **Size.** 200,000 single steps, with reads and edits between them, take 6 to 12 ms, even with 256 MiB
  of memory and a million groups. Addresses above 4 GiB, and the counts after 2^32 groups, are right.
  The bench measures 2.6 to 9.1 ns for each instruction.
