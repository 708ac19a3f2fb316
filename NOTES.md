# Notes

## Rules that must always hold
1. A load or store with a false guard never touches memory, never steps its pointer, never traps, and
   never makes another trap.
2. Accumulating comparisons in one group give the same predicates in any order.
3. Two ordinary writes to one register in a group run only if at most one guard is true. Otherwise
   the group traps, and neither write wins. A step is an ordinary write to its pointer.
4. A paired comparison leaves its two predicates opposite, and a clearing one leaves both false inside
   an untaken outer condition.
5. A group happens whole or not at all: after a trap, I see the machine as it was before that group.
6. When a trap blames an earlier slot, there's an earlier slot in that group that it really clashes
   with.
7. Every instruction that issues is counted once, as useful or as wasted, and the cycles add up: they're
   the groups, plus the stalls, plus the penalty for each misprediction.
8. Latencies change only cycles, stalls and idle slots. Registers, predicates, memory, traps and the
   other counts are the same at any latencies.
9. No group issues before what it needs is ready, or waits a cycle longer, in whatever order its
   instructions are written.
10. No bytes that I pass in can crash my program or hang it. They're refused, they trap, or they stop
    at my limit.
11. Typing `halt:` for `halt;`, or `p1:` for `(p1)`, never assembles.
12. When assembly is refused at a line for anything but a missing label, no earlier line has a
    mistake, missing labels aside.

## Other rules that a user would notice
- An empty program is valid, and halts in no cycles. Its one count of stalls is the end's.
- The smallest number divided by -1 wraps to itself, and doesn't trap.
- `br` and `halt` are predicted even under p0, so the first run of one that skips a group pays the penalty.
- Bytes whose last instruction has no stop bit are refused as cut short. Assembly needs no final `;;`.
- If a program's bytes have several faults, a partial word is reported first and a bad branch target
  last. The others go in the program's order.
- In assembly, a line ends with LF, CR LF or CR, and nothing else ends a comment.
- Within one instruction's text, mistakes go from left to right, so `mov r0 = r99` is refused for r0.
  A part with the wrong shape, such as `[r99` with no `]`, is reported ahead of the names in it.
- A pointer that can't be stepped counts as a mistake at the step's comma. If the address has an
  offset too, as in `ld8 r1 = [r1 + 4], 8`, the offset is reported.
- Stepping r0, even by zero, is refused as a write to it, and so is `ld8 r0 = [r0], 8`.
- Whatever comes before a colon with no space in it, such as `end-if`, is judged as a label's name.
  With a space in it, as in `mov r1 = 1:`, it's refused as a bad instruction.
- A label's bad name is reported ahead of its being inside a group. The reason gives the name and why
  it can't be a label, and for a name like `p1`, shows that a guard is written `(p1)`.
