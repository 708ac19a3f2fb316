// A limit that a run doesn't reach changes nothing, however large it is.

import predicore { Core, Counts, Latencies, Trap }
import ./helpers { Setup, core_for }

const largest_limit = 1 << 56

test "a run with the largest limit halts, even after a pause" {
  var core = core_for("mov r1 = 1 ;; add r1 = r1, 2", Setup { registers: [4] })
  if each(false, true) { expect core.run(1) == :paused }
  expect core.run(largest_limit) == :halted
  expect core.register(1) == 3 and core.counts == Counts { cycles: 2, groups: 2, useful: 2 }
}

test "a run with the largest limit traps" {
  var core = core_for("div r1 = r2, r0", Setup { registers: [4] })
  expect core.run(largest_limit) fails Trap { group: 0, slot: 0, cause: :divide_by_zero }
  expect core.register(1) == 4 and core.counts == Counts {}
}

test "a loop ends the same way with a limit at or beside any power of two" {
  bytes = predicore.assemble("again: add r1 = r1, 1; cmp.lt p1 = r1, 4 ;; (p1) br again")
  latencies = each(Latencies {}, Latencies { compare: 65_535, other: 65_535 })
  var expected = Core.new(bytes, latencies: latencies)
  expect expected.run(10) == :halted and expected.register(1) == 5

  for power in 4..=56 {
    for limit in (1 << power) - 1..=min((1 << power) + 1, largest_limit) {
      var core = Core.new(bytes, latencies: latencies)
      expect core.run(limit) == :halted and core.run(limit) == :halted
      expect core.register(1) == 5 and core.counts == expected.counts
      expect core.stalls_by_group == expected.stalls_by_group
    }
  }
}
