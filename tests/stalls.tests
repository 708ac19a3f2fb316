import predicore { Core, Counts, Latencies, Trap }
import sim
import tasks
import ./helpers { Setup, core_for, finished, sample, timing }

// r2 is 100 and r3 is 7.
const slow = Setup {
  registers: [0, 100, 7],
  memory: List.filled(16, u8(0)),
  latencies: Latencies { load: 3, mul: 4, div: 20 },
}

const slow_comparisons = Setup { ..slow, latencies: Latencies { ..slow.latencies, compare: 3 } }

test "a group waits for its operands" {
  expect timing("ld1 r1 = [r0] ;; add r4 = r1, 1", slow) == (4, [0, 2, 0])
  expect finished("ld1 r1 = [r0] ;; add r4 = r1, 1", slow).counts.idle() == 22
  expect timing("ld1 r1 = [r0] ;; mov r5 = 1 ;; st1 [r0] = r1", slow) == (4, [0, 0, 1, 0])
  expect timing("ld1 r1 = [r0]; mul r4 = r2, r3 ;; add r5 = r1, 1; add r6 = r0, r4", slow)
    == (5, [0, 3, 0])
}

test "an instruction with a false guard needs nothing more, and writes nothing" {
  expect timing("(p1) ld1 r1 = [r0 + 99] ;; add r4 = r1, 1", slow) == (2, [0, 0, 0])
  expect timing("ld1 r1 = [r0] ;; (p1) st1 [r1] = r1 ;; mov r4 = 1", slow) == (3, [0, 0, 0, 0])
}

test "a group waits to write a register that isn't ready" {
  source = "div r1 = r2, r3 ;; mov r1 = 5"
  expect timing(source, slow) == (21, [0, 19, 0]) and finished(source, slow).register(1) == 5
}

test "a group waits for its guards" {
  source = "cmp.ne p1 = r0, r0 ;; (p1) cmp.eq.unc p2, p3 = r0, r0 ;; (p2) mov r1 = 1"
  expect timing(source, slow_comparisons) == (7, [0, 2, 2, 0])
  expect timing("cmp.eq.and p1 = r0, r0 ;; (p1) mov r1 = 1", slow_comparisons) == (4, [0, 2, 0])
}

test "p0 is always ready" {
  expect timing("cmp.eq p1 = r0, r0 ;; mov r1 = 1 ;; mov r4 = 2", slow_comparisons)
    == (3, [0, 0, 0, 0])
}

test "a group's own comparison doesn't change which of its guards count" {
  expect timing("div r1 = r2, r3 ;; cmp.eq p1 = r0, r0; (p1) add r4 = r1, 1 ;; mov r5 = r1", slow)
    == (21, [0, 0, 18, 0])
}

test "under a false guard, a clearing comparison needs its predicates but not its operands" {
  source = "div r1 = r2, r3; cmp.eq p2 = r0, r0 ;; (p1) cmp.eq.unc p3, p2 = r1, r1 ;; mov r5 = r1"
  expect timing(source, slow_comparisons) == (21, [0, 2, 16, 0])
}

test "results get closer to ready during a penalty" {
  expect timing("rem r1 = r2, r3; br x ;; halt ;; x: add r4 = r1, 1", slow) == (21, [0, 0, 11, 0])
  expect timing("mul r1 = r2, r3; br x ;; halt ;; x: add r4 = r1, 1", slow) == (10, [0, 0, 0, 0])
}

test "the end waits for every result, after any penalty" {
  source = "div r1 = r2, r3 ;; (p1) mov r1 = 5"
  expect timing(source, slow) == (20, [0, 0, 18]) and finished(source, slow).register(1) == 14
  expect timing("div r1 = r2, r3; halt ;; mov r4 = 1", slow) == (20, [0, 0, 11])
  expect timing("(p1) cmp.eq.unc p0, p63 = r0, r0", slow_comparisons) == (3, [0, 2])
  expect timing("cmp.eq p0, p0 = r0, r0", slow_comparisons) == (1, [0, 0])
  expect timing("", slow) == (0, [0])
}

test "each instruction has the latency of its kind" {
  setup = Setup { ..slow, latencies: Latencies { load: 2, mul: 3, div: 4, compare: 5, other: 6 } }
  cycles = [
    (2, ["ld1", "ld2", "ld4", "ld8"].map(name => "{name} r1 = [r0]")),
    (3, ["mul"].map(name => "{name} r1 = r2, r3")),
    (4, ["div", "rem"].map(name => "{name} r1 = r2, r3")),
    (5, ["eq", "eq.unc", "eq.and", "ne.or"].map(name => "cmp.{name} p1 = r0, r0")),
    (6, ["add", "sub", "and", "or", "xor", "shl", "shr", "sar"].map(name => "{name} r1 = r2, r3")),
  ]

  for (latency, sources) in cycles {
    for source in sources { expect timing(source, setup) == (latency, [0, latency - 1]) }
  }

  expect timing("mov r1 = 1", setup) == (6, [0, 5])
  expect timing("st8 [r0] = r2; halt", setup) == (1, [0, 0])
}

test "a group that traps adds no stalls, and waits when it does run" {
  var core = core_for("ld1 r1 = [r0] ;; div r4 = r2, r1", slow)
  expect core.run(9) fails Trap { group: 1, slot: 0, cause: :divide_by_zero }
  expect core.counts == Counts { cycles: 1, groups: 1, useful: 1 }
  expect core.stalls_by_group == [0, 0, 0]

  core.set_register(1, 5)
  for _ in 0..2 {
    expect core.run(9) == :halted and core.register(4) == 20
    expect core.counts == Counts { cycles: 23, groups: 2, stalls: 21, useful: 2 }
    expect core.stalls_by_group == [0, 2, 19]
  }
}

test "a pause waits for nothing, and the call that runs the last group waits for the end" {
  var core = core_for("div r1 = r2, r3 ;; mov r4 = 1", slow)
  expect core.run(1) == :paused and core.register(1) == 14 and core.counts.cycles == 1
  expect core.run(1) == :halted and core.stalls_by_group == [0, 0, 18]
}

test "setting a guard changes its value, and not when it's ready" {
  var core = core_for("cmp.ne p1 = r0, r0 ;; (p1) mul r1 = r2, r3", slow_comparisons)
  expect core.run(1) == :paused
  core.set_predicate(1, true)
  expect core.run(1) == :halted and core.register(1) == 700 and core.stalls_by_group == [0, 2, 3]
}

test "accumulating comparisons only wait for each other across groups" {
  expect timing("cmp.eq.or p1 = r0, 1; cmp.eq.or p1 = r0, 2", slow_comparisons) == (3, [0, 2])
  expect timing("cmp.eq.or p1 = r0, 1 ;; cmp.eq.or p1 = r0, 2", slow_comparisons) == (6, [0, 2, 2])
}

test "the README's slow division costs less if it starts sooner" {
  expect timing("ld1 r1 = [r0] ;; add r5 = r1, 1 ;; div r4 = r2, r3", slow) == (24, [0, 2, 0, 19])
  expect timing("ld1 r1 = [r0]; div r4 = r2, r3 ;; add r5 = r1, 1", slow) == (20, [0, 2, 16])
}

test "the longest latency passes during the largest penalty" {
  (penalty, cycles, stalls) = each((u16(65_535), 65_536, 0), (u16(0), 65_535, 65_534))
  setup = Setup { ..sample, penalty, latencies: Latencies { div: 65_535 } }
  core = finished("div r4 = r2, r3; halt ;; mov r5 = 1", setup)
  expect core.register(4) == 14 and core.register(5) == 0 and core.counts.mispredictions == 1
  expect core.counts.cycles == cycles and core.stalls_by_group == [0, 0, stalls]
}

test "a long stall is counted in one go" {
  latencies = Latencies { ..slow.latencies, div: 65_535 }
  var core = core_for("x: div r2 = r2, 1; br x", Setup { ..slow, latencies })
  expect core.run(1_000_000) == :paused
  expect core.counts.cycles == 65_534_934_466 and core.counts.mispredictions == 1
  expect core.counts.stalls == 65_533_934_458 and core.stalls_by_group == [65_533_934_458, 0]
}

// This runs in a task of its own, so that a panic comes back as a failure.
fn cycles_with(chosen: [Int]) -> Int {
  tasks.isolated(() => {
    latencies = Latencies {
      load: chosen[0],
      mul: chosen[1],
      div: chosen[2],
      compare: chosen[3],
      other: chosen[4],
    }

    finished("", Setup { ..slow, latencies }).counts.cycles
  })
}

test "a latency outside 1 to 65,535 panics" {
  sim.allow_panics(1)
  var chosen = [65_535; 5]
  expect cycles_with(chosen) == 0
  chosen[each(0..5)] = each(0, 65_536)
  expect cycles_with(chosen) fails tasks.StopReport { reason: :panic, .. }
}
