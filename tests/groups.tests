import predicore { Cause, Counts, Trap }
import ./helpers { Setup, core_for, finished, registers_of, sample }

const smallest = Int.min_value()
const largest = Int.max_value()

fn computed(mnemonic: Str, left: Int, right: Int) -> Int {
  finished("{mnemonic} r3 = r1, r2", Setup { registers: [left, right] }).register(3)
}

test "arithmetic wraps at 64 bits" {
  expect computed("add", largest, 1) == smallest
  expect computed("sub", smallest, 1) == largest
  expect computed("mul", largest, 2) == -2
  expect computed("div", smallest, -1) == smallest
  expect computed("rem", smallest, -1) == 0
}

test "division rounds toward zero" {
  expect computed("div", -7, 2) == -3
  expect computed("rem", -7, 2) == -1
}

test "bit operations and shifts" {
  expect computed("and", 12, 10) == 8
  expect computed("or", 12, 10) == 14
  expect computed("xor", 12, 10) == 6
  expect computed("shl", 3, 63) == smallest
  expect computed("shr", -1, 1) == largest
  expect computed("sar", -8, 1) == -4
  expect computed("shl", 1, 65) == 2  // Only the count's low six bits matter.
}

test "the guard decides whether an instruction takes effect" {
  setup = Setup { true_predicates: [1, 63] }
  core = finished("(p1) mov r1 = 1; (p2) mov r2 = 2; (p63) mov r3 = -3", setup)
  expect [core.register(1), core.register(2), core.register(3)] == [1, 0, -3]
  expect core.counts == Counts { cycles: 1, groups: 1, useful: 2, wasted: 1 }
  expect core.counts.idle() == 3
}

test "a group reads the registers as they were before it" {
  core = finished("mov r1 = r2; mov r2 = r1", Setup { registers: [10, 20] })
  expect (core.register(1), core.register(2)) == (20, 10)
}

test "dividing by zero traps only under a true guard, and undoes its whole group" {
  source = "mov r1 = 1 ;; mov r1 = 2; (p1) {each("div", "rem")} r2 = r1, r0"
  expect finished(source).register(1) == 2

  var core = core_for(source, Setup { true_predicates: [1] })
  expect core.run(9) fails Trap { group: 1, slot: 1, cause: :divide_by_zero }
  expect core.register(1) == 1 and core.next_group == 1 and core.counts.useful == 1
}

test "a bad address is reported ahead of an overlap, and a conflict ahead of a zero divisor" {
  (source, cause) = each(
    ("st1 [r0 + 15] = r2; st2 [r0 + 15] = r2", Cause.bad_address(15)),
    ("mov r4 = 1; div r4 = r2, r0", Cause.conflict),
  )

  before = core_for(source, sample)
  var core = copy before
  expect core.run(1) fails Trap { group: 0, slot: 1, cause }
  expect registers_of(core) == registers_of(before) and core.memory() == sample.memory
  expect core.predicate_word() == 1 and core.next_group == 0 and core.counts == Counts {}
}

test "a run pauses at its limit, and can carry on" {
  var core = core_for("add r1 = r1, 1 ;;".repeat(3))
  expect core.run(0) == :paused and core.register(1) == 0
  expect core.run(2) == :paused and core.register(1) == 2
  expect core.run(1) == :halted and core.register(1) == 3
  expect core.run(1) == :halted and core.counts.cycles == 3
}

test "a copy of a core runs apart from the original" {
  var original = core_for("st1 [r1] = r2, 1 ;; st1 [r1] = r2, 1", sample)
  expect original.run(1) == :paused

  var copied = copy original
  expect copied.run(9) == :halted
  expect copied.register(1) == 6 and copied.memory()[4..6] == [100, 100]
  expect copied.counts.cycles == 2
  expect original.next_group == 1 and original.register(1) == 5 and original.memory()[5] == 6
  expect original.counts.cycles == 1
}

expect finished("").counts == Counts {}
