import predicore { Predicate, Trap }
import ./helpers { Setup, core_for, finished }

// Runs two instructions in one group, in both orders, which have to agree.
fn conflict(a: Str, b: Str, true_predicates: [Predicate] = []) -> Bool {
  answers = ["{a}; {b}", "{b}; {a}"].map(source => {
    var core = core_for(source, Setup { true_predicates, memory: [0] })
    _ = core.run(1) catch trap {
      expect trap == Trap { group: 0, slot: 1, cause: :conflict }
      return true
    }

    false
  })

  expect answers[0] == answers[1]
  answers[0]
}

test "two writes to a register are legal if at most one guard is true" {
  source = "(p1) mov r1 = 10; mov r2 = 1; (p2) mov r1 = 20"
  expect finished(source, Setup { registers: [5] }).register(1) == 5
  expect finished(source, Setup { registers: [5], true_predicates: [1] }).register(1) == 10
  expect finished(source, Setup { registers: [5], true_predicates: [2] }).register(1) == 20

  var core = core_for(source, Setup { registers: [5], true_predicates: [1, 2] })
  expect core.run(1) fails Trap { group: 0, slot: 2, cause: :conflict }
  expect core.register(1) == 5 and core.register(2) == 0
}

test "writes conflict even if their values are equal" {
  expect conflict("mov r1 = 1", "mov r1 = 1")
  expect conflict("cmp.eq p1 = r0, 0", "cmp.eq p1 = r0, 0")
}

test "a predicate is a register too, but p0 takes any number of writes" {
  expect conflict("(p8) cmp.eq p1, p2 = r0, 0", "(p9) cmp.eq p2, p3 = r0, 0", [8, 9])
  expect not conflict("(p8) cmp.eq p1, p2 = r0, 0", "(p9) cmp.eq p2, p3 = r0, 0", [each(8, 9)])
  expect not conflict("cmp.eq p1, p0 = r0, 0", "cmp.eq p0, p2 = r0, 0")
  expect not conflict("cmp.eq p1 = r0, 0", "mov r1 = 1")
}

test "accumulating comparisons share a predicate only if they push it the same way" {
  a = each("eq", "ne")
  b = each("eq", "ne")
  expect not conflict("cmp.{a}.and p1, p2 = r0, 0", "cmp.{b}.and p1, p2 = r0, 0")
  expect not conflict("cmp.{a}.or p1, p2 = r0, 0", "cmp.{b}.or p1, p2 = r0, 0")
  expect not conflict("cmp.{a}.and p1, p2 = r0, 0", "cmp.{b}.or p2, p1 = r0, 0")
  expect conflict("cmp.{a}.and p1 = r0, 0", "cmp.{b}.or p1 = r0, 0")
  expect conflict("cmp.{a}.and p1, p2 = r0, 0", "cmp.{b}.and p2, p3 = r0, 0")
  expect conflict("cmp.{a}.or p1 = r0, 0", "cmp.{b} p1 = r0, 0")
  expect not conflict("cmp.{a}.and p1 = r0, 0", "(p9) cmp.{b}.or p1 = r0, 0")
}

test "a clearing comparison writes even under a false guard" {
  expect conflict("(p9) cmp.eq.unc p1, p2 = r0, 0", "cmp.eq p1 = r0, 0")
  expect conflict("(p9) cmp.eq.unc p1, p2 = r0, 0", "(p8) cmp.eq.unc p2, p3 = r0, 0")
  expect not conflict("(p9) cmp.eq.unc p1, p2 = r0, 0", "(p8) cmp.eq p1 = r0, 0")
}

test "a step is a write to its pointer, even a step of zero" {
  stepper = each("ld1 r3 = [r1], 0", "st1 [r1] = r3, 1")
  other =
    each("mov r1 = 1", "ld1 r1 = [r0]", "ld1 r1 = [r2], 1", "ld1 r4 = [r1], 1", "st1 [r1] = r4, 0")
  expect conflict("(p8) {stepper}", "(p9) {other}", [8, 9])
  expect not conflict("(p8) {stepper}", "(p9) {other}", [each(8, 9)])
}

test "a stepping load writes its value too, and a stepping store only reads it" {
  expect conflict("ld1 r3 = [r1], 1", each("mov r3 = 1", "ld1 r3 = [r2], 1"))
  expect not conflict("st1 [r1] = r3, r4", each("mov r3 = 1", "mov r4 = 1", "ld1 r3 = [r2], 1"))
  expect not conflict("ld1 r3 = [r1], 1", each("st1 [r1] = r3", "ld1 r4 = [r1]"))
}
