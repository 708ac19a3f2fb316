import predicore { Predicate, Trap }
import ./helpers { core_for, finished }

// Runs two instructions in one group, in both orders, which have to agree.
fn conflict(a: Str, b: Str, true_predicates: [Predicate] = []) -> Bool {
  answers = ["{a}; {b}", "{b}; {a}"].map(source => {
    var core = core_for(source, [], true_predicates)
    _ = core.run(1) catch trap {
      expect trap == Trap { group: 0, slot: 1, cause: :conflict }
      return true
    }

    false
  })

  expect answers[0] == answers[1]
  answers[0]
}

test "two writes to a register are legal if at most one guard is true" {
  source = "(p1) mov r1 = 10; mov r2 = 1; (p2) mov r1 = 20"
  expect finished(source, [5], []).register(1) == 5
  expect finished(source, [5], [1]).register(1) == 10
  expect finished(source, [5], [2]).register(1) == 20

  var core = core_for(source, [5], [1, 2])
  expect core.run(1) fails Trap { group: 0, slot: 2, cause: :conflict }
  expect core.register(1) == 5 and core.register(2) == 0
}

test "writes conflict even if their values are equal" {
  expect conflict("mov r1 = 1", "mov r1 = 1")
  expect conflict("cmp.eq p1 = r0, 0", "cmp.eq p1 = r0, 0")
}

test "a predicate is a register too, but p0 takes any number of writes" {
  expect conflict("(p8) cmp.eq p1, p2 = r0, 0", "(p9) cmp.eq p2, p3 = r0, 0", [8, 9])
  expect not conflict("(p8) cmp.eq p1, p2 = r0, 0", "(p9) cmp.eq p2, p3 = r0, 0", [each(8, 9)])
  expect not conflict("cmp.eq p1, p0 = r0, 0", "cmp.eq p0, p2 = r0, 0")
  expect not conflict("cmp.eq p1 = r0, 0", "mov r1 = 1")
}

test "accumulating comparisons share a predicate only if they push it the same way" {
  a = each("eq", "ne")
  b = each("eq", "ne")
  expect not conflict("cmp.{a}.and p1, p2 = r0, 0", "cmp.{b}.and p1, p2 = r0, 0")
  expect not conflict("cmp.{a}.or p1, p2 = r0, 0", "cmp.{b}.or p1, p2 = r0, 0")
  expect not conflict("cmp.{a}.and p1, p2 = r0, 0", "cmp.{b}.or p2, p1 = r0, 0")
  expect conflict("cmp.{a}.and p1 = r0, 0", "cmp.{b}.or p1 = r0, 0")
  expect conflict("cmp.{a}.and p1, p2 = r0, 0", "cmp.{b}.and p2, p3 = r0, 0")
  expect conflict("cmp.{a}.or p1 = r0, 0", "cmp.{b} p1 = r0, 0")
  expect not conflict("cmp.{a}.and p1 = r0, 0", "(p9) cmp.{b}.or p1 = r0, 0")
}

test "a clearing comparison writes even under a false guard" {
  expect conflict("(p9) cmp.eq.unc p1, p2 = r0, 0", "cmp.eq p1 = r0, 0")
  expect conflict("(p9) cmp.eq.unc p1, p2 = r0, 0", "(p8) cmp.eq.unc p2, p3 = r0, 0")
  expect not conflict("(p9) cmp.eq.unc p1, p2 = r0, 0", "(p8) cmp.eq p1 = r0, 0")
}
