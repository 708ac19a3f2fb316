import predicore { Core, Predicate }
import ./helpers { Setup, finished }

fn pair(core: Core) -> (Bool, Bool) { (core.predicate(1), core.predicate(2)) }

// Returns which of p1 and p2 start out true, and the guard p9 if it's wanted.
fn starting(first: Bool, second: Bool, guard: Bool) -> List<Predicate> {
  var true_ones = List<Predicate>()
  if first { true_ones.push(1) }
  if second { true_ones.push(2) }
  if guard { true_ones.push(9) }
  true_ones
}

fn relations_that_hold(left: Int, right: Int) -> Text {
  setup = Setup { registers: [left, right] }
  ["eq", "ne", "lt", "le", "gt", "ge", "ltu", "leu", "gtu", "geu"]
    .filter(relation => finished("cmp.{relation} p1 = r1, r2", setup).predicate(1))
    .join(" ")
}

test "the ten relations" {
  expect relations_that_hold(1, 2) == "ne lt le ltu leu"
  expect relations_that_hold(2, 2) == "eq le ge leu geu"
  expect relations_that_hold(2, 1) == "ne gt ge gtu geu"
  expect relations_that_hold(-1, 1) == "ne lt le gtu geu"
  expect relations_that_hold(Int.max_value(), Int.min_value()) == "ne gt ge ltu leu"
}

test "every kind of comparison, from every starting pair" {
  before = (each(false, true), each(false, true))
  guard = each(false, true)
  passes = each(false, true)
  kind = each("", ".unc", ".and", ".or")
  setup = Setup { registers: [Int(passes)], true_predicates: starting(before.0, before.1, guard) }
  after = pair(finished("(p9) cmp.eq{kind} p1, p2 = r1, 1", setup))

  expect after == match kind {
    "" if guard => (passes, not passes)
    ".unc" => (guard and passes, guard and not passes)
    ".and" if guard and not passes => (false, true)
    ".or" if guard and passes => (true, false)
    else => before
  }
}

test "exactly one arm of a nested if runs, even when stale predicates are true" {
  source = """
    cmp.ne p1, p2 = r1, 0 ;;
    (p1) cmp.ne.unc p3, p4 = r2, 0 ;;
    (p3) add r3 = r3, 100 ;; (p4) add r3 = r3, 10 ;; (p2) add r3 = r3, 1
    """

  stale = Setup { true_predicates: [3, 4] }
  expect finished(source, Setup { ..stale, registers: [1, 1] }).register(3) == 100
  expect finished(source, Setup { ..stale, registers: [1, 0] }).register(3) == 10
  expect finished(source, Setup { ..stale, registers: [0, each(0, 1)] }).register(3) == 1
}

test "three tests combine in one group, in every order" {
  values = [each(0, 1), each(0, 1), each(0, 1)]
  order = each([1, 2, 3], [1, 3, 2], [2, 1, 3], [2, 3, 1], [3, 1, 2], [3, 2, 1])
  all_of = order.map(n => "cmp.ne.and p1, p2 = r{n}, 0").join(";")
  any_of = order.map(n => "cmp.ne.or p1, p2 = r{n}, 0").join(";")

  expect pair(finished(all_of, Setup { registers: values, true_predicates: [1] }))
    == (not values.has(0), values.has(0))
  expect pair(finished(any_of, Setup { registers: values, true_predicates: [2] }))
    == (values.has(1), not values.has(1))
}

test "tests accumulate in every order beside a write to the register that they read" {
  slots = ["cmp.ge.and p1, p2 = r1, 10", "cmp.lt.and p1, p2 = r1, 20", "mov r1 = 100"]
  order = each([0, 1, 2], [0, 2, 1], [1, 0, 2], [1, 2, 0], [2, 0, 1], [2, 1, 0])
  value = each(9, 10, 19, 20)
  setup = Setup { registers: [value], true_predicates: [1] }
  core = finished(order.map(at => slots[at]).join(";"), setup)

  expect pair(core) == (value is 10 | 19, value is 9 | 20) and core.register(1) == 100
}

test "a guard is read before its group's comparisons" {
  setup = Setup { true_predicates: [2] }
  core = finished("cmp.eq p1, p2 = r0, 0; (p1) mov r1 = 1; (p2) mov r2 = 1", setup)
  expect (core.register(1), core.register(2)) == (0, 1)
}

test "p0 stays true, and the predicates share one word" {
  setup = Setup { true_predicates: [4, 7] }
  core = finished("cmp.ne p0, p63 = r0, 0; (p5) cmp.eq.unc p0, p7 = r0, 0", setup)
  expect core.predicate_word() == 0x8000_0000_0000_0011
}
