import predicore { Core, Counts, Trap }
import ./helpers { Setup, core_for, finished, sample }

// Adds r1, r1 - 1 and so on down to 1, into r2.
const triangle = """
  again: add r2 = r2, r1; sub r1 = r1, 1; cmp.gt p1 = r1, 1 ;;
  (p1) br again
  """

test "a loop is mispredicted on its first pass and its last" {
  core = finished(triangle, Setup { registers: [100] }, max_groups: 200)
  expect core.register(2) == 5050
  expect core.counts
    == Counts { cycles: 216, groups: 200, mispredictions: 2, useful: 399, wasted: 1 }

  expect core.counts.idle() == 216 * 6 - 400
}

test "a branch to the group below is never mispredicted" {
  below = finished("br x ;; x: mov r4 = 1", sample).counts
  expect below.cycles == 2 and below.mispredictions == 0

  further = finished("br x ;; halt ;; x: mov r4 = 1", sample).counts
  expect further.cycles == 10 and further.mispredictions == 1
}

test "the caller chooses the penalty" {
  penalty = each(u16(0), 20)
  var core = Core.new(predicore.assemble(triangle), penalty: penalty)
  core.set_register(1, 100)
  expect core.run(200) == :halted and core.counts.cycles == 200 + 2 * Int(penalty)
}

// Takes or skips one branch for each letter of the pattern, and marks the mispredictions with !.
fn surprises(pattern: Str) -> Text {
  var core = core_for("top: (p1) br back ;; mov r1 = 0 ;; back: br top"), marks = ""
  for letter in pattern.bytes {
    core.set_predicate(1, letter == 'T')
    before = core.counts.mispredictions
    _ = core.run(1)
    marks.add(if core.counts.mispredictions > before { "!" } else { "." })
    while core.next_group != 0 { _ = core.run(1) }
  }

  marks
}

test "a settled guess survives one surprise but not two" {
  expect surprises("NNTNN") == "..!.."
  expect surprises("NNTTT") == "..!!."
  expect surprises("TTTNT") == "!..!."
  expect surprises("TNTNT") == "!!!!!"
}

test "the rest of a group takes effect, wherever its branch is" {
  core = finished("{each("br end", "halt")}; mov r1 = 1 ;; mov r2 = 1 ;; end:")
  expect (core.register(1), core.register(2)) == (1, 0)
}

test "a group may have several branches if only one is taken" {
  source = "(p1) br one; (p2) br two; (p3) halt ;; one: add r1 = r1, 1 ;; two: add r1 = r1, 2"
  expect finished(source, Setup { true_predicates: [1] }).register(1) == 3
  expect finished(source, Setup { true_predicates: [2] }).register(1) == 2
  expect finished(source, Setup { true_predicates: [3] }).register(1) == 0

  var core = core_for(source, Setup { true_predicates: [1, each(2, 3)] })
  expect core.run(1) fails Trap { group: 0, cause: :conflict, .. }
}

test "an endless loop stops at the caller's limit" {
  var core = core_for("spin: br spin")
  expect core.run(1000) == :paused and core.counts.groups == 1000
}
