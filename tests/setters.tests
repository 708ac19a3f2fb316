import predicore { Predicate, Register }
import sim
import tasks
import ./helpers { core_for }

// These run in a task of their own, so that a panic comes back as a failure.
fn registers_after_setting(register: Register, value: Int) -> List<Int> {
  tasks.isolated(() => {
    var core = core_for("")
    core.set_register(register, value)
    List.filled_by(32, n => core.register(u8(n)))
  })
}

// All the other predicates start as the opposite of `value`, apart from p0.
fn bits_after_setting(predicate: Predicate, value: Bool) -> u64 {
  tasks.isolated(() => {
    var core = core_for("")
    for n in 1..64 { core.set_predicate(u8(n), not value) }
    core.set_predicate(predicate, value)
    core.predicate_word()
  })
}

test "setting r0 panics, even to zero" {
  sim.allow_panics(1)
  expect registers_after_setting(0, each(0, 7)) fails tasks.StopReport { reason: :panic, .. }
}

test "setting p0 panics, even to true" {
  sim.allow_panics(1)
  expect bits_after_setting(0, each(false, true)) fails tasks.StopReport { reason: :panic, .. }
}

test "setting any other register changes just that one" {
  register = each(1..32)
  expect registers_after_setting(u8(register), -7)
    == List.filled_by(32, n => if n == register { -7 } else { 0 })
}

test "setting any other predicate changes just its bit" {
  predicate = u8(each(1..64))
  expect bits_after_setting(predicate, true) == (u64(1) << predicate) + 1
  expect bits_after_setting(predicate, false) == ~(u64(1) << predicate)
}
