// Why the order of a group's slots doesn't matter. proved.stet states the rules.

part of proved

proof fn same_in_any_order(a: [Slot], b: [Slot], state: State) {
  require is_permutation(instructions(a), instructions(b))

  claim have_same_instructions(a, b)
  claim rules.can_run(a, state) == rules.can_run(b, state)
  claim rules.wasted_in(a, state) == rules.wasted_in(b, state)

  prove have_same_instructions(a, b)

  // If either order can run, so can the other.
  if rules.can_run(a, state) { still_runs(a, b, state) }
  if rules.can_run(b, state) { still_runs(b, a, state) }

  prove rules.wasted_in(a, state) == instructions(a).count(x => not rules.is_enabled(x, state))
}

proof fn still_runs(a: [Slot], b: [Slot], state: State) {
  require is_permutation(instructions(a), instructions(b)), have_same_instructions(a, b)
  require rules.can_run(a, state)

  claim rules.can_run(b, state)

  prove every x: Instruction {
    every y: Instruction { rules.share_a_target(x, y) == rules.share_a_target(y, x) }
  }

  permutation_all_pairs(
    instructions(a),
    instructions(b),
    (x, y) => not rules.conflict(x, y, state.predicates),
  )
  permutation_all_pairs(instructions(a), instructions(b), (x, y) => not rules.overlap(x, y, state))
}

proof fn same_predicates(a: [Slot], b: [Slot], before: State, one: State, other: State) {
  require have_same_instructions(a, b)
  require rules.predicates_are_right(a, before, one), rules.predicates_are_right(b, before, other)

  claim one.predicates == other.predicates

  prove every k in 0..64 {
    rules.is_set(one.predicates, u8(k)) == rules.is_set(other.predicates, u8(k))
  }
}

proof fn same_memory(a: [Slot], b: [Slot], before: State, one: State, other: State) {
  require have_same_instructions(a, b)
  require rules.memory_is_right(a, before, one), rules.memory_is_right(b, before, other)

  claim one.memory == other.memory
}

proof fn same_exit(a: [Slot], b: [Slot], state: State, one: issue.Exit, other: issue.Exit) {
  require have_same_instructions(a, b), rules.is_free_of_conflicts(a, state.predicates)
  require rules.leaves_by(a, state, one), rules.leaves_by(b, state, other)

  claim one == other
}

spec fn have_same_instructions(a: [Slot], b: [Slot]) -> Bool {
  (every x in a {
    any y in b { x.instruction == y.instruction }
  })
    and (every y in b {
      any x in a { x.instruction == y.instruction }
    })
}
