// This file is only here for its proofs, and the package's users can't import it.

import ./instruction { Instruction, Predicate }
import ./issue { Scratch, State }
import ./program { Group, Slot }
import ./rules

// A group of comparisons gives the same predicates in any order, or else traps in every order.
pub fn order_is_ignored(group: Group, reordered: Group, state: State) -> Bool {
  proved require rules.is_set(state.predicates, 0)
  proved require is_permutation(instructions(group.slots), instructions(reordered.slots))
  proved require has_only_comparisons(group.slots)

  claim result

  proof same_in_any_order(group.slots, reordered.slots, state)
  one = predicates_after(group, state)
  other = predicates_after(reordered, state)
  if one is some(a) and other is some(b) {
    prove every k in 0..64 { rules.is_set(a, u8(k)) == rules.is_set(b, u8(k)) }
  }

  one == other
}

// Returns none if the group traps.
fn predicates_after(group: Group, state: State) -> u64? {
  proved require rules.is_set(state.predicates, 0)
  proved require has_only_comparisons(group.slots)

  claim (result is not none) == rules.is_free_of_conflicts(group.slots, state.predicates)
  claim if result is some(word) {
    every predicate: Predicate {
      rules.is_set(word, predicate) == rules.value_after(group.slots, state, predicate)
    }
  }

  var after = copy state, scratch = Scratch.new()
  _ = issue.run_group(edit after, group, edit scratch) catch _ { return none }
  after.predicates
}

proof fn same_in_any_order(a: [Slot], b: [Slot], state: State) {
  require is_permutation(instructions(a), instructions(b))

  claim has_only_comparisons(a) == has_only_comparisons(b)
  claim rules.is_free_of_conflicts(a, state.predicates)
    == rules.is_free_of_conflicts(b, state.predicates)
  claim every predicate: Predicate {
    rules.value_after(a, state, predicate) == rules.value_after(b, state, predicate)
  }

  permutation_has_same_items(instructions(a), instructions(b))
  prove every x in a {
    any y in b { x.instruction == y.instruction }
  }

  prove every y in b {
    any x in a { x.instruction == y.instruction }
  }

  permutation_all_pairs(
    instructions(a),
    instructions(b),
    (x, y) => not rules.conflict(x, y, state.predicates),
  )
  permutation_all_pairs(
    instructions(b),
    instructions(a),
    (x, y) => not rules.conflict(x, y, state.predicates),
  )
}

spec fn instructions(slots: [Slot]) -> [Instruction] { slots.map(slot => slot.instruction) }

spec fn has_only_comparisons(slots: [Slot]) -> Bool {
  every slot in slots { slot.instruction.operation.kind is :compare }
}
