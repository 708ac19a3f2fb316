// The words that the claims are written in. None of this is compiled, and it calls none of the
// code that it judges.

import ./instruction { Instruction, Predicate }
import ./issue { State }

pub spec fn is_set(word: u64, predicate: Predicate) -> Bool { has_bit(word, predicate) }

pub spec fn is_enabled(slot: Instruction, state: State) -> Bool {
  is_set(state.predicates, slot.guard)
}

pub spec fn left_of(slot: Instruction, state: State) -> Int { state.registers[slot.left] }

pub spec fn right_of(slot: Instruction, state: State) -> Int {
  Int.wrap(state.registers[slot.right] + Int(slot.constant))
}

pub spec fn address_of(slot: Instruction, state: State) -> Int {
  Int.wrap(left_of(slot, state) + right_of(slot, state))
}

pub spec fn stored_size(slot: Instruction) -> Int {
  match slot.operation {
    :st1 => 1
    :st2 => 2
    :st4 => 4
    :st8 => 8
    else => 0
  }
}

// Whether this is a store with a true guard, and the address is one of its bytes.
pub spec fn stores_to(slot: Instruction, state: State, address: Int) -> Bool {
  start = address_of(slot, state)
  is_enabled(slot, state) and start <= address < start + stored_size(slot)
}

// Whether this is arithmetic or a load, with a true guard, whose result goes to the register.
pub spec fn writes_register(slot: Instruction, state: State, register: Int) -> Bool {
  is_enabled(slot, state) and slot.operation.kind is :compute | :load and slot.register == register
}

// Whether two slots of one group can't both take effect, given the predicates.
pub spec fn conflict(a: Instruction, b: Instruction, word: u64) -> Bool {
  is_active(a, word) and is_active(b, word) and share_a_target(a, b)
}

// A clearing comparison writes whatever its guard is.
pub spec fn is_active(slot: Instruction, word: u64) -> Bool {
  is_set(word, slot.guard) or slot.operation is :cmp_unc
}

pub spec fn share_a_target(a: Instruction, b: Instruction) -> Bool {
  match a.operation.kind {
    :compute | :load => b.operation.kind is :compute | :load and a.register == b.register
    :compare => pull_apart(a, b, a.first) or pull_apart(a, b, a.second)
    :branch | :halt => b.operation.kind is :branch | :halt
    :store => false
  }
}

spec fn pull_apart(a: Instruction, b: Instruction, predicate: Predicate) -> Bool {
  can_give(a, predicate, true) and can_give(b, predicate, false)
    or can_give(a, predicate, false) and can_give(b, predicate, true)
}

// Whether there's any way for this slot to give the predicate that value.
pub spec fn can_give(slot: Instruction, predicate: Predicate, value: Bool) -> Bool {
  is_first = predicate == slot.first
  is_second = predicate == slot.second
  predicate != 0 and match slot.operation {
    :cmp | :cmp_unc => is_first or is_second
    :cmp_and => if value { is_second } else { is_first }
    :cmp_or => if value { is_first } else { is_second }
    else => false
  }
}
