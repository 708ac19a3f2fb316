// The words that the claims are written in. None of this is compiled, and it calls none of the
// code that it judges.

import ./instruction { Instruction, Predicate }
import ./issue { State }

pub spec fn is_set(word: u64, predicate: Predicate) -> Bool { has_bit(word, predicate) }

pub spec fn is_enabled(slot: Instruction, state: State) -> Bool {
  is_set(state.predicates, slot.guard)
}

pub spec fn left_of(slot: Instruction, state: State) -> Int { state.registers[slot.left] }

pub spec fn right_of(slot: Instruction, state: State) -> Int {
  Int.wrap(state.registers[slot.right] + Int(slot.constant))
}

pub spec fn address_of(slot: Instruction, state: State) -> Int {
  Int.wrap(left_of(slot, state) + right_of(slot, state))
}

pub spec fn stored_size(slot: Instruction) -> Int {
  match slot.operation {
    :st1 => 1
    :st2 => 2
    :st4 => 4
    :st8 => 8
    else => 0
  }
}

// Whether this is a store with a true guard, and the address is one of its bytes.
pub spec fn stores_to(slot: Instruction, state: State, address: Int) -> Bool {
  start = address_of(slot, state)
  is_enabled(slot, state) and start <= address < start + stored_size(slot)
}

// Whether this is arithmetic or a load, with a true guard, whose result goes to the register.
pub spec fn writes_register(slot: Instruction, state: State, register: Int) -> Bool {
  is_enabled(slot, state) and slot.operation.kind is :compute | :load and slot.register == register
}
