// The words that the claims are written in. None of this is compiled, and it calls none of the
// code that it judges. All that it shares with that code is the types, and each operation's kind.

import ./instruction { Instruction, Predicate, register_count }
import ./issue { Cause, Exit, State }
import ./program { Slot }

pub spec fn is_set(predicate_bits: u64, predicate: Predicate) -> Bool {
  has_bit(predicate_bits, predicate)
}

pub spec fn is_enabled(instruction: Instruction, state: State) -> Bool {
  is_set(state.predicates, instruction.guard)
}

pub spec fn left_of(instruction: Instruction, state: State) -> Int {
  state.registers[instruction.left]
}

pub spec fn right_of(instruction: Instruction, state: State) -> Int {
  Int.wrap(state.registers[instruction.right] + Int(instruction.constant))
}

pub spec fn sum_of(instruction: Instruction, state: State) -> Int {
  Int.wrap(left_of(instruction, state) + right_of(instruction, state))
}

// Whether this is a load or a store that steps its pointer, which is its left operand.
pub spec fn steps(instruction: Instruction) -> Bool {
  instruction.operation is :ld1_step | :ld2_step | :ld4_step | :ld8_step
    or instruction.operation is :st1_step | :st2_step | :st4_step | :st8_step
}

pub spec fn address_of(instruction: Instruction, state: State) -> Int {
  if steps(instruction) { left_of(instruction, state) } else { sum_of(instruction, state) }
}

pub spec fn access_size(instruction: Instruction) -> Int {
  match instruction.operation {
    :ld1 | :st1 | :ld1_step | :st1_step => 1
    :ld2 | :st2 | :ld2_step | :st2_step => 2
    :ld4 | :st4 | :ld4_step | :st4_step => 4
    :ld8 | :st8 | :ld8_step | :st8_step => 8
    else => 0
  }
}

pub spec fn is_inside_memory(instruction: Instruction, state: State) -> Bool {
  0 <= address_of(instruction, state) <= state.memory.size - access_size(instruction)
}

// Whether this is a store with a true guard, and the address is one of its bytes.
pub spec fn stores_to(instruction: Instruction, state: State, address: Int) -> Bool {
  start = address_of(instruction, state)
  is_enabled(instruction, state)
    and instruction.operation.kind is :store
    and start <= address < start + access_size(instruction)
}

// The byte that a store puts at one of its addresses.
pub spec fn stored_byte(instruction: Instruction, state: State, address: Int) -> u8? {
  byte_in(state.registers[instruction.register], address - address_of(instruction, state))
}

// One of a number's eight bytes, counting from the lowest.
pub spec fn byte_in(number: Int, place: Int) -> u8? {
  opaque

  if 0 <= place < 8 { byte_of(u64.wrap(number), place) } else { none }
}

// Whether both are stores with true guards, and they share a byte. If they share any, they share
// the first byte of the one that starts higher.
pub spec fn overlap(a: Instruction, b: Instruction, state: State) -> Bool {
  address = max(address_of(a, state), address_of(b, state))
  stores_to(a, state, address) and stores_to(b, state, address)
}

pub spec fn is_free_of_overlaps(slots: [Slot], state: State) -> Bool {
  every later, slot in slots {
    every earlier in 0..later {
      not overlap(slots[earlier].instruction, slot.instruction, state)
    }
  }
}

// Whether this is arithmetic or a load whose result goes to the register.
pub spec fn has_result_in(instruction: Instruction, register: Int) -> Bool {
  instruction.operation.kind is :compute | :load and instruction.register == register
}

pub spec fn steps_register(instruction: Instruction, register: Int) -> Bool {
  steps(instruction) and instruction.left == register
}

spec fn can_write(instruction: Instruction, register: Int) -> Bool {
  has_result_in(instruction, register) or steps_register(instruction, register)
}

pub spec fn writes_register(instruction: Instruction, state: State, register: Int) -> Bool {
  is_enabled(instruction, state) and can_write(instruction, register)
}

// What arithmetic or a load gives its register. It's none if the slot can't produce a value.
pub spec fn result_of(instruction: Instruction, state: State) -> Int? {
  left = left_of(instruction, state)
  right = right_of(instruction, state)
  places = right.floor_mod(64)
  match instruction.operation {
    :add => Int.wrap(left + right)
    :sub => Int.wrap(left - right)
    :mul => Int.wrap(left * right)
    :div if right != 0 => Int.wrap(left / right)
    :rem if right != 0 => left % right
    :bit_and => left & right
    :bit_or => left | right
    :xor => left ^ right
    :shl => Int.wrap(left << places)
    :shr => Int.wrap(unsigned(left) >> places)
    :sar => left >> places
    _ if instruction.operation.kind is :load and is_inside_memory(instruction, state) => {
      start = address_of(instruction, state)
      Int.wrap(little_endian(state.memory[start..start + access_size(instruction)]))
    }
    else => none
  }
}

// Whether two slots of one group can't both take effect, given the predicates.
pub spec fn conflict(a: Instruction, b: Instruction, predicate_bits: u64) -> Bool {
  is_active(a, predicate_bits) and is_active(b, predicate_bits) and share_a_target(a, b)
}

pub spec fn is_free_of_conflicts(slots: [Slot], predicate_bits: u64) -> Bool {
  every later, slot in slots {
    every earlier in 0..later {
      not conflict(slots[earlier].instruction, slot.instruction, predicate_bits)
    }
  }
}

// A clearing comparison writes whatever its guard is.
pub spec fn is_active(instruction: Instruction, predicate_bits: u64) -> Bool {
  is_set(predicate_bits, instruction.guard) or instruction.operation is :cmp_unc
}

pub spec fn share_a_target(a: Instruction, b: Instruction) -> Bool {
  match a.operation.kind {
    :compute | :load | :store => can_write(a, a.register) and can_write(b, a.register)
      or can_write(a, a.left) and can_write(b, a.left)
    :compare => pull_apart(a, b, a.first) or pull_apart(a, b, a.second)
    :branch | :halt => b.operation.kind is :branch | :halt
  }
}

spec fn pull_apart(a: Instruction, b: Instruction, predicate: Predicate) -> Bool {
  can_give(a, predicate, true) and can_give(b, predicate, false)
    or can_give(a, predicate, false) and can_give(b, predicate, true)
}

// Whether there's any way for this slot to give the predicate that value.
pub spec fn can_give(instruction: Instruction, predicate: Predicate, value: Bool) -> Bool {
  is_first = predicate == instruction.first
  is_second = predicate == instruction.second
  predicate != 0 and match instruction.operation {
    :cmp | :cmp_unc => is_first or is_second
    :cmp_and => if value { is_second } else { is_first }
    :cmp_or => if value { is_first } else { is_second }
    else => false
  }
}

// The result of a comparison's test.
pub spec fn passes(instruction: Instruction, state: State) -> Bool {
  left = left_of(instruction, state)
  right = right_of(instruction, state)
  match instruction.relation {
    :eq => left == right
    :ne => left != right
    :lt => left < right
    :le => left <= right
    :gt => left > right
    :ge => left >= right
    :ltu => unsigned(left) < unsigned(right)
    :leu => unsigned(left) <= unsigned(right)
    :gtu => unsigned(left) > unsigned(right)
    :geu => unsigned(left) >= unsigned(right)
  }
}

spec fn unsigned(number: Int) -> Int {
  if number < 0 { number + (1 << 64) } else { number }
}

// Whether this slot does give the predicate that value.
pub spec fn gives(
  instruction: Instruction,
  state: State,
  predicate: Predicate,
  value: Bool,
) -> Bool {
  if not is_enabled(instruction, state) {
    return instruction.operation is :cmp_unc
      and not value
      and (predicate == instruction.first or predicate == instruction.second)
  }

  passed = passes(instruction, state)
  writes = match instruction.operation {
    :cmp | :cmp_unc => true
    :cmp_and => not passed
    :cmp_or => passed
    else => false
  }

  writes and predicate == if value == passed { instruction.first } else { instruction.second }
}

// A predicate's value after a group. It only asks whether some slot gives a value, so the order of
// the slots can't matter.
pub spec fn value_after(slots: [Slot], state: State, predicate: Predicate) -> Bool {
  predicate == 0
    or (any slot in slots { gives(slot.instruction, state, predicate, true) })
    or is_set(state.predicates, predicate)
      and not (any slot in slots { gives(slot.instruction, state, predicate, false) })
}

// Whether `after` is the state that these slots make of `before`, if they can run.
pub spec fn leads_to(slots: [Slot], before: State, after: State) -> Bool {
  predicates_are_right(slots, before, after)
    and registers_are_right(slots, before, after)
    and memory_is_right(slots, before, after)
}

pub spec fn predicates_are_right(slots: [Slot], before: State, after: State) -> Bool {
  every predicate: Predicate {
    is_set(after.predicates, predicate) == value_after(slots, before, predicate)
  }
}

// Each result and step with a true guard has landed, and no other register has changed.
pub spec fn registers_are_right(slots: [Slot], before: State, after: State) -> Bool {
  has_landed = every slot in slots {
    register = slot.instruction.register
    if is_enabled(slot.instruction, before) and has_result_in(slot.instruction, register) {
      result_of(slot.instruction, before) == after.registers[register]
    }
  }

  has_stepped = every slot in slots {
    if is_enabled(slot.instruction, before) and steps(slot.instruction) {
      sum_of(slot.instruction, before) == after.registers[slot.instruction.left]
    }
  }

  has_landed and has_stepped and every register in 0..register_count {
    after.registers[register] == before.registers[register]
      or any slot in slots { writes_register(slot.instruction, before, register) }
  }
}

// Each store with a true guard has landed, and no other byte has changed.
pub spec fn memory_is_right(slots: [Slot], before: State, after: State) -> Bool {
  if after.memory.size != before.memory.size { return false }
  has_landed = every slot in slots {
    every address in 0..after.memory.size {
      if stores_to(slot.instruction, before, address) {
        stored_byte(slot.instruction, before, address) == after.memory[address]
      }
    }
  }

  has_landed and every address in 0..after.memory.size {
    after.memory[address] == before.memory[address]
      or any slot in slots { stores_to(slot.instruction, before, address) }
  }
}

pub spec fn wasted_in(slots: [Slot], state: State) -> Int {
  slots.count(slot => not is_enabled(slot.instruction, state))
}

pub spec fn pair_is_right(instruction: Instruction, before: State, after: u64) -> Bool {
  enabled = is_enabled(instruction, before)
  if not (instruction.operation is :cmp_unc or instruction.operation is :cmp and enabled) {
    return true
  }

  (instruction.first == 0
      or is_set(after, instruction.first) == (enabled and passes(instruction, before)))
    and (instruction.second == 0
      or is_set(after, instruction.second) == (enabled and not passes(instruction, before)))
}

// Whether this is a branch or a halt with a true guard.
pub spec fn is_taken(instruction: Instruction, state: State) -> Bool {
  is_enabled(instruction, state) and instruction.operation is :br | :halt
}

// Whether a group leaves this way. One that can run has at most one slot that's taken.
pub spec fn leaves_by(slots: [Slot], state: State, exit: Exit) -> Bool {
  if exit is :fall_through {
    every slot in slots { not is_taken(slot.instruction, state) }
  } else {
    any slot in slots {
      is_taken(slot.instruction, state) and exit == exit_of(slot.instruction)
    }
  }
}

spec fn exit_of(instruction: Instruction) -> Exit {
  if instruction.operation is :br { :jump(u32.wrap(instruction.constant)) } else { :halt }
}

// Whether a slot would trap even in a group of its own.
pub spec fn traps_alone(instruction: Instruction, state: State) -> Bool {
  is_enabled(instruction, state)
    and (instruction.operation is :div | :rem and right_of(instruction, state) == 0
      or instruction.operation.kind is :load | :store and not is_inside_memory(instruction, state))
}

// Whether these slots can run as a group, with no trap.
pub spec fn can_run(slots: [Slot], state: State) -> Bool {
  is_free_of_conflicts(slots, state.predicates)
    and is_free_of_overlaps(slots, state)
    and every slot in slots { not traps_alone(slot.instruction, state) }
}

// Whether a slot has what it takes to cause this trap. For the causes that involve a second slot,
// that's only part of the reason.
pub spec fn deserves(instruction: Instruction, state: State, cause: Cause) -> Bool {
  match cause {
    :conflict => instruction.operation.kind is not :store or steps(instruction)
    :overlapping_stores => instruction.operation.kind is :store
    :divide_by_zero => instruction.operation is :div | :rem and right_of(instruction, state) == 0
    :bad_address(address) => instruction.operation.kind is :load | :store
      and address == address_of(instruction, state)
      and (address < 0 or address + access_size(instruction) > state.memory.size)
  }
}

// Whether the slots before this one could run, and this one then traps with that cause. If it has
// two, a conflict comes first, and an overlap last.
pub spec fn is_first_fault(slots: [Slot], state: State, at: Size, cause: Cause) -> Bool {
  instruction = slots.get(at)?.instruction else return false
  is_in_conflict = any earlier in 0..at {
    conflict(slots[earlier].instruction, instruction, state.predicates)
  }

  can_run(slots[..at], state) and deserves(instruction, state, cause) and match cause {
    :conflict => is_in_conflict
    :overlapping_stores => is_inside_memory(instruction, state)
      and not is_in_conflict
      and any earlier in 0..at { overlap(slots[earlier].instruction, instruction, state) }
    :divide_by_zero | :bad_address(_) => is_enabled(instruction, state) and not is_in_conflict
  }
}
