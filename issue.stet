// Runs one issue group. Every slot reads the state as it was before the group, and the writes are
// held back until all the slots have run, so a trap leaves nothing half done.

import ./conflicts
import ./instruction { Instruction, Operation, Predicate, Register, register_count }
import ./memory { Access }
import ./predicates { Changes }
import ./program { Group, Slot, issue_width }
import ./rules

pub data State { registers: [Int; register_count], predicates: u64, memory: List<u8> }

pub type Cause = conflict | overlapping_stores | bad_address(Int) | divide_by_zero

pub Cause is Shown {
  fn text(self) -> Text {
    match self {
      :conflict => "an earlier slot writes the same register or predicate, or branches too"
      :overlapping_stores => "an earlier slot stores to some of the same bytes"
      :bad_address(address) => "its access at address {address} isn't all inside the memory"
      :divide_by_zero => "it divides by zero"
    }
  }
}

// `at` is the number of the slot at fault.
pub data Fault { at: Size, cause: Cause }

// What the core needs to know about a group that has run.
pub data Issued { wasted: Size, exit: Exit }

pub type Exit = fall_through | jump(Size) | halt

// A stepping load writes two registers.
const max_writes = 2 * issue_width

type RegisterWrite { register: Register = 0, value: Int = 0 }
type Store { access: Access = Access {}, value: Int = 0 }

// Where a group's writes wait. Nothing in it matters from one group to the next, and it's only
// passed in because clearing a new one for each group is slow.
pub type Scratch { writes: [RegisterWrite; max_writes], stores: [Store; issue_width] }

pub fn Scratch.new() -> Scratch {
  Scratch { writes: [RegisterWrite {}; max_writes], stores: [Store {}; issue_width] }
}

pub inline fn run_group(edit state: State, group: Group, edit scratch: Scratch) -> Issued
    fails Fault {
  proved require rules.is_set(state.predicates, 0)
  spec before = old state

  // SPEC.md: "A load or store with a false guard never touches memory or traps." No slot with a
  // false guard traps, but for a clearing comparison in a conflict. `leads_to`, below, says that
  // only a store with a true guard changes a byte.
  claim if fails Fault { at, cause } {
    at < group.slots.size
      and (rules.is_enabled(group.slots[at].instruction, before)
        or group.slots[at].instruction.operation is :cmp_unc and cause is :conflict)
  }

  // SPEC.md: "Two ordinary writes to one register in a group are legal only if at most one guard is
  // true." Its other rule, on the order of comparisons, is `order_is_ignored` in proved.stet.
  claim if succeeds {
    every later, slot in group.slots {
      every earlier in 0..later {
        every register in 0..register_count {
          not (rules.writes_register(slot.instruction, before, register)
            and rules.writes_register(group.slots[earlier].instruction, before, register))
        }
      }
    }
  }

  // SPEC.md: "Comparisons can set opposite pairs, clear both inside an untaken outer condition". No
  // other slot can spoil such a pair.
  claim if succeeds {
    every slot in group.slots {
      rules.pair_is_right(slot.instruction, before, state.predicates)
    }
  }

  // The rest say all that a group does. It traps exactly when it has a reason to, names the first
  // slot that gives it one, and then changes nothing.
  claim succeeds == rules.can_run(group.slots, before)
  claim if fails Fault { at, cause } { rules.is_first_fault(group.slots, before, at, cause) }
  claim if fails { identical(state, before) }

  // Otherwise everything ends up as the slots say, going by the state before them.
  claim if succeeds { rules.leads_to(group.slots, before, state) }
  claim if succeeds { result.wasted == rules.wasted_in(group.slots, before) }
  claim if succeeds { rules.leaves_by(group.slots, before, result.exit) }
  claim rules.is_set(state.predicates, 0)

  edit writes = scratch.writes
  edit stores = scratch.stores
  var write_count = 0, store_count = 0, wasted = 0
  var changes = Changes {}, exit = Exit.fall_through
  for at, slot in group.slots {
    invariant every done in group.slots[..at] { not rules.traps_alone(done.instruction, before) }
    invariant rules.is_free_of_conflicts(group.slots[..at], before.predicates)
    invariant every predicate: Predicate {
      rules.is_set(changes.set, predicate)
        == any done in group.slots[..at] { rules.gives(done.instruction, before, predicate, true) }
    }

    invariant every predicate: Predicate {
      rules.is_set(changes.cleared, predicate)
        == any done in group.slots[..at] { rules.gives(done.instruction, before, predicate, false) }
    }

    invariant every write in writes[..write_count] {
      any done in group.slots[..at] { is_write_of(write, done.instruction, before) }
    }

    invariant every done in group.slots[..at] {
      if rules.writes_register(done.instruction, before, done.instruction.register) {
        any write in writes[..write_count] { write.register == done.instruction.register }
      }
    }

    invariant every done in group.slots[..at] {
      if rules.writes_register(done.instruction, before, done.instruction.left) {
        any write in writes[..write_count] { write.register == done.instruction.left }
      }
    }

    invariant every store in stores[..store_count] {
      any done in group.slots[..at] { is_store_of(store, done.instruction, before) }
    }

    // The waiting stores are inside the memory and apart, so each can land whole.
    invariant (every store in stores[..store_count] { store.access.end() <= state.memory.size })
      and are_apart(stores[..store_count])

    invariant rules.is_free_of_overlaps(group.slots[..at], before)
    invariant every done in group.slots[..at] {
      if rules.is_enabled(done.instruction, before) and done.instruction.operation.kind is :store {
        any store in stores[..store_count] { is_store_of(store, done.instruction, before) }
      }
    }

    instruction = slot.instruction
    if is_in_conflict(slot, state.predicates) { fail Fault { at, cause: :conflict } }
    if not predicates.is_true(state.predicates, instruction.guard) {
      changes = changes.merged(predicates.when_disabled(instruction))
      wasted += 1
      continue
    }

    // These have no operands, and it's quicker not to read any for them.
    if instruction.operation is :br | :halt {
      exit = if instruction.operation is :br { :jump(instruction.target()) } else { :halt }
      continue
    }

    left = state.registers[instruction.left]
    right = state.registers[instruction.right] +% Int(instruction.constant)
    value = match instruction.operation {
      :add => left +% right
      :sub => left -% right
      :mul => left *% right
      :div => quotient(left, right) else fail Fault { at, cause: :divide_by_zero }
      :rem => remainder(left, right) else fail Fault { at, cause: :divide_by_zero }
      :bit_and => left & right
      :bit_or => left | right
      :xor => left ^ right
      :shl => left <<% (right & 63)
      :shr => Int.wrap(u64.wrap(left) >> (right & 63))
      :sar => left >> (right & 63)
      :ld1 | :ld2 | :ld4 | :ld8 => {
        checked_access(state.memory, instruction.operation, left +% right, at).load(state.memory)
      }
      :st1 | :st2 | :st4 | :st8 => {
        stores[store_count] =
          checked_store(state, instruction, left +% right, stores[..store_count], at)
        store_count += 1
        continue
      }
      :ld1_step | :ld2_step | :ld4_step | :ld8_step | :st1_step | :st2_step | :st4_step
          | :st8_step => {
        writes[write_count] = RegisterWrite { register: instruction.left, value: left +% right }
        write_count += 1
        if instruction.operation.kind is :store {
          stores[store_count] = checked_store(state, instruction, left, stores[..store_count], at)
          store_count += 1
          continue
        }

        checked_access(state.memory, instruction.operation, left, at).load(state.memory)
      }
      :cmp | :cmp_unc | :cmp_and | :cmp_or => {
        passed = predicates.holds(instruction.relation, left, right)
        changes = changes.merged(predicates.when_enabled(instruction, passed))
        continue
      }
      :br | :halt => never
    }

    prove rules.result_of(instruction, before) == value
    writes[write_count] = RegisterWrite { register: instruction.register, value }
    write_count += 1
  }

  commit_writes(edit state.registers, writes[..write_count])
  commit_stores(edit state.memory, stores[..store_count])
  state.predicates = changes.applied_to(state.predicates)
  proof pairs_survive(group.slots, before, state)
  Issued { wasted, exit }
}

// Any slot that could spoil a pair would conflict with the comparison that writes it.
proof fn pairs_survive(slots: [Slot], before: State, after: State) {
  require every slot in slots { slot.instruction.flaw() is none }
  require rules.is_free_of_conflicts(slots, before.predicates)
  require rules.predicates_are_right(slots, before, after)

  claim every slot in slots {
    rules.pair_is_right(slot.instruction, before, after.predicates)
  }
}

inline fn commit_writes(edit registers: [Int; register_count], writes: [RegisterWrite]) {
  claim every register in 0..register_count {
    if any write in writes { write.register == register } {
      any write in writes {
        write.register == register and write.value == registers[register]
      }
    } else {
      registers[register] == (old registers)[register]
    }
  }

  for write in writes { registers[write.register] = write.value }
}

inline fn commit_stores(edit bytes: [u8], stores: [Store]) {
  proved require every store in stores { store.access.end() <= bytes.size }
  proved require are_apart(stores)

  claim every store in stores { store.access.holds(bytes, store.value) }
  claim every address in 0..bytes.size {
    bytes[address] == (old bytes)[address]
      or any store in stores { store.access.address <= address < store.access.end() }
  }

  for store in stores { store.access.store(edit bytes, store.value) }
}

spec fn are_apart(stores: [Store]) -> Bool {
  every later, store in stores {
    every earlier in 0..later { not stores[earlier].access.overlaps(store.access) }
  }
}

spec fn is_write_of(write: RegisterWrite, instruction: Instruction, state: State) -> Bool {
  rules.is_enabled(instruction, state)
    and (rules.has_result_in(instruction, write.register)
        and rules.result_of(instruction, state) == write.value
      or rules.steps_register(instruction, write.register)
        and rules.sum_of(instruction, state) == write.value)
}

spec fn is_store_of(store: Store, instruction: Instruction, state: State) -> Bool {
  rules.is_enabled(instruction, state)
    and instruction.operation.kind is :store
    and store.access.address == rules.address_of(instruction, state)
    and store.access.width == rules.access_size(instruction)
    and store.value == state.registers[instruction.register]
}

// The rivals come first, since most slots have none that's true.
fn is_in_conflict(slot: Slot, predicate_bits: u64) -> Bool {
  (slot.rivals & predicate_bits) != 0
    and predicates.is_true(predicate_bits, conflicts.write_guard(slot.instruction))
}

inline fn checked_access(bytes: [u8], operation: Operation, address: Int, at: Size) -> Access
    fails Fault {
  require operation.kind is :load | :store

  memory.access(bytes, address, operation.width)
    else fail Fault { at, cause: :bad_address(address) }
}

inline fn checked_store(
  state: State,
  store: Instruction,
  address: Int,
  earlier: [Store],
  at: Size,
) -> Store fails Fault {
  require store.operation.kind is :store

  access = checked_access(state.memory, store.operation, address, at)
  if earlier.any(other => other.access.overlaps(access)) {
    fail Fault { at, cause: :overlapping_stores }
  }

  Store { access, value: state.registers[store.register] }
}

// The smallest number divided by -1 wraps around, as the other arithmetic does.
fn quotient(left: Int, right: Int) -> Int? {
  if right == 0 { none } else if right == -1 { 0 -% left } else { left / right }
}

fn remainder(left: Int, right: Int) -> Int? {
  if right == 0 { none } else if right == -1 { 0 } else { left % right }
}
