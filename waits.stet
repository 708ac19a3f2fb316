// The words for the claims on latencies and stalls. Like rules.stet, none of this is compiled, and
// it calls none of the code that it judges. `predicate_bits` are from before the group.

import ./instruction { Instruction, Predicate, Register }
import ./program { Slot }
import ./rules
import ./scoreboard { Latencies, Scoreboard }

spec fn reads_register(instruction: Instruction, predicate_bits: u64, register: Register) -> Bool {
  rules.is_set(predicate_bits, instruction.guard)
    and instruction.operation.kind is not :branch | :halt
    and (register == instruction.left
      or instruction.right_is_register and register == instruction.right
      or instruction.operation.kind is :store and register == instruction.register)
}

pub spec fn writes_register(
  instruction: Instruction,
  predicate_bits: u64,
  register: Register,
) -> Bool {
  rules.is_set(predicate_bits, instruction.guard)
    and (rules.has_result_in(instruction, register) or rules.steps_register(instruction, register))
}

// What the comparison's test finds doesn't matter.
pub spec fn writes_predicate(
  instruction: Instruction,
  predicate_bits: u64,
  predicate: Predicate,
) -> Bool {
  rules.is_active(instruction, predicate_bits)
    and instruction.operation.kind is :compare
    and predicate != 0
    and (predicate == instruction.first or predicate == instruction.second)
}

// Whether all that this instruction needs is ready in that cycle.
pub spec fn has_its_needs(
  instruction: Instruction,
  predicate_bits: u64,
  board: Scoreboard,
  cycle: Int,
) -> Bool {
  has_registers = every register: Register {
    if reads_register(instruction, predicate_bits, register)
        or writes_register(instruction, predicate_bits, register) {
      board.registers[register] <= cycle
    }
  }

  has_registers and every predicate: Predicate {
    if predicate == instruction.guard or writes_predicate(instruction, predicate_bits, predicate) {
      board.predicates[predicate] <= cycle
    }
  }
}

pub spec fn can_issue(slots: [Slot], predicate_bits: u64, board: Scoreboard, cycle: Int) -> Bool {
  every slot in slots {
    has_its_needs(slot.instruction, predicate_bits, board, cycle)
  }
}

// Whether that many stalls from `now` reach the first cycle in which the group can issue.
pub spec fn is_its_wait(
  slots: [Slot],
  predicate_bits: u64,
  board: Scoreboard,
  now: Int,
  stalls: Int,
) -> Bool {
  stalls >= 0
    and can_issue(slots, predicate_bits, board, now + stalls)
    and (stalls == 0 or not can_issue(slots, predicate_bits, board, now + stalls - 1))
}

pub spec fn is_all_ready(board: Scoreboard, cycle: Int) -> Bool {
  (every ready in board.registers { ready <= cycle })
    and every ready in board.predicates { ready <= cycle }
}

// Whether that many stalls from `now` reach the first cycle in which every result is ready.
pub spec fn is_final_wait(board: Scoreboard, now: Int, stalls: Int) -> Bool {
  stalls >= 0
    and is_all_ready(board, now + stalls)
    and (stalls == 0 or not is_all_ready(board, now + stalls - 1))
}

pub spec fn latency_of(instruction: Instruction, latencies: Latencies) -> Int {
  if instruction.operation.kind is :load { return latencies.load }
  if instruction.operation.kind is :compare { return latencies.compare }
  if instruction.operation is :mul { return latencies.mul }
  if instruction.operation is :div | :rem { latencies.div } else { latencies.other }
}

pub spec fn longest(latencies: Latencies) -> Int {
  max(
    max(latencies.load, latencies.mul),
    max(latencies.div, max(latencies.compare, latencies.other)),
  )
}

// Whether each result and stepped pointer of a group that issued in that cycle is ready its latency
// later. No group can issue before the next cycle, so an earlier time is as good as that one.
pub spec fn results_are_due(
  slots: [Slot],
  predicate_bits: u64,
  latencies: Latencies,
  issued: Int,
  board: Scoreboard,
) -> Bool {
  step_due = issued + latencies.other
  every slot in slots {
    due = issued + latency_of(slot.instruction, latencies)
    (every register: Register {
      if writes_register(slot.instruction, predicate_bits, register) {
        max(Int(board.registers[register]), issued + 1)
          == if rules.steps_register(slot.instruction, register) { step_due } else { due }
      }
    })
      and every predicate: Predicate {
        if writes_predicate(slot.instruction, predicate_bits, predicate) {
          max(Int(board.predicates[predicate]), issued + 1) == due
        }
      }
  }
}

// Whether all that the group doesn't write is ready when it would have been.
pub spec fn rest_is_kept(
  slots: [Slot],
  predicate_bits: u64,
  before: Scoreboard,
  after: Scoreboard,
) -> Bool {
  (every register: Register {
    after.registers[register] == before.registers[register]
      or any slot in slots { writes_register(slot.instruction, predicate_bits, register) }
  })
    and every predicate: Predicate {
      after.predicates[predicate] == before.predicates[predicate] or any slot in slots {
        writes_predicate(slot.instruction, predicate_bits, predicate)
      }
    }
}
