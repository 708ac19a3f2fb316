// Which instructions can't both take effect in one group. That depends only on the instructions and
// their guards, so it's worked out once, as the program loads, and costs one AND as a slot runs.

import ./instruction { Instruction, Predicate, Register }
import ./predicates { bit }
import ./rules

// Sets the bit for the guard of each earlier instruction that contends with this one. The two
// conflict if that guard is true when this one writes.
pub fn rivals_of(later: Instruction, earlier: [Instruction]) -> u64 {
  claim every predicate_bits: u64 {
    if rules.is_set(predicate_bits, 0) {
      ((result & predicate_bits) != 0) == any other in earlier {
        rules.share_a_target(other, later) and rules.is_active(other, predicate_bits)
      }
    }
  }

  var rivals = u64(0)
  for at, other in earlier {
    invariant every predicate_bits: u64 {
      if rules.is_set(predicate_bits, 0) {
        ((rivals & predicate_bits) != 0) == any seen in earlier[..at] {
          rules.share_a_target(seen, later) and rules.is_active(seen, predicate_bits)
        }
      }
    }

    if contend(other, later) { rivals |= bit(write_guard(other)) }
  }

  rivals
}

// The predicate that decides whether an instruction writes. A clearing comparison always does.
pub fn write_guard(writer: Instruction) -> Predicate {
  if writer.operation is :cmp_unc { 0 } else { writer.guard }
}

fn contend(a: Instruction, b: Instruction) -> Bool {
  claim result == rules.share_a_target(a, b)

  match (a.operation.kind, b.operation.kind) {
    (:compare, :compare) => contested_predicates(a, b) != 0
    (:branch | :halt, :branch | :halt) => true
    else => a.operation.kind is :compute | :load and writes(b, a.register)
      or a.operation.steps and writes(b, a.left)
  }
}

fn writes(writer: Instruction, register: Register) -> Bool {
  writer.operation.kind is :compute | :load and writer.register == register
    or writer.operation.steps and writer.left == register
}

// Two comparisons may share a predicate only if both can only set it, or both can only clear it.
fn contested_predicates(a: Instruction, b: Instruction) -> u64 {
  ((may_set(a) & may_clear(b)) | (may_clear(a) & may_set(b))) & ~bit(0)
}

fn may_set(comparison: Instruction) -> u64 {
  match comparison.operation {
    :cmp_and => bit(comparison.second)
    :cmp_or => bit(comparison.first)
    else => bit(comparison.first) | bit(comparison.second)
  }
}

fn may_clear(comparison: Instruction) -> u64 {
  match comparison.operation {
    :cmp_and => bit(comparison.first)
    :cmp_or => bit(comparison.second)
    else => bit(comparison.first) | bit(comparison.second)
  }
}
