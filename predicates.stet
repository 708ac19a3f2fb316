// The 64 predicates, kept as the bits of one u64. Bit n is predicate n, and p0 is always true.

import ./instruction { Instruction, Predicate, Relation }

pub const at_reset = u64(1)

pub fn bit(predicate: Predicate) -> u64 { u64(1) << predicate }

pub fn is_true(predicate_bits: u64, predicate: Predicate) -> Bool {
  ((predicate_bits >> predicate) & 1) == 1
}

pub fn with_value(predicate_bits: u64, predicate: Predicate, value: Bool) -> u64 {
  if value { predicate_bits | bit(predicate) } else { predicate_bits & ~bit(predicate) }
}

// What a group's comparisons do to the bits. Changes are merged by OR, so their order is lost.
pub data Changes { set: u64 = 0, cleared: u64 = 0 }

pub fn Changes.merged(self, other: Changes) -> Changes {
  Changes { set: @set | other.set, cleared: @cleared | other.cleared }
}

// A comparison names p0 when it has no use for one of its results, so p0 ignores changes.
pub fn Changes.applied_to(self, predicate_bits: u64) -> u64 {
  (predicate_bits & ~@cleared) | @set | bit(0)
}

pub fn holds(relation: Relation, left: Int, right: Int) -> Bool {
  match relation {
    :eq => left == right
    :ne => left != right
    :lt => left < right
    :le => left <= right
    :gt => left > right
    :ge => left >= right
    :ltu => u64.wrap(left) < u64.wrap(right)
    :leu => u64.wrap(left) <= u64.wrap(right)
    :gtu => u64.wrap(left) > u64.wrap(right)
    :geu => u64.wrap(left) >= u64.wrap(right)
  }
}

// The changes of a comparison whose guard is true. An AND can only make its first predicate false,
// and an OR can only make it true. The second always goes the other way.
pub fn when_enabled(comparison: Instruction, passed: Bool) -> Changes {
  first = bit(comparison.first)
  second = bit(comparison.second)
  if passed {
    if comparison.operation is :cmp_and {
      Changes {}
    } else {
      Changes { set: first, cleared: second }
    }
  } else {
    if comparison.operation is :cmp_or {
      Changes {}
    } else {
      Changes { set: second, cleared: first }
    }
  }
}

// The changes of any instruction whose guard is false. Only a clearing comparison has some.
pub fn when_disabled(instruction: Instruction) -> Changes {
  if instruction.operation is not :cmp_unc { return Changes {} }
  Changes { cleared: bit(instruction.first) | bit(instruction.second) }
}
