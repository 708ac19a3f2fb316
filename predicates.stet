// The 64 predicates, kept in one word. Bit n is predicate n, and p0 is always true.

import ./instruction { Predicate }

pub const at_reset = u64(1)

pub fn bit(predicate: Predicate) -> u64 { u64(1) << predicate }

pub fn is_true(word: u64, predicate: Predicate) -> Bool { ((word >> predicate) & 1) == 1 }

pub fn with_value(word: u64, predicate: Predicate, value: Bool) -> u64 {
  if value { word | bit(predicate) } else { word & ~bit(predicate) }
}
