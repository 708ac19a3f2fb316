// When each register and predicate is ready. A value lands as soon as its group has run, so all
// that's kept here is timing, and none of it can change what a program computes.

import ./conflicts { write_guard }
import ./instruction { Operation, predicate_count, register_count }
import ./predicates { is_true }
import ./program { Group }
import ./rules
import ./waits

pub const max_latency = 65_535

pub type Latency = Int where 1 <= it <= max_latency

// The cycles from when an instruction issues until its result is ready. `div` is for `rem` too, and
// `other` is for the rest of the arithmetic, including `mov` and the step of a load or store.
pub data Latencies {
  load: Latency = 1,
  mul: Latency = 1,
  div: Latency = 1,
  compare: Latency = 1,
  other: Latency = 1,
}

// The cycle in which each is ready. It's a u64 because it can be past the largest count of cycles.
pub type Scoreboard {
  pub readonly registers: [u64; register_count],
  pub readonly predicates: [u64; predicate_count],
}
  claim @registers[0] == 0 and @predicates[0] == 0

pub fn Scoreboard.new() -> Scoreboard {
  Scoreboard { registers: [0; register_count], predicates: [0; predicate_count] }
}

// How long a group waits, if it could otherwise issue in cycle `now`. `predicate_bits` are as they
// were before the group.
pub fn Scoreboard.wait_for(self, group: Group, predicate_bits: u64, now: u64) -> Int {
  proved require rules.is_set(predicate_bits, 0), waits.is_all_ready(self, now + max_latency)

  claim waits.is_its_wait(group.slots, predicate_bits, self, now, result)

  var ready = now
  for index, slot in group.slots {
    // No wait is longer than the longest latency, so it fits in an Int.
    invariant now <= ready <= now + max_latency
    invariant waits.is_its_wait(group.slots[..index], predicate_bits, self, now, ready - now)

    // A field that an instruction doesn't use names r0 or p0, which are always ready.
    instruction = slot.instruction
    ready = max(ready, @predicates[instruction.guard])
    if is_true(predicate_bits, instruction.guard) {
      ready = max(ready, max(@registers[instruction.left], @registers[instruction.right]))
      ready = max(ready, @registers[instruction.register])
    }

    if is_true(predicate_bits, write_guard(instruction)) {
      ready = max(ready, max(@predicates[instruction.first], @predicates[instruction.second]))
    }
  }

  Int(ready - now)
}

// How long the program's end waits, if it's reached in cycle `now`.
pub fn Scoreboard.wait_for_all(self, now: u64) -> Int {
  proved require waits.is_all_ready(self, now + max_latency)

  claim waits.is_final_wait(self, now, result)

  var ready = now
  for cycle in @registers { ready = max(ready, cycle) }
  for cycle in @predicates { ready = max(ready, cycle) }
  Int(ready - now)
}

// Records when the results of a group that issues in cycle `now` will be ready.
pub fn Scoreboard.record(
  edit self,
  group: Group,
  predicate_bits: u64,
  now: u64,
  latencies: Latencies,
) {
  proved require rules.is_set(predicate_bits, 0),
    rules.is_free_of_conflicts(group.slots, predicate_bits)
  proved require now <= Int.max_value()

  claim waits.results_are_due(group.slots, predicate_bits, latencies, now, self)
  claim waits.rest_is_kept(group.slots, predicate_bits, old self, self)

  for index, slot in group.slots {
    invariant waits.results_are_due(group.slots[..index], predicate_bits, latencies, now, self)

    instruction = slot.instruction
    if not is_true(predicate_bits, write_guard(instruction)) { continue }
    match instruction.operation.kind {
      :compute => {
        latency = latency_of_arithmetic(instruction.operation, latencies)
        @registers[instruction.register] = now + u64(latency)
      }
      :load => @registers[instruction.register] = now + u64(latencies.load)
      :compare => {
        ready = now + u64(latencies.compare)
        if instruction.first != 0 { @predicates[instruction.first] = ready }
        if instruction.second != 0 { @predicates[instruction.second] = ready }
      }
      :store | :branch | :halt => {}
    }

    if instruction.operation.steps { @registers[instruction.left] = now + u64(latencies.other) }
  }
}

fn latency_of_arithmetic(operation: Operation, latencies: Latencies) -> Latency {
  match operation {
    :mul => latencies.mul
    :div | :rem => latencies.div
    else => latencies.other
  }
}
