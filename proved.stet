// The rules that take more than one call to state. Their lemmas are in proofs/. This file is only
// here to be proved, and the package's users can't import it.

part proofs/order

import ./instruction { Flaw, Instruction, Predicate, register_count }
import ./issue { Issued, Scratch, State }
import ./predicore { BadProgram, Core, Latencies, Status, Trap }
import ./program { Group, Slot }
import ./rules
import ./scoreboard { Scoreboard, max_latency }
import ./waits

// `max_cycles_per_group` is 2^16, so no count is too large until a core has run 2^47 groups.
pub fn counts_have_room(edit core: Core, max_groups: Size) {
  proved require core.counts.groups + max_groups < (1 << 47)

  claim never panics

  _ = core.run(max_groups) catch _ { return }
}

// Nor does a larger limit matter, if the program stops before the counts get that far.
pub fn any_limit_is_safe(edit core: Core, max_groups: Size) {
  proved require predicore.stops_short_of(core, (1 << 47) - 1)

  claim never panics

  _ = core.run(max_groups) catch _ { return }
}

// Cores for one program start out the same at any latencies.
pub fn start_alike(
  bytes: [u8],
  memory: [u8],
  penalty: u16,
  one: Latencies,
  other: Latencies,
) -> (Core, Core) fails BadProgram {
  claim if succeeds { predicore.differ_only_in_time(result.0, result.1) }

  (Core.new(bytes, copy memory, penalty, one), Core.new(bytes, copy memory, penalty, other))
}

type Ending = stopped(Status) | trapped(Trap)

// A run keeps them so, and ends the same way on both, even if that's a trap.
pub fn run_alike(edit a: Core, edit b: Core, max_groups: Size) -> Bool {
  proved require predicore.differ_only_in_time(a, b)

  claim result
  claim predicore.differ_only_in_time(a, b)

  one = Ending.stopped(a.run(max_groups)) catch trap { :trapped(trap) }
  other = Ending.stopped(b.run(max_groups)) catch trap { :trapped(trap) }
  spec a_count = a.counts.groups - old a.counts.groups
  spec b_count = b.counts.groups - old b.counts.groups
  prove if a_count <= b_count { a_count == b_count and predicore.differ_only_in_time(a, b) } by {
    predicore.runs_agree(old a, old b, a, b, a_count, b_count)
  }

  prove if b_count < a_count { false } by {
    predicore.runs_agree(old b, old a, b, a, b_count, a_count)
  }

  one == other
}

// An edit through `memory()` stays in the core, and changes no other byte.
pub fn edit_is_kept(edit core: Core, address: Size, byte: u8) {
  proved require address < core.memory().size

  claim core.memory() == (old core).memory().with_item_at(address, byte)

  core.memory()[address] = byte
}

// No instruction without a flaw is refused.
pub proof fn reads_back(written: Instruction) {
  require written.flaw() is none

  claim instruction.decode(written.encode()) == written
}

// An instruction keeps all that its word says, so there's no valid word that can't be written.
pub fn writes_back(word: u64) -> u64 fails Flaw {
  claim if succeeds { result == word }

  instruction.decode(word).encode()
}

type Outcome { state: State, issued: Issued }

// Any group gives the same predicates, registers, memory, wasted slots and exit in any order, or
// else traps in every order.
pub fn order_is_ignored(group: Group, reordered: Group, state: State) -> Bool {
  proved require rules.is_set(state.predicates, 0)
  proved require is_permutation(instructions(group.slots), instructions(reordered.slots))

  claim result

  proof same_in_any_order(group.slots, reordered.slots, state)
  one = outcome_of(group, state)
  other = outcome_of(reordered, state)
  if one is some(a) and other is some(b) {
    proof same_predicates(group.slots, reordered.slots, state, a.state, b.state)
    proof same_memory(group.slots, reordered.slots, state, a.state, b.state)
    proof same_exit(group.slots, reordered.slots, state, a.issued.exit, b.issued.exit)
  }

  one == other
}

// A group waits as long in any order.
pub proof fn wait_ignores_order(
  group: Group,
  reordered: Group,
  board: Scoreboard,
  predicate_bits: u64,
  now: u64,
) {
  require is_permutation(instructions(group.slots), instructions(reordered.slots))
  require rules.is_set(predicate_bits, 0), waits.is_all_ready(board, now + max_latency)

  claim board.wait_for(group, predicate_bits, now) == board.wait_for(reordered, predicate_bits, now)

  prove have_same_instructions(group.slots, reordered.slots)
}

// Returns none if the group traps.
fn outcome_of(group: Group, state: State) -> Outcome? {
  proved require rules.is_set(state.predicates, 0)

  claim (result is not none) == rules.can_run(group.slots, state)
  claim if result is some(outcome) {
    rules.leads_to(group.slots, state, outcome.state)
      and rules.leaves_by(group.slots, state, outcome.issued.exit)
      and outcome.issued.wasted == rules.wasted_in(group.slots, state)
  }

  var after = copy state, scratch = Scratch.new()
  issued = issue.run_group(edit after, group, edit scratch) catch _ { return none }
  Outcome { state: after, issued }
}

spec fn instructions(slots: [Slot]) -> [Instruction] { slots.map(slot => slot.instruction) }
