// A processor on which every instruction is guarded by a predicate, for learning to remove
// branches. README.md describes its instructions, its groups and its timing.

pub module

// Programs come from outside, so every index and sum here and in the imports has to be proved.
must only panic explicitly

part runs, proofs/latencies

import ./assembler
import ./instruction { register_count }
import ./issue { State }
import ./layout
import ./predicates
import ./predictor { Guess }
import ./program { Group }
import ./rules
import ./scoreboard { Scoreboard }
import ./waits

pub const issue_width = program.issue_width
pub const default_penalty = 8

// A group costs its own cycle, and then the largest penalty or the longest wait for its results.
// It never costs both, since a result gets closer to ready during a penalty.
const max_cycles_per_group = 65_536

pub type Register = instruction.Register
pub type Predicate = instruction.Predicate
pub type Flaw = instruction.Flaw
pub type BadProgram = program.BadProgram
pub type BadAssembly = assembler.BadAssembly
pub type Cause = issue.Cause
pub type Latency = scoreboard.Latency
pub type Latencies = scoreboard.Latencies

// The group that trapped has had no effect. Groups and slots are numbered from 0.
pub data Trap { group: Size, slot: Size, cause: Cause }

Trap is Shown {
  fn text(self) -> Text { "slot {@slot} of group {@group} trapped: {@cause}" }
}

pub type Status = halted | paused

// An instruction is useful if its guard was true, and wasted if it was false. A group takes one
// cycle, each cycle that it waits is a stall, and each misprediction adds the core's penalty.
pub data Counts {
  cycles: Int = 0,
  groups: Int = 0,
  mispredictions: Int = 0,
  stalls: Int = 0,
  useful: Int = 0,
  wasted: Int = 0,
}

// The slots that held no instruction at all, in a short group, in a stall or after a misprediction.
pub fn Counts.idle(self) -> Int {
  claim result + @useful + @wasted == 6 * @cycles

  Int.of(i128(@cycles) * issue_width - @useful - @wasted) else count_is_too_large()
}

// Counts a group that has issued, and the one cycle that it takes.
inline fn count_group(edit counts: Counts, group: Group, wasted: Size) {
  add_to(edit counts.cycles, 1)
  add_to(edit counts.groups, 1)
  add_to(edit counts.useful, group.slots.size - wasted)
  add_to(edit counts.wasted, wasted)
}

inline fn count_misprediction(edit counts: Counts, penalty: u16) {
  add_to(edit counts.mispredictions, 1)
  add_to(edit counts.cycles, penalty)
}

// `charged` is the stalls so far of the group, or the end, that waited.
inline fn count_stalls(edit counts: Counts, edit charged: Int, stalls: Int) {
  add_to(edit counts.cycles, stalls)
  add_to(edit counts.stalls, stalls)
  add_to(edit charged, stalls)
}

fn add_to(edit count: Int, more: Int) { count = count.checked_add(more) else count_is_too_large() }

fn count_is_too_large() -> never { panic("a count doesn't fit in 63 bits") }

pub type Core {
  groups: List<Group>,
  guesses: List<Guess>,
  penalty: u16,
  latencies: Latencies,
  state: State,
  scoreboard: Scoreboard,
  pub readonly next_group: Size,
  pub readonly counts: Counts,

  // The stalls so far, under the number of the group that waited. The last is the program's end.
  pub readonly stalls_by_group: List<Int>,
}
  claim rules.is_set(@state.predicates, 0) and @state.registers[0] == 0
  claim @guesses.size == @groups.size and @stalls_by_group.size == @groups.size + 1
  claim @next_group <= @groups.size and program.targets_are_inside(@groups)
  claim @counts.cycles == @counts.groups + @counts.stalls + @penalty * @counts.mispredictions
  claim 0 <= @counts.mispredictions <= @counts.groups
  claim @counts.stalls == @stalls_by_group.sum()
  claim every stalls in @stalls_by_group { stalls >= 0 }
  claim @counts.useful >= 0 and @counts.wasted >= 0
  claim @counts.groups <= @counts.useful + @counts.wasted <= issue_width * @counts.groups

  // No wait is as long as the longest latency, so at the defaults there are none.
  claim waits.is_all_ready(@scoreboard, @counts.cycles + waits.longest(@latencies) - 1)
  claim if waits.longest(@latencies) == 1 { @counts.stalls == 0 }

  // These keep the counts from overflowing for as long as proved.stet says.
  claim @counts.cycles <= max_cycles_per_group * @counts.groups
  claim waits.is_all_ready(@scoreboard, max_cycles_per_group * @counts.groups)

pub fn assemble(source: Str) -> List<u8> fails BadAssembly {
  claim terminates
  claim never panics

  assembler.assemble(source)
}

// Checks the whole program, and makes a core that's ready to run its first group. Every register
// is zero, and every predicate but p0 is false. Addresses count from the start of `memory`,
// `penalty` is the cycles that a misprediction costs, and `latencies` says how long results take.
pub fn Core.new(
  bytes: [u8],
  take memory: List<u8> = [],
  penalty: u16 = default_penalty,
  latencies: Latencies = Latencies {},
) -> Core fails BadProgram {
  claim terminates
  claim never panics
  claim succeeds == layout.is_program(bytes)
  claim if fails BadProgram(refusal) { layout.deserves(bytes, refusal) }
  claim if succeeds { layout.spells(bytes, result.groups) }
  claim if succeeds {
    is_at_reset(result) and result.state.memory == old memory and result.penalty == penalty
  }

  claim if succeeds { result.latencies == latencies }

  groups = program.read_groups(bytes)
  Core {
    guesses: List.filled_by(groups.size, Guess.new),
    stalls_by_group: List.filled(groups.size + 1, 0),
    groups,
    penalty,
    latencies,
    state: State { registers: [0; register_count], predicates: predicates.at_reset, memory },
    scoreboard: Scoreboard.new(),
    next_group: 0,
    counts: Counts {},
  }
}

// Runs until the program halts or reaches its end, or pauses it after `max_groups` more groups.
// Another call carries on from there, so `run(1)` goes one group at a time.
pub fn Core.run(edit self, max_groups: Size) -> Status fails Trap {
  claim terminates
  claim never panics except [count_is_too_large]
  claim never allocates
  claim @counts.groups <= old @counts.groups + max_groups
  claim if succeeds { (result is :halted) == (@next_group == @groups.size) }
  claim if succeeds and result is :paused { @counts.groups == old @counts.groups + max_groups }

  // However a run ends, all of the core is as some whole groups have left it. So each of their
  // instructions is counted once, and a group that traps leaves no trace, even in the guesses.
  claim reaches(old self, self, @counts.groups - old @counts.groups)
  claim if fails { @counts.groups < old @counts.groups + max_groups }
  claim if fails and max_groups == 1 { identical(self, old self) }

  // A trap names the group that's still next, and its first slot at fault.
  claim if fails Trap { group: stopped, slot, cause } {
    stopped == @next_group
      and stopped < @groups.size
      and rules.is_first_fault(@groups[stopped].slots, @state, slot, cause)
  }

  // If every result is ready by the next cycle, nothing waits, and the scoreboard can be left
  // alone.
  can_stall = @latencies != Latencies {}
  var scratch = issue.Scratch.new()
  for done in 0..max_groups {
    invariant @counts.groups == old @counts.groups + done
    invariant reaches(old self, self, done)

    if @next_group >= @groups.size { break }
    @run_next_group(can_stall, edit scratch)
  }

  if @next_group < @groups.size { :paused } else { :halted }
}

// The two `prove` lines are what the proofs against overflow need to know partway through.
inline fn Core.run_next_group(edit self, can_stall: Bool, edit scratch: issue.Scratch) fails Trap {
  proved require @next_group < @groups.size, can_stall == (waits.longest(@latencies) > 1)

  claim if succeeds { runs_one_group(old self, self) }
  claim if fails { identical(self, old self) }
  claim if fails Trap { group: stopped, slot, cause } {
    stopped == @next_group and rules.is_first_fault(@groups[stopped].slots, @state, slot, cause)
  }

  // Issue. Waiting can't change what a group does, so this comes first, and a trap leaves no trace.
  group = @groups[@next_group]
  predicate_bits = @state.predicates
  issued = issue.run_group(edit @state, group, edit scratch) catch fault {
    fail Trap { group: @next_group, slot: fault.at, cause: fault.cause }
  }

  // Charge the group for its wait, and then for its own cycle.
  if can_stall {
    stalls = @scoreboard.wait_for(group, predicate_bits, u64(@counts.cycles))
    count_stalls(edit @counts, edit @stalls_by_group[@next_group], stalls)
    @scoreboard.record(group, predicate_bits, u64(@counts.cycles), @latencies)
  }

  prove waits.is_all_ready(@scoreboard, @counts.cycles + waits.longest(@latencies))
  count_group(edit @counts, group, issued.wasted)

  // Find where it goes, and pay the penalty if the guess was wrong.
  next = match issued.exit {
    :fall_through => @next_group + 1
    :jump(target) => target
    :halt => @groups.size
  }

  if not @guesses[@next_group].learn(next) { count_misprediction(edit @counts, @penalty) }
  prove @counts.cycles == @counts.groups + @counts.stalls + @penalty * @counts.mispredictions

  // The program's end waits for every result.
  if can_stall and next == @groups.size {
    stalls = @scoreboard.wait_for_all(u64(@counts.cycles))
    count_stalls(edit @counts, edit @stalls_by_group[next], stalls)
  }

  @next_group = next
}

pub fn Core.register(self, register: Register) -> Int {
  claim result == @state.registers[register]

  @state.registers[register]
}

pub fn Core.set_register(edit self, register: Register, value: Int) {
  require register != 0

  claim @register(register) == value
  claim @state.registers[..] == (old @state.registers)[..].with_item_at(register, value)
  claim identical(self, Core {
    ..old self,
    state: State { ..old @state, registers: @state.registers },
  })

  @state.registers[register] = value
}

// All the predicates. Bit n is predicate n.
pub fn Core.predicate_word(self) -> u64 {
  claim every predicate: Predicate { has_bit(result, predicate) == @predicate(predicate) }

  @state.predicates
}

pub fn Core.predicate(self, predicate: Predicate) -> Bool {
  claim result == rules.is_set(@state.predicates, predicate)

  predicates.is_true(@state.predicates, predicate)
}

pub fn Core.set_predicate(edit self, predicate: Predicate, value: Bool) {
  require predicate != 0

  claim every other: Predicate {
    @predicate(other) == if other == predicate { value } else { (old self).predicate(other) }
  }

  claim identical(self, Core {
    ..old self,
    state: State { ..old @state, predicates: @state.predicates },
  })

  @state.predicates = predicates.with_value(@state.predicates, predicate, value)
}

// The memory itself and not a copy, so a caller with a `var` core can change its bytes.
pub fn Core.memory(self) -> edit [u8] { @state.memory[..] }

// A function that returns a place can't have claims of its own.
pub proof fn shows_all_its_memory(core: Core) { claim core.memory() == core.state.memory }
