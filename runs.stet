// The words for the claims on a whole run. Like rules.stet, none of this is compiled. It's a part
// of predicore so that it can read a core's private fields.

part of predicore

spec fn is_at_reset(core: Core) -> Bool {
  core.next_group == 0
    and core.counts
      == Counts { cycles: 0, groups: 0, mispredictions: 0, stalls: 0, useful: 0, wasted: 0 }
    and core.state.predicates == 1
    and (every value in core.state.registers { value == 0 })
    and waits.is_all_ready(core.scoreboard, 0)
    and every at, guess in core.guesses { guess.next_group == at + 1 and not guess.is_confident }
}

// Whether `end` is what's left when just this many whole groups have run from `start`.
spec fn reaches(start: Core, end: Core, group_count: Int) -> Bool {
  decreases max(group_count, 0)

  if group_count <= 0 { return group_count == 0 and identical(start, end) }
  any previous: Core {
    reaches(start, previous, group_count - 1) and runs_one_group(previous, end)
  }
}

// Whether the program would halt or trap before the core had run this many groups in all.
internal spec fn stops_short_of(core: Core, total: Int) -> Bool {
  every group_count: Int {
    every later: Core {
      if reaches(core, later, group_count) { later.counts.groups < total }
    }
  }
}

// Whether the next group of `before` runs with no trap, and leaves `after`.
spec fn runs_one_group(before: Core, after: Core) -> Bool {
  opaque

  group = before.groups.get(before.next_group) else return false
  identical(after.groups, before.groups)
    and after.penalty == before.penalty
    and after.latencies == before.latencies
    and rules.can_run(group.slots, before.state)
    and rules.leads_to(group.slots, before.state, after.state)
    and moves_on(group, before, after)
    and counts_once(group, before, after)
    and is_timed(before, after)
    and stalls_as_needed(group, before, after)
}

spec fn moves_on(group: Group, before: Core, after: Core) -> Bool {
  next = after.next_group
  rules.leaves_by(group.slots, before.state, :fall_through) and next == before.next_group + 1
    or rules.leaves_by(group.slots, before.state, :jump(next))
    or rules.leaves_by(group.slots, before.state, :halt) and next == before.groups.size
}

spec fn counts_once(group: Group, before: Core, after: Core) -> Bool {
  useful = after.counts.useful - before.counts.useful
  wasted = after.counts.wasted - before.counts.wasted
  after.counts.groups == before.counts.groups + 1
    and wasted == rules.wasted_in(group.slots, before.state)
    and useful + wasted == group.slots.size
}

// A wrong guess costs the penalty, and is replaced unless it was right the time before. No other
// group's guess changes.
spec fn is_timed(before: Core, after: Core) -> Bool {
  guess = before.guesses.get(before.next_group) else return false
  learned = after.guesses.get(before.next_group) else return false
  misses = if guess.next_group == after.next_group { 0 } else { 1 }
  stalls = after.counts.stalls - before.counts.stalls
  after.counts.mispredictions == before.counts.mispredictions + misses
    and after.counts.cycles == before.counts.cycles + stalls + 1 + misses * before.penalty
    and learned.next_group == (if guess.is_confident { guess.next_group } else { after.next_group })
    and learned.is_confident == (misses == 0)
    and after.guesses == before.guesses.with_item_at(before.next_group, learned)
}

// The group waits just until it can issue, and the end, if that's next, until all is ready. Each is
// charged its own wait, and no other group is charged.
spec fn stalls_as_needed(group: Group, before: Core, after: Core) -> Bool {
  end = before.groups.size
  if before.next_group >= end or after.groups.size != end { return false }
  predicate_bits = before.state.predicates
  stalls = after.stalls_by_group[before.next_group] - before.stalls_by_group[before.next_group]
  last_stalls = after.stalls_by_group[end] - before.stalls_by_group[end]
  issued = before.counts.cycles + stalls
  waits.is_its_wait(group.slots, predicate_bits, before.scoreboard, before.counts.cycles, stalls)
    and waits.results_are_due(
      group.slots, predicate_bits, before.latencies, issued, after.scoreboard,
    )
    and waits.rest_is_kept(group.slots, predicate_bits, before.scoreboard, after.scoreboard)
    and (if after.next_group == end {
      waits.is_final_wait(after.scoreboard, after.counts.cycles - last_stalls, last_stalls)
    } else {
      last_stalls == 0
    })
    and after.counts.stalls == before.counts.stalls + stalls + last_stalls
    and every other in 0..end {
      other == before.next_group or after.stalls_by_group[other] == before.stalls_by_group[other]
    }
}

// Whether two cores are the same but for how long things take, and have taken.
internal spec fn differ_only_in_time(a: Core, b: Core) -> Bool {
  identical(a.groups, b.groups)
    and a.guesses == b.guesses
    and a.state == b.state
    and a.next_group == b.next_group
    and a.counts == Counts { ..b.counts, cycles: a.counts.cycles, stalls: a.counts.stalls }
}
