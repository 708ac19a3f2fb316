// The words for the claims on a whole run. Like rules.stet, none of this is compiled. It's a part
// of predicore so that it can read a core's private fields.

part of predicore

spec fn is_at_reset(core: Core) -> Bool {
  core.next_group == 0
    and core.counts == Counts { cycles: 0, groups: 0, mispredictions: 0, useful: 0, wasted: 0 }
    and core.state.predicates == 1
    and (every value in core.state.registers { value == 0 })
    and every at, guess in core.guesses { guess.next_group == at + 1 and not guess.is_confident }
}

// Whether `end` is what's left when just this many whole groups have run from `start`.
spec fn reaches(start: Core, end: Core, group_count: Int) -> Bool {
  decreases max(group_count, 0)

  if group_count <= 0 { return group_count == 0 and identical(start, end) }
  any previous: Core {
    reaches(start, previous, group_count - 1) and is_step(previous, end)
  }
}

// Whether the next group of `before` runs with no trap, and leaves `after`.
spec fn is_step(before: Core, after: Core) -> Bool {
  opaque

  group = before.groups.get(before.next_group) else return false
  identical(after.groups, before.groups)
    and after.penalty == before.penalty
    and rules.can_run(group.slots, before.state)
    and rules.leads_to(group.slots, before.state, after.state)
    and moves_on(group, before, after)
    and counts_once(group, before, after)
    and is_timed(before, after)
}

spec fn moves_on(group: Group, before: Core, after: Core) -> Bool {
  next = after.next_group
  rules.leaves_by(group.slots, before.state, :fall_through) and next == before.next_group + 1
    or rules.leaves_by(group.slots, before.state, :jump(next))
    or rules.leaves_by(group.slots, before.state, :halt) and next == before.groups.size
}

spec fn counts_once(group: Group, before: Core, after: Core) -> Bool {
  useful = after.counts.useful - before.counts.useful
  wasted = after.counts.wasted - before.counts.wasted
  after.counts.groups == before.counts.groups + 1
    and wasted == rules.wasted_in(group.slots, before.state)
    and useful + wasted == group.slots.size
}

// A wrong guess costs the penalty, and is replaced unless it was right the time before. No other
// group's guess changes.
spec fn is_timed(before: Core, after: Core) -> Bool {
  guess = before.guesses.get(before.next_group) else return false
  learned = after.guesses.get(before.next_group) else return false
  misses = if guess.next_group == after.next_group { 0 } else { 1 }
  after.counts.mispredictions == before.counts.mispredictions + misses
    and after.counts.cycles == before.counts.cycles + 1 + misses * before.penalty
    and learned.next_group == (if guess.is_confident { guess.next_group } else { after.next_group })
    and learned.is_confident == (misses == 0)
    and after.guesses == before.guesses.with_item_at(before.next_group, learned)
}
