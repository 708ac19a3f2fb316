// Why two cores that differ only in their latencies stay alike. proved.stet states the rule.

part of predicore

// Two runs from such cores agree if they're as long. Otherwise the shorter one could have gone on.
internal proof fn runs_agree(
  a: Core,
  b: Core,
  a_end: Core,
  b_end: Core,
  a_count: Int,
  b_count: Int,
) {
  require differ_only_in_time(a, b), a_count <= b_count
  require reaches(a, a_end, a_count), reaches(b, b_end, b_count)
  decreases max(b_count, 0)

  claim if a_count == b_count {
    differ_only_in_time(a_end, b_end)
  } else {
    can_run_next_group(a_end)
  }

  if b_count <= 0 { return }
  if a_count < b_count {
    prove every b_last: Core {
      if reaches(b, b_last, b_count - 1) and runs_one_group(b_last, b_end) {
        can_run_next_group(a_end)
      }
    } by {
      runs_agree(a, b, a_end, b_last, a_count, b_count - 1)
    }
  } else {
    prove every a_last: Core {
      every b_last: Core {
        if reaches(a, a_last, a_count - 1)
            and runs_one_group(a_last, a_end)
            and reaches(b, b_last, b_count - 1)
            and runs_one_group(b_last, b_end) {
          differ_only_in_time(a_end, b_end)
        }
      }
    } by {
      runs_agree(a, b, a_last, b_last, a_count - 1, b_count - 1)
      one_group_agrees(a_last, b_last, a_end, b_end)
    }
  }
}

proof fn one_group_agrees(a: Core, b: Core, a_next: Core, b_next: Core) {
  require differ_only_in_time(a, b), runs_one_group(a, a_next), runs_one_group(b, b_next)

  claim differ_only_in_time(a_next, b_next)

  spec slots = a.groups[a.next_group].slots
  one_state_follows(slots, a.state, a_next.state, b_next.state)
  prove a_next.next_group == b_next.next_group
  prove a_next.guesses == b_next.guesses
}

proof fn one_state_follows(slots: [program.Slot], before: State, one: State, other: State) {
  require rules.leads_to(slots, before, one), rules.leads_to(slots, before, other)

  claim one == other

  prove every k in 0..64 {
    rules.is_set(one.predicates, u8(k)) == rules.is_set(other.predicates, u8(k))
  }
}

internal spec fn can_run_next_group(core: Core) -> Bool {
  group = core.groups.get(core.next_group) else return false
  rules.can_run(group.slots, core.state)
}
